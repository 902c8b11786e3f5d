// These tests run the real main on a simulated machine.
import server/scenarios { CommandResult, read_file, run_command, start_command }

fn with_tool(scene: fn()) { scenarios.run(main, autostart: false, scene) }

test "the notebook is printed, or saved where it's asked for" with scenarios {
  with_tool(() => {
    printed = run_command("--stations 7")
    expect printed.exit_code == 0 and printed.stdout.lines().size == 5 + 7
    saved = run_command("--stations 7 --notebook notes.txt")
    expect saved.exit_code == 0 and saved.stdout == ""
    expect read_file("notes.txt") == printed.stdout
  })
}

test "the same settings give the same notebook, and each setting changes it" with scenarios {
  with_tool(() => {
    usual = run_command("")
    expect run_command("") == usual
    for name in ["trend", "plunge", "wavelength", "amplitude", "roughness", "stations", "seed"] {
      changed = run_command("--{name} 33")
      expect changed.exit_code == 0 and changed.stdout != usual.stdout
    }
  })
}

test "a setting that's out of range is refused by name" with scenarios {
  with_tool(() => {
    for name, values in Map.of_pairs([
      ("trend", "-1 360 12.5"),
      ("plunge", "-1 91"),
      ("wavelength", "0 -5 1000001 NaN"),
      ("amplitude", "0 -5 1e400"),
      ("roughness", "-0.1 90 NaN"),
      ("stations", "-1 0 1"),
      ("seed", "-1 x"),
    ]) {
      for value in values.words() {
        refused = run_command("--{name}={value}")
        expect refused.exit_code == 2 and refused.stdout == ""
        expect refused.stderr.contains("--{name}")
      }
    }
  })
}

test "the stereonet is saved in stereonet.svg, or where it's asked for" with scenarios {
  with_tool(() => {
    expect run_command("--trend 125 --plunge 30 --roughness 0 --stereonet key.svg").exit_code == 0
    expect read_file("stereonet.svg") is none
    svg = read_file("key.svg") else panic("nothing was saved")
    expect svg.contains("True axis: trend 125°, plunge 30°")
    expect svg.contains("Recovered axis: trend 125°, plunge 30°")
    expect svg.contains("Best-fit girdle: strike 215°, dip 60°")
    expect run_command("--trend 125 --plunge 30 --roughness 0").exit_code == 0
    expect read_file("stereonet.svg") == svg
  })
}

test "readings with no girdle are refused, and nothing is written" with scenarios {
  with_tool(() => {
    expect run_command("--amplitude 0.001 --roughness 0 --notebook notes.txt") == CommandResult {
      exit_code: 1,
      stderr: "outcrop: these readings have no single best girdle. Try more stations or a larger amplitude\n",
    }

    expect read_file("notes.txt") is none and read_file("stereonet.svg") is none
  })
}

test "one output can't overwrite the other" with scenarios {
  with_tool(() => {
    for arguments in ["--notebook stereonet.svg", "--notebook a --stereonet ./a"] {
      refused = run_command(arguments)
      expect refused.exit_code == 2 and refused.stderr.contains("need separate files")
    }

    expect read_file("a") is none and read_file("stereonet.svg") is none
  })
}

test "a file that can't be saved is reported" with scenarios {
  with_tool(() => {
    for option in ["--notebook", "--stereonet"] {
      expect run_command("{option} absent/file") == CommandResult {
        exit_code: 3,
        stderr: "outcrop: couldn't write \"absent/file\": no such file or folder\n",
      }
    }
  })
}

test "a reader that goes away ends the tool with 141" with scenarios {
  with_tool(() => {
    process = start_command("")
    process.close_output()
    expect process.wait_for_exit(1m) == 141
  })
}
