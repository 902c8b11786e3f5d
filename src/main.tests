// These tests run the real main on a simulated machine.
import server/scenarios { CommandResult, read_file, run_command, start_command }

fn with_tool(scene: fn()) { scenarios.run(main, autostart: false, scene) }

test "the notebook is printed, or saved where it's asked for" with scenarios {
  with_tool(() => {
    printed = run_command("--stations 7")
    expect printed.exit_code == 0 and printed.stdout.lines().size == 5 + 7
    saved = run_command("--stations 7 --notebook notes.txt")
    expect saved.exit_code == 0 and saved.stdout == ""
    expect read_file("notes.txt") == printed.stdout
  })
}

test "the same settings give the same notebook, and each setting changes it" with scenarios {
  with_tool(() => {
    usual = run_command("")
    expect run_command("") == usual
    for name in ["trend", "plunge", "wavelength", "amplitude", "roughness", "stations", "seed"] {
      changed = run_command("--{name} 33")
      expect changed.exit_code == 0 and changed.stdout != usual.stdout
    }
  })
}

test "a setting that's out of range is refused by name" with scenarios {
  with_tool(() => {
    for name, values in Map.of_pairs([
      ("trend", "-1 360 12.5"),
      ("plunge", "-1 91"),
      ("wavelength", "0 -5 1000001 NaN"),
      ("amplitude", "0 -5 1e400"),
      ("roughness", "-0.1 90 NaN"),
      ("stations", "-1 0 1"),
      ("seed", "-1 x"),
    ]) {
      for value in values.words() {
        refused = run_command("--{name}={value}")
        expect refused.exit_code == 2 and refused.stdout == ""
        expect refused.stderr.contains("--{name}")
      }
    }
  })
}

test "a notebook that can't be saved is reported" with scenarios {
  with_tool(() => {
    expect run_command("--notebook absent/notes.txt") == CommandResult {
      exit_code: 3,
      stderr: "outcrop: couldn't write the notebook: \"absent/notes.txt\": no such file or folder\n",
    }
  })
}

test "a reader that goes away ends the tool with 141" with scenarios {
  with_tool(() => {
    process = start_command("")
    process.close_output()
    expect process.wait_for_exit(1m) == 141
  })
}
