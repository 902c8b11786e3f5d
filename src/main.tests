// A teacher who has handed out an exercise has to be able to make it again. So if one of these
// tests fails, mend the code, and don't record the new output. The command's other tests are beside
// the module that they're about.
import codec
import sha256
import server/scenarios { run_command }
import ./helpers { expect_notebook, expect_on_key, saved_stereonet, with_tool }

test "the same settings give the same notebook, and each setting changes it" with scenarios {
  with_tool(() => {
    usual = run_command("")
    expect run_command("") == usual
    for name in ["trend", "plunge", "wavelength", "amplitude", "roughness", "stations", "seed"] {
      changed = run_command("--{name} 33")
      expect changed.exit_code == 0 and changed.stdout != usual.stdout
    }
  })
}

const readme: Str = embed "../README.md"

test "the notebooks in the README are the ones that are printed" with scenarios {
  arguments = each("--stations 5", "--stations 5 --notation dip-direction")
  with_tool(() => {
    lines = run_command(arguments).stdout.lines()
    indented = lines.map(line => if line.is_empty() { "" } else { "    {line}" }).join("\n")
    expect readme.contains("    tmp/main {arguments}\n\nIt prints this notebook:\n\n{indented}\n\n")
  })
}

test "every command in the README makes an exercise, with no warning" with scenarios {
  joined = readme.replace("\\\n      ", "")
  commands = joined.lines().filter_map(line => line.strip_prefix("    tmp/main "))
  expect commands.size == 4
  with_tool(() => {
    for arguments in commands {
      made = run_command(arguments)
      expect made.exit_code == 0 and made.stderr == ""
    }
  })
}

test "the default fold keeps its first three stations" with scenarios {
  columns = """
    Station   East  North     Up  Strike  Dip  Dips toward
          1   29.8  -27.5  -17.1     019   48  109 E
          2    0.6  -21.9   18.4     027   52  117 SE
          3  -16.6  -80.7    9.2     024   39  114 SE
    """

  with_tool(() => expect_notebook("--stations 3", columns))
}

test "an exercise with every setting changed keeps its notebook and its answer" with scenarios {
  with_tool(() => {
    arguments = "--trend 125 --plunge 30 --wavelength 0.6 --amplitude 0.18 --roughness 8 --stations 6 --seed {u64.max_value()}"
    columns = """
      Station     East    North       Up  Strike  Dip  Dips toward
            1   0.2403  -0.2556  -0.0469     104   53  194 S
            2   0.2799  -0.2072   0.0087     036   35  126 SE
            3   0.2006  -0.2361  -0.0370     108   53  198 S
            4   0.3103  -0.0312  -0.1712     328   69  058 NE
            5   0.0073  -0.1954  -0.0698     106   73  196 S
            6  -0.2947   0.5622   0.1181     016   34  106 E
      """

    expect_notebook(arguments, columns)
    expect_on_key([
      "Poles to bedding: 6",
      "Best-fit girdle: strike 219°, dip 57°",
      "True axis: trend 125°, plunge 30°",
      "Recovered axis: trend 129°, plunge 33°",
      "The two axes are 4.5° apart.",
      "Wavelength 0.6 m, amplitude 0.18 m, roughness 8°, seed {u64.max_value()}",
    ])
  })
}

// Returns the start of what sha256sum prints.
fn digest_of(output: Str) -> Text { codec.hex(sha256.sha256(output))[..16] }

fn expect_exercise(arguments: Str, digest: Str, answer: Str) {
  expect digest_of(run_command(arguments).stdout) == digest
  expect_on_key(["Recovered axis: {answer}"])
}

test "longer exercises keep their notebooks and their answers" with scenarios {
  with_tool(() => {
    expect_exercise("", "cd2f5cd88d1bdde0", "trend 041°, plunge 21°")
    expect_exercise(
      "--trend 125 --plunge 30 --wavelength 60 --amplitude 18 --roughness 8 --stations 80 --seed 7",
      "b846662d97d0ac0c",
      "trend 124°, plunge 30°",
    )
    expect_exercise(
      "--trend 0 --plunge 0 --wavelength 2500 --amplitude 1500 --roughness 25 --stations 2000 --seed 0",
      "bd219f8c3b09c637",
      "trend 000°, plunge 00°",
    )
    expect_exercise(
      "--trend 359 --plunge 90 --wavelength 0.004 --amplitude 0.001 --stations 2000 --seed 4294967297",
      "a3e54cd3dd7de8d7",
      "trend 000°, plunge 90°",
    )
  })
}

test "a key keeps all of its bytes" with scenarios {
  (digest, arguments) = each(
    ("a99063bfc204ac9f", ""),

    // This warns of its axis.
    ("0937f268bc539bf3", "--roughness 20 --stations 6 --seed 141"),

    // These lean. The first has no warning, and the second has all three.
    (
      "c2400a9681ca7840",
      "--trend 125 --plunge 30 --axial-dip 45 --axial-side left --amplitude 40 --stations 6 --seed 15",
    ),
    ("fef498cabf84f42a", "--axial-dip 60 --amplitude 300 --roughness 45 --stations 4 --seed 133"),

    // This has its settings and station 1 in smaller type.
    (
      "47c206f80feeac7f",
      "--wavelength 0.0012345678901234567 --amplitude 10000 --roughness 89.99999999999999 --seed {u64.max_value()}",
    ),
  )
  with_tool(() => {
    expect run_command(arguments).exit_code == 0
    expect digest_of(saved_stereonet()) == digest
  })
}
