// What the command line accepts and refuses.
import server/scenarios { CommandResult, read_file, run_command, write_file }
import ./helpers { all_files, with_tool }

test "the help lists every option" with scenarios {
  help = """
    usage: outcrop [options]
    Measures strike and dip on a synthetic fold. Prints a field notebook, and saves a stereonet.
      --trend DEGREES      the fold axis's trend, 0 to 359 (40 by default)
      --plunge DEGREES     the fold axis's plunge, 0 to 90 (20 by default)
      --axial-dip DEGREES  the axial plane's dip, from the plunge to 90. Adds the way up
      --axial-side SIDE    where that plane dips, looking along the trend (right by default) (one of right, left)
      --wavelength METERS  from crest to crest (100 by default)
      --amplitude METERS   half the height from trough to crest (20 by default)
      --roughness DEGREES  how far bumps typically tilt the bedding (5 by default)
      --stations COUNT     how many readings to take (2 to 1000000) (50 by default)
      --seed N             chooses the bumps and the stations (1 by default)
      --notation NAME      how the notebook gives the bedding: strike or dip-direction (strike by default)
      --notebook PATH      save the notebook here instead of printing it
      --stereonet PATH     save the SVG here instead of in stereonet.svg
      -h, --help

    """

  with_tool(() => {
    expect run_command("--help") == CommandResult { stdout: help }
  })
}

test "the help gives the range of stations once" with scenarios {
  with_tool(() => {
    expect run_command("--help").stdout.count("2 to 1000000") == 1
  })
}

test "the help lists both notations" with scenarios {
  with_tool(() => {
    help = run_command("--help").stdout
    expect help.contains("--notation") and help.contains("strike or dip-direction")
  })
}

test "a setting that's out of range is refused by name" with scenarios {
  with_tool(() => {
    for name, values in Map.of_pairs([
      ("trend", "-1 360 12.5"),
      ("plunge", "-1 91"),
      ("axial-dip", "-1 91 45.5"),
      ("axial-side", "up"),
      ("wavelength", "0 -5 0.0009 1000001 NaN"),
      ("amplitude", "0 -5 0.0009 1000001 1e400"),
      ("roughness", "-0.1 90 NaN"),
      ("stations", "-1 0 1"),
      ("seed", "-1 x"),
      ("notation", "quadrant dip dip_direction Strike"),
    ]) {
      for value in values.words() {
        refused = run_command("--{name}={value}")
        expect refused.exit_code == 2 and refused.stdout == ""
        expect refused.stderr.contains("--{name}")
      }
    }
  })
}

test "an amplitude of over ten million wavelengths is refused, and nothing is written"
    with scenarios {
  with_tool(() => {
    write_file("key.svg", "the old key\n")
    write_file("notes.txt", "the old notebook\n")
    before = all_files()
    fold = "--wavelength 0.001 --amplitude 1000000 --roughness 80"
    refused = run_command("{fold} --notebook notes.txt --stereonet key.svg")
    expect refused.exit_code == 2 and refused.stdout == "" and all_files() == before
    expect refused.stderr.contains("--amplitude") and refused.stderr.contains("10000000")
    allowed = run_command("--wavelength 0.1 --amplitude 1000000 --notebook notes.txt")
    expect allowed.exit_code == 0 and allowed.stdout == ""
  })
}

// These are the digits of a wavelength from 0.001 to just under 0.1, after its decimal point.
type Digits = Int where 1_000_000_000 <= it < 100_000_000_000

test "exactly ten million wavelengths is allowed, and a hair more isn't" (digits: Digits)
    with scenarios {
  kept = digits - digits % each(1, 100_000, 1_000_000_000)  // Round numbers are tried too.
  with_tool(() => {
    fold = "--wavelength {kept}e-12 --amplitude {kept}"
    expect run_command("{fold}e-5 --stations 10").exit_code == 0
    refused = run_command("{fold}.0001e-5")
    expect refused.exit_code == 2 and refused.stderr.contains("--amplitude")
  })
}

fn expect_too_many_stations(count: Str) {
  refused = run_command("--stations {count}")
  expect refused.exit_code == 2 and refused.stdout == "" and read_file("stereonet.svg") is none
  expect refused.stderr.contains("--stations") and refused.stderr.contains(" 1000000 ")
}

test "a slip in the number of stations is refused, with the limit" with scenarios {
  with_tool(() => expect_too_many_stations(each("99999999999999", "1000001")))
}

test "a count that doesn't fit in 64 bits is refused, with the range" with scenarios {
  with_tool(() => {
    expect run_command("--stations 99999999999999999999") == CommandResult {
      exit_code: 2,
      stderr: "outcrop: --stations: must be from 2 to 1000000 (see --help)\n",
    }
  })
}

test "a count of any length that's over a million is refused, with the limit" (excess: u64)
    with scenarios {
  with_tool(
    () => expect_too_many_stations("{i128(excess) + 1_000_001}{"0".repeat(each(0, 6, 30))}")
  )
}

test "an axial dip is refused just when it's less than the plunge" with scenarios {
  (arguments, is_allowed) = each(
    ("--plunge 30 --axial-dip 29", false),
    ("--plunge 30 --axial-dip 30", true),
    ("--axial-dip 19 --axial-side left", false),
    ("--axial-dip 20 --axial-side left", true),
    ("--plunge 90 --axial-dip 89", false),
    ("--plunge 90 --axial-dip 90", true),
  )
  with_tool(() => {
    outcome = run_command(arguments)
    expect outcome.exit_code == if is_allowed { 0 } else { 2 }
    if is_allowed { return }
    expect outcome.stdout == "" and read_file("stereonet.svg") is none
    expect outcome.stderr.contains("--axial-dip") and outcome.stderr.contains("--plunge")
  })
}

test "a side with no axial dip is refused, even the default one" with scenarios {
  with_tool(() => {
    refused = run_command("--axial-side {each("left", "right")}")
    expect refused.exit_code == 2 and refused.stdout == "" and read_file("stereonet.svg") is none
    expect refused.stderr.contains("--axial-side") and refused.stderr.contains("--axial-dip")
  })
}
