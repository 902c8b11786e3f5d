// Each warning, as the command gives it on standard error and on the key.
import random
import server/scenarios { CommandResult, read_file, run_command, start_command, write_file }
import ./helpers { arguments_for, expect_notebook, expect_on_key, saved_stereonet, with_tool }
import ./orientation { Line }
import ./surface { Lean, Surface }

test "a gap is too wide from the first float that's shown as over 10.0°" {
  (last, first) = (Gap { degrees: 10.05.nextafter(0.0) }, Gap { degrees: 10.05 })
  expect "{last}" == "10.0°" and not is_too_wide(last)
  expect "{first}" == "10.1°" and is_too_wide(first)
}

fn axis_warning(gap: Str) -> Text {
  "outcrop: warning: the recovered axis is {gap}° from the true one. Try more stations, less roughness or an amplitude nearer a quarter of the wavelength\n"
}

test "a gap of 10.0° gives no warning" with scenarios {
  with_tool(() => {
    arguments = "--roughness 20 --stations 6 --seed 399"
    columns = """
      Station   East  North     Up  Strike  Dip  Dips toward
            1  -41.4  101.5    2.0     321   23  051 NE
            2   72.7  -14.4  -27.0     228   35  318 NW
            3   21.8   67.7  -27.4     232   39  322 NW
            4   90.9  -19.1   -5.5     211   09  301 NW
            5  -90.7  -47.0   17.6     234   52  324 NW
            6   52.7    7.5  -27.3     031   45  121 SE
      """

    expect_notebook(arguments, columns)
    expect run_command(arguments).stderr == ""
    expect_on_key(["The two axes are 10.0° apart."])
  })
}

test "a gap of 10.1° gives a warning, on standard error and on the key" with scenarios {
  with_tool(() => {
    arguments = "--roughness 20 --stations 6 --seed 141"
    columns = """
      Station   East   North     Up  Strike  Dip  Dips toward
            1  -12.8    -2.0   21.9     299   30  029 NE
            2   45.8   -41.9  -11.6     239   60  329 NW
            3   60.0    17.2  -32.4     026   68  116 SE
            4   21.1  -105.8   37.2     250   51  340 N
            5   90.1     1.5  -31.1     279   40  009 N
            6   65.2    31.5  -30.6     040   50  130 SE
      """

    expect_notebook(arguments, columns)
    expect run_command(arguments).stderr == axis_warning("10.1")
    expect_on_key(["The two axes are 10.1° apart, so these readings don't give back the fold."])
  })
}

test "the key and standard error warn of the axis exactly when its gap is over 10.0°" (
  axis: Line,
  seed: u64,
) with scenarios {
  outputs = each("", "--notebook notes.txt")
  fold = Fold { axis, wavelength: 100.0, amplitude: 2.0, roughness: 5.0 }
  with_tool(() => {
    made = run_command("{arguments_for(fold, 30, seed)} {outputs}")
    sentence = saved_stereonet().cut_text("The two axes are ").1 else panic("the key has no gap")
    (gap, some(rest)) = sentence.cut('<').0.cut_text("° apart") else panic("the gap has no unit")
    expect made.exit_code == 0
    if gap.to_float() is some(degrees) and degrees <= 10.0 {
      expect made.stderr == "" and rest == "."
    } else {
      expect made.stderr == axis_warning(gap)
        and rest == ", so these readings don't give back the fold."
    }
  })
}

fn limb_warning(found: Int, on_key: Int) -> Text {
  "outcrop: warning: the readings give an interlimb angle of {found}°, not {on_key}°. Try more stations\n"
}

const one_limb =
  "--trend 125 --plunge 30 --axial-dip 45 --axial-side left --amplitude 40 --stations 6 --seed 2"

test "readings that miss a limb give a warning, and the key keeps the fold's own angle"
    with scenarios {
  with_tool(() => {
    columns = """
      Station   East  North     Up  Strike  Dip  Dips toward  Way up
            1   82.5  -12.7   39.5     321   67  051 NE       overturned
            2   83.5   13.0    6.4     320   64  050 NE       overturned
            3  -55.8   40.5  -13.8     312   65  042 NE       overturned
            4  -57.0   30.0    1.7     320   65  050 NE       overturned
            5   18.6  -36.9  -36.5     323   66  053 NE       overturned
            6  -43.9   36.0  -40.3     110   64  200 S        normal
      """

    expect_notebook(one_limb, columns)
    expect run_command(one_limb).stderr == limb_warning(121, 43)
    expect_on_key([
      "The readings give an interlimb angle of 121°, not 43°.",
      "Interlimb angle: 43°",
    ])
  })
}

test "an interlimb angle that's 20° too wide gives no warning" with scenarios {
  with_tool(() => {
    arguments = "--axial-dip 60 --stations 5 --seed 136"
    columns = """
      Station   East  North     Up  Strike  Dip  Dips toward  Way up
            1   10.8  -84.7   55.2     224   82  314 NW       normal
            2  -21.8  -19.8   31.2     302   19  032 NE       normal
            3   -7.7   29.4  -42.2     221   69  311 NW       normal
            4  114.1   33.2   25.6     221   75  311 NW       normal
            5  107.4   30.0    4.6     216   84  306 NW       normal
      """

    expect_notebook(arguments, columns)
    expect run_command(arguments).stderr == "" and not saved_stereonet().contains("The readings")
  })
}

test "an interlimb angle that's 21° too wide gives a warning" with scenarios {
  with_tool(() => {
    arguments = "--axial-dip 60 --stations 5 --seed 155"
    columns = """
      Station   East  North     Up  Strike  Dip  Dips toward  Way up
            1    0.4  -25.4   22.9     349   29  079 E        normal
            2   77.3   54.8  -19.9     355   26  085 E        normal
            3   52.0  -22.8    6.1     237   39  327 NW       normal
            4  -41.2  -23.4   26.6     230   66  320 NW       normal
            5   44.4  -23.0    4.9     280   27  010 N        normal
      """

    expect_notebook(arguments, columns)
    expect run_command(arguments).stderr == limb_warning(98, 77)
    expect_on_key(["The readings give an interlimb angle of 98°, not 77°."])
  })
}

fn loop_warning(station: Int) -> Text {
  "outcrop: warning: the layer loops through itself at station {station}. Try less roughness or a smaller amplitude\n"
}

test "a bed that's overturned in the trough of an upright fold gives a warning" with scenarios {
  with_tool(() => {
    fold = "--trend 0 --plunge 0 --axial-dip 90 --amplitude 200 --roughness 20"
    expect run_command("{fold} --seed 4 --notebook notes.txt")
      == CommandResult { stderr: loop_warning(26) }
    expect_on_key(["The layer loops through itself at station 26."])
  })
}

test "a top that's about 92° from the smooth fold's is in a loop" with scenarios {
  with_tool(() => {
    arguments =
      "--trend 0 --plunge 0 --axial-dip 90 --amplitude 100 --roughness 30 --stations 6 --seed 1803"
    columns = """
      Station   East  North     Up  Strike  Dip  Dips toward  Way up
            1   26.9   36.6  -16.2     195   87  285 W        overturned
            2  100.0   -8.5   97.4     359   86  089 E        overturned
            3   74.0   50.8  -12.0     197   56  287 W        normal
            4   24.1   62.0   22.9     167   60  257 W        overturned
            5   26.1   25.9   -9.4     004   73  094 E        normal
            6  -33.0  -73.4  -52.5     350   67  080 E        overturned
      """

    expect_notebook(arguments, columns)
    expect run_command(arguments).stderr == loop_warning(2)
    expect_on_key(["The layer loops through itself at station 2."])
  })
}

// Compares each station's top on the rough fold with its top on the smooth one.
fn first_station_facing_back(fold: Fold, count: Int, seed: u64) -> Int? {
  (rough, smooth) = (Surface.new(fold, seed), Surface.new(Fold { ..fold, roughness: 0.0 }, seed))
  var rng = random.new(seed)
  for station in 1..=count {
    (across, along) = (rng.float() * 2.0 - 1.0, rng.float() * 2.0 - 1.0)
    if rough.spot(across, along).normal.dot(smooth.spot(across, along).normal) < 0.0 {
      return station
    }
  }

  none
}

test "a loop is named exactly when a top faces over 90° from the smooth one, with an axial dip" (
  axis: Line,
  lean: Lean,
  seed: u64,
) with scenarios {
  (amplitude, roughness) = each((20.0, 60.0), (200.0, 20.0), (3000.0, 5.0))
  dip = max(lean.dip, axis.plunge)
  fold = Fold { axis, wavelength: 100.0, amplitude, roughness, lean: Lean { ..lean, dip } }
  with_tool(() => {
    made = run_command(arguments_for(fold, 200, seed))
    expect made.exit_code == 0
    if first_station_facing_back(fold, 200, seed) is some(station) {
      expect made.stderr.ends_with(loop_warning(station)) and made.stderr.count("loops") == 1
      expect_on_key(["The layer loops through itself at station {station}."])
    } else {
      expect not made.stderr.contains("loops") and not saved_stereonet().contains("loops")
    }

    upright = arguments_for(Fold { ..fold, lean: none }, 200, seed)
    expect not run_command(upright).stderr.contains("loops")
      and not saved_stereonet().contains("loops")
  })
}

test "the warning of a loop follows the axis's, and names the first of two stations"
    with scenarios {
  with_tool(() => {
    fold = "--axial-dip 70 --amplitude 400 --roughness 25"
    expect run_command("{fold} --stations 40 --seed 104 --notebook notes.txt")
      == CommandResult { stderr: axis_warning("22.5") + loop_warning(31) }
    expect_on_key([
      "The two axes are 22.5° apart, so these readings don't give back the fold.",
      "The layer loops through itself at station 31.",
    ])
  })
}

test "all three warnings come in order, on standard error and on the key" with scenarios {
  with_tool(() => {
    arguments = "--axial-dip 60 --amplitude 300 --roughness 45 --stations 4 --seed 133"
    columns = """
      Station   East  North      Up  Strike  Dip  Dips toward  Way up
            1  -91.5  235.3   140.9     107   15  197 S        normal
            2   71.6  -91.2  -286.8     272   54  002 N        overturned
            3  -78.5  272.5   148.0     071   51  161 S        normal
            4   -8.2  -75.6  -172.1     000   04  090 E        normal
      """

    expect_notebook(arguments, columns)
    expect run_command(arguments).stderr
      == axis_warning("46.1") + limb_warning(36, 6) + loop_warning(2)
    places = [
      ">The two axes are 46.1° apart, so these readings don't give back the fold.<",
      ">The readings give an interlimb angle of 36°, not 6°.<",
      ">The layer loops through itself at station 2.<",
    ].filter_map(sentence => saved_stereonet().find_bytes(sentence))
    expect places.size == 3 and places.is_sorted()
  })
}

test "a poor exercise that can't be written gives no warning" with scenarios {
  with_tool(() => {
    poor = "--roughness 20 --stations 6 --seed 141"
    for option in ["--notebook", "--stereonet"] {
      refused = run_command("{poor} {option} absent/file")
      expect refused.exit_code == 3 and not refused.stderr.contains("warning")
    }

    process = start_command(poor)
    process.close_output()
    expect process.wait_for_exit(1m) == 141 and not process.stderr().contains("warning")
  })
}

test "readings that miss a limb give no warning if they can't be written" with scenarios {
  with_tool(() => {
    write_file("key.svg", "the old key\n")
    expect run_command("{one_limb} --notebook missing/notes.txt --stereonet key.svg")
      == CommandResult {
        exit_code: 3,
        stderr: "outcrop: couldn't write \"missing/notes.txt\": no such file or folder\n",
      }

    expect read_file("key.svg") == "the old key\n"
  })
}
