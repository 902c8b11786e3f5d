// The exercises that the command makes of each kind of fold, and the readings that it refuses.
import server/scenarios { CommandResult, read_file, run_command, write_file }
import ./helpers { all_files, arguments_for, expect_notebook, expect_on_key, with_tool }
import ./orientation { Line }

// These folds have an axial dip.

test "an inclined fold has each bed's way up in its notebook, and its answers on its key"
    with scenarios {
  with_tool(() => {
    arguments = "--trend 125 --plunge 30 --axial-dip 45 --axial-side left --amplitude 40 --stations 6 --seed 15"
    columns = """
      Station   East  North     Up  Strike  Dip  Dips toward  Way up
            1  -31.4   22.1  -28.7     320   64  050 NE       overturned
            2  -20.7   73.4   50.2     021   32  111 E        normal
            3  -58.3   10.7   25.4     320   69  050 NE       overturned
            4  -10.0  -85.3  -87.2     041   29  131 SE       normal
            5   42.9  -71.5  -20.8     125   86  215 SW       normal
            6  -19.1    0.2  -20.9     318   63  048 NE       overturned
      """

    expect_notebook(arguments, columns)
    expect_on_key([
      "Overturned: 3",
      "Axial plane: strike 340°, dip 45°",
      "Interlimb angle: 43°",
      "The fold is close, moderately inclined and moderately plunging.",
      "Axial dip 45°, axial side left",
    ])
  })
}

test "an axial plane dips to the right by default" with scenarios {
  with_tool(() => {
    arguments =
      "--trend 0 --plunge 0 --axial-dip 50 --amplitude 40 --roughness 0 --stations 6 --seed 3"
    columns = """
      Station   East  North     Up  Strike  Dip  Dips toward  Way up
            1   48.1   28.1    2.0     000   20  090 E        normal
            2  -19.5    6.8  -64.5     000   04  090 E        normal
            3  -26.6  -20.1    8.2     000   76  090 E        overturned
            4  -21.8   43.1  -64.1     000   10  090 E        normal
            5   48.5  -61.0   79.8     000   81  090 E        overturned
            6   50.2   36.0   71.9     000   76  090 E        overturned
      """

    expect_notebook(arguments, columns)
    expect_on_key([
      "Overturned: 3",
      "Axial plane: strike 000°, dip 50°",
      "Interlimb angle: 43°",
      "The fold is close, moderately inclined and horizontal.",
      "Axial dip 50°, axial side right",
    ])
  })
}

test "an axial dip of 90 gives the upright fold, with its way up" with scenarios {
  with_tool(() => {
    arguments = "--axial-dip 90 --axial-side left --stations 3 --seed 4"
    columns = """
      Station   East  North     Up  Strike  Dip  Dips toward  Way up
            1    9.1   84.4  -46.8     281   26  011 N        normal
            2   52.3   80.0  -18.4     238   42  328 NW       normal
            3  -32.7   46.4  -25.7     357   33  087 E        normal
      """

    expect_notebook(arguments, columns)
    expect_on_key([
      "Overturned: 0",
      "Axial plane: strike 040°, dip 90°",
      "Interlimb angle: 77°",
      "The fold is open, upright and gently plunging.",
      "Axial dip 90°, axial side left",
    ])
  })
}

test "a recumbent fold has level beds that are overturned" with scenarios {
  with_tool(() => {
    arguments = "--plunge 0 --axial-dip 0 --amplitude 3000 --roughness 0 --stations 6 --seed 22"
    columns = """
      Station     East   North     Up  Strike  Dip  Dips toward  Way up
            1  -2335.9  1863.0   98.5     040   03  130 SE       overturned
            2  -1287.8   981.3  -84.1     000   00  level        normal
            3  -2319.2  1902.2  -99.7     220   14  310 NW       normal
            4   -270.8   234.9  -76.9     000   00  level        normal
            5  -1247.5  1027.6   15.9     000   00  level        normal
            6  -1651.1  1405.9   87.9     000   00  level        overturned
      """

    expect_notebook(arguments, columns)
    expect_on_key([
      "Overturned: 2",
      "Axial plane: strike 000°, dip 00°",
      "Interlimb angle: 1°",
      "The fold is isoclinal, recumbent and horizontal.",
      "Axial dip 0°, axial side right",
    ])
  })
}

test "an axial dip can equal the plunge" with scenarios {
  with_tool(() => {
    arguments =
      "--trend 10 --plunge 40 --axial-dip 40 --amplitude 60 --roughness 0 --stations 5 --seed 5"
    columns = """
      Station   East  North     Up  Strike  Dip  Dips toward  Way up
            1   50.3  -20.6  -45.5     322   48  052 NE       overturned
            2   29.8   64.3  -18.4     257   42  347 N        normal
            3  -49.8   55.2  -34.0     217   62  307 NW       normal
            4  -50.7   57.5  -39.1     197   82  287 W        normal
            5    3.0  -37.0   -5.8     303   42  033 NE       overturned
      """

    expect_notebook(arguments, columns)
    expect_on_key([
      "Overturned: 2",
      "Axial plane: strike 280°, dip 40°",
      "Interlimb angle: 30°",
      "The fold is close, moderately inclined and moderately plunging.",
      "Axial dip 40°, axial side right",
    ])
  })
}

test "a vertical bed is normal, and has its top on the right" with scenarios {
  with_tool(() => {
    arguments = "--axial-dip 50 --roughness 0 --stations 6 --seed 2667"
    columns = """
      Station   East  North     Up  Strike  Dip  Dips toward  Way up
            1   83.4   15.4   45.1     220   90  310 NW       normal
            2    0.8    9.4   16.8     282   22  012 N        normal
            3   52.5  -20.8   19.9     228   69  318 NW       normal
            4  -11.7   13.2  -34.0     220   90  310 NW       normal
            5  -28.7  -25.8   33.5     283   22  013 N        normal
            6   27.4  -51.8   68.7     039   86  129 SE       overturned
      """

    expect_notebook(arguments, columns)
    expect_on_key([
      "Overturned: 1",
      "Axial plane: strike 022°, dip 50°",
      "Interlimb angle: 77°",
      "The fold is open, moderately inclined and gently plunging.",
      "Axial dip 50°, axial side right",
    ])
  })
}

// These have a level or a vertical axis.

test "a level axis that trends north is recovered as north" with scenarios {
  with_tool(() => {
    arguments = "--trend 0 --plunge 0 --roughness 0 --stations 5"
    columns = """
      Station   East  North     Up  Strike  Dip  Dips toward
            1   40.6    4.1  -16.6     000   35  090 E
            2   14.8  -21.7   11.9     000   45  090 E
            3   39.4  -71.3  -15.8     000   38  090 E
            4  -85.8  -23.8   12.5     000   44  090 E
            5   73.4   10.3   -2.0     180   51  270 W
      """

    expect_notebook(arguments, columns)
    expect run_command(arguments).stderr == ""
    expect_on_key([
      "Recovered axis: trend 000°, plunge 00°",
      "Best-fit girdle: strike 090°, dip 90°",
    ])
  })
}

test "a level recovered axis keeps a trend over 180 if that's the nearer" with scenarios {
  with_tool(() => {
    arguments = "--notation dip-direction --trend 250 --plunge 0 --stations 5 --seed 21"
    columns = """
      Station   East   North     Up  Bedding
            1  -25.5  -109.2   18.3   20/338
            2   21.4    46.5  -13.0   41/341
            3   71.9    82.4  -19.6   12/161
            4  -18.8    87.8   15.8   45/153
            5   30.9   109.9   18.4   24/165
      """

    expect_notebook(arguments, columns)
    expect run_command(arguments).stderr == ""
    expect run_command(arguments.replace("dip-direction", "strike")).stderr == ""
    expect_on_key([
      "Recovered axis: trend 248°, plunge 00°",
      "Best-fit girdle: strike 338°, dip 90°",
    ])
  })
}

test "every smooth, level fold gives back its own trend" with scenarios {
  with_tool(() => {
    for trend in 0..360 {
      expect run_command("--trend {trend} --plunge 0 --roughness 0 --stations 5").exit_code == 0
      expect_on_key([
        "Recovered axis: trend {trend.zero_pad(3)}°, plunge 00°",
        "Best-fit girdle: strike {((trend + 90) % 360).zero_pad(3)}°, dip 90°",
      ])
    }
  })
}

test "a vertical axis has vertical beds, and is recovered with trend 000" with scenarios {
  with_tool(() => {
    arguments = "--trend 359 --plunge 90 --wavelength 2500 --amplitude 600 --roughness 0 --stations 4 --seed 2"
    columns = """
      Station   East  North     Up  Strike  Dip  Dips toward
            1  -1992    135  -1128     144   90  234 SW
            2  -1573   -433  -1239     137   90  227 SW
            3    938   -401   1320     136   90  226 SW
            4    738   -152   1405     324   90  054 NE
      """

    expect_notebook(arguments, columns)
    expect_on_key(["Recovered axis: trend 000°, plunge 90°"])
  })
}

// These have no girdle.

test "readings with no girdle are refused, and nothing is written" with scenarios {
  with_tool(() => {
    expect run_command("--amplitude 0.001 --roughness 0 --notebook notes.txt") == CommandResult {
      exit_code: 1,
      stderr: "outcrop: these readings have no single best girdle. Try more stations, less roughness or an amplitude nearer the wavelength\n",
    }

    expect read_file("notes.txt") is none and read_file("stereonet.svg") is none
  })
}

test "readings with no girdle leave the old files as they were" with scenarios {
  with_tool(() => {
    write_file("notes.txt", "the old notebook\n")
    write_file("stereonet.svg", "the old key\n")
    before = all_files()
    refused = run_command("--amplitude 0.001 --roughness 0 --notebook notes.txt")
    expect refused.exit_code == 1 and refused.stdout == "" and all_files() == before
    expect refused.stderr.contains("no single best girdle")
  })
}

test "a fold that's too tight for a girdle isn't told to grow" with scenarios {
  with_tool(() => {
    refused = run_command("--amplitude 1000000 --roughness 0")
    expect refused.exit_code == 1 and not refused.stderr.contains("larger amplitude")
  })
}

// Does all that a message suggests, as a teacher would.
fn follow_advice(message: Str, edit fold: Fold, edit stations: Int) {
  advice = message.trim().cut_text(" Try ").1 else panic("the message has no advice")
  for suggestion in advice.replace(" or ", ", ").split_text(", ") {
    match suggestion {
      "more stations" => stations += 50
      "less roughness" => fold.roughness /= 2.0
      "an amplitude nearer the wavelength" => fold.amplitude = fold.wavelength
      else => panic("this test doesn't know how to try {suggestion}")
    }
  }
}

test "the advice for readings with no girdle leads to an exercise" (axis: Line, seed: u64)
    with scenarios {
  (amplitude, roughness) = (each(0.001, 20.0, 1e6), each(0.0, 89.9999))
  var fold = Fold { axis, wavelength: 100.0, amplitude, roughness }, stations = each(2, 10)
  with_tool(() => {
    first = run_command(arguments_for(fold, stations, seed))
    if first.exit_code == 0 { return }
    follow_advice(first.stderr, edit fold, edit stations)
    expect run_command(arguments_for(fold, stations, seed)).exit_code == 0
  })
}
