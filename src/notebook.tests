import vectors { vec3 }
import server/scenarios { read_file, run_command }
import ./girdle
import ./helpers { arguments_for, expect_notebook, expect_on_key, with_tool }
import ./orientation { Line }
import ./surface { Fold, Roughness }
import ./survey

test "the notebook has a line for each station" {
  stations = [
    Station { position: vec3(12.34, -0.01, 100.0), bedding: Plane { strike: 5, dip: 7 } },
    Station { position: vec3(-99.96, 3.0, -8.25), bedding: Plane { strike: 270, dip: 90 } },
    Station { position: vec3(0.0, 0.0, 20.0), bedding: Plane { strike: 0, dip: 0 } },
  ]

  expect write(stations, 100.0, :strike).lines()[4..] == [
    "Station    East  North     Up  Strike  Dip  Dips toward",
    "      1    12.3    0.0  100.0     005   07  095 E",
    "      2  -100.0    3.0   -8.3     270   90  000 N",
    "      3     0.0    0.0   20.0     000   00  level",
  ]

  expect write(stations, 100.0, :dip_direction).lines()[4..] == [
    "Station    East  North     Up  Bedding",
    "      1    12.3    0.0  100.0   07/095",
    "      2  -100.0    3.0   -8.3   90/000",
    "      3     0.0    0.0   20.0   00/000",
  ]
}

expect [0.001, 0.5, 99.0, 100.0, 1000.0, 1e6].map(meters => decimal_places(meters))
  == [6, 4, 2, 1, 0, 0]

expect [0, 22, 23, 67, 68, 180, 337, 338, 359].map(azimuth => "{compass_point(azimuth)}")
  == ["N", "N", "NE", "NE", "E", "S", "NW", "N", "N"]

test "every dip direction is a quarter turn from its strike, and has the nearest compass point" {
  strike = each(0..360)
  direction = if strike < 270 { strike + 90 } else { strike - 270 }
  points = "N NE E SE S SW W NW N".words().list()
  nearest = (F64(direction) / 45.0).round().to_int() else panic("an azimuth is finite")
  expect dips_toward(Plane { strike, dip: each(1, 90) })
    == "{direction.zero_pad(3)} {points[nearest]}"
}

// The rest run the command.

test "the notebook has the survey of the fold that was asked for, finely enough" (
  axis: Line,
  roughness: Roughness,
  seed: u64,
) with scenarios {
  wavelength = each(0.001, 0.07, 9.9, 999.0, 1e6)
  fold = Fold { axis, wavelength, amplitude: wavelength * 0.5 + 0.001, roughness }
  with_tool(() => {
    printed = run_command(arguments_for(fold, 50, seed))
    stations = survey.measure(fold, 50, seed)

    // A roughness within a hair of 90° can make every station read the same.
    if girdle.fit(stations.map(station => station.bedding)) is none {
      expect roughness > 89.0 and printed.exit_code == 1 and printed.stdout == ""
      return
    }

    rows = printed.stdout.lines()[5..]
    expect rows.size == 50
    for index, station in stations {
      cells = rows[index].words().filter_map(word => word.to_float())
      expect cells[0] == F64(index + 1)

      // Rounding to a thousandth of a wavelength moves a position by half of that at most.
      error = vec3(cells[1], cells[2], cells[3]) - station.position
      expect error.max_abs_component()
        <= wavelength / 1999.0 + 1e-15 * station.position.max_abs_component()
      expect (cells[4], cells[5]) == (F64(station.bedding.strike), F64(station.bedding.dip))
    }
  })
}

test "the shortest wavelength has its positions to six decimal places" with scenarios {
  with_tool(() => {
    arguments =
      "--wavelength 0.001 --amplitude 0.001 --roughness 0 --stations 4 --seed {u64.max_value()}"
    columns = """
      Station      East     North         Up  Strike  Dip  Dips toward
            1  0.000575  0.000499   0.000503     035   78  125 SE
            2  0.000529  0.000608   0.000766     009   35  099 E
            3  0.000529  0.000421   0.000465     036   79  126 SE
            4  0.000112  0.000537  -0.000238     223   81  313 NW
      """

    expect_notebook(arguments, columns)
  })
}

test "strike notation is the default, and leaves a vertical bed its own strike" with scenarios {
  with_tool(() => {
    arguments = "--trend 170 --plunge 5 --amplitude 300 --stations 6 --seed 500"
    columns = """
      Station   East  North      Up  Strike  Dip  Dips toward
            1  -79.7   19.3     6.3     166   87  256 W
            2  -81.8   14.0    62.4     171   90  261 W
            3  -69.2  -58.2    51.5     351   86  081 E
            4   46.1   47.3  -290.0     165   75  255 W
            5  -74.9   27.9  -110.2     352   90  082 E
            6  -70.0   11.0  -139.9     161   89  251 W
      """

    expect_notebook(arguments, columns)
    expect run_command("--notation strike {arguments}") == run_command(arguments)
  })
}

test "a notebook can give the bedding as dip and dip direction" with scenarios {
  with_tool(() => {
    arguments = "--stations 3"
    columns = """
      Station   East  North     Up  Bedding
            1   29.8  -27.5  -17.1   48/109
            2    0.6  -21.9   18.4   52/117
            3  -16.6  -80.7    9.2   39/114
      """

    expect_notebook("--notation dip-direction {arguments}", columns)
  })
}

test "a level bed is 00/000, and a bed that dips north has the direction 000" with scenarios {
  with_tool(() => {
    arguments = "--trend 90 --plunge 0 --roughness 0 --stations 5 --seed 60"
    columns = """
      Station   East  North     Up  Bedding
            1   18.9    4.6   19.2   20/000
            2  -62.2   72.1   -3.6   51/180
            3  -49.3   51.2  -19.9   05/180
            4   58.2  -49.9  -20.0   00/000
            5   22.4  -50.4  -20.0   02/000
      """

    expect_notebook("--notation dip-direction {arguments}", columns)
  })
}

test "a vertical bed's direction is under 180, and a dip of 89 keeps its own" with scenarios {
  with_tool(() => {
    arguments = "--trend 170 --plunge 5 --amplitude 300 --stations 6 --seed 500"
    columns = """
      Station   East  North      Up  Bedding
            1  -79.7   19.3     6.3   87/256
            2  -81.8   14.0    62.4   90/081
            3  -69.2  -58.2    51.5   86/081
            4   46.1   47.3  -290.0   75/255
            5  -74.9   27.9  -110.2   90/082
            6  -70.0   11.0  -139.9   89/251
      """

    expect_notebook("--notation dip-direction {arguments}", columns)
  })
}

test "a wall that faces south is 90/000" with scenarios {
  with_tool(() => {
    arguments = "--trend 90 --plunge 0 --amplitude 5000 --roughness 1 --stations 5 --seed 202"
    columns = """
      Station   East  North       Up  Bedding
            1   37.9  -54.5  -4795.4   89/000
            2   89.2  -95.9   4835.6   90/000
            3   74.9   65.5  -2834.3   90/179
            4   65.0  -67.6  -2257.8   90/000
            5  -57.4   83.8   2647.0   90/179
      """

    expect_notebook("--notation dip-direction {arguments}", columns)
  })
}

test "the way up follows the dip and dip direction" with scenarios {
  with_tool(() => {
    arguments = "--trend 125 --plunge 30 --axial-dip 45 --axial-side left --amplitude 40 --stations 6 --seed 15"
    columns = """
      Station   East  North     Up  Bedding  Way up
            1  -31.4   22.1  -28.7   64/050  overturned
            2  -20.7   73.4   50.2   32/111  normal
            3  -58.3   10.7   25.4   69/050  overturned
            4  -10.0  -85.3  -87.2   29/131  normal
            5   42.9  -71.5  -20.8   86/215  normal
            6  -19.1    0.2  -20.9   63/048  overturned
      """

    expect_notebook("--notation dip-direction {arguments}", columns)
  })
}

test "a level bed is 00/000 even if it's overturned" with scenarios {
  with_tool(() => {
    arguments = "--plunge 0 --axial-dip 0 --amplitude 3000 --roughness 0 --stations 6 --seed 22"
    columns = """
      Station     East   North     Up  Bedding  Way up
            1  -2335.9  1863.0   98.5   03/130  overturned
            2  -1287.8   981.3  -84.1   00/000  normal
            3  -2319.2  1902.2  -99.7   14/310  normal
            4   -270.8   234.9  -76.9   00/000  normal
            5  -1247.5  1027.6   15.9   00/000  normal
            6  -1651.1  1405.9   87.9   00/000  overturned
      """

    expect_notebook("--notation dip-direction {arguments}", columns)
  })
}

// This is rule 9 of NOTES.md. At 90/130, these beds would seem to get younger to the southeast.
test "with an axial dip, a vertical bed has the direction that its top faces" with scenarios {
  with_tool(() => {
    arguments = "--axial-dip 50 --roughness 0 --stations 6 --seed 2667"
    columns = """
      Station   East  North     Up  Bedding  Way up
            1   83.4   15.4   45.1   90/310  normal
            2    0.8    9.4   16.8   22/012  normal
            3   52.5  -20.8   19.9   69/318  normal
            4  -11.7   13.2  -34.0   90/310  normal
            5  -28.7  -25.8   33.5   22/013  normal
            6   27.4  -51.8   68.7   86/129  overturned
      """

    expect_notebook("--notation dip-direction {arguments}", columns)
  })
}

test "a run that fails does so in the same way in either notation" with scenarios {
  (arguments, exit_code) = each(
    ("--amplitude 0.001 --roughness 0", 1),
    ("--notebook stereonet.svg", 2),
    ("--notebook absent/file", 3),
  )
  with_tool(() => {
    refused = run_command("{arguments} --notation dip-direction")
    expect refused.exit_code == exit_code and read_file("stereonet.svg") is none
    expect refused == run_command(arguments)
  })
}

test "the key quotes station 1, with its strike in either notation" with scenarios {
  (arguments, quote) = each(
    ("", "Station 1: east 29.8, north -27.5, up -17.1, strike 019°, dip 48°"),
    (
      "--notation dip-direction --trend 250 --plunge 0 --stations 5 --seed 21",
      "Station 1: east -25.5, north -109.2, up 18.3, strike 248°, dip 20°",
    ),
  )
  with_tool(() => {
    expect run_command(arguments).exit_code == 0
    expect_on_key([quote])
  })
}

test "every key quotes the first row of its own notebook" (fold: Fold, seed: u64) with scenarios {
  with_tool(() => {
    made = run_command(arguments_for(fold, 9, seed))
    if made.exit_code == 1 { return }  // These readings have no girdle, and so no key.
    [number, east, north, up, strike, dip, ..] =
      made.stdout.lines().last_items(9)[0].words().list() else panic("a row has six cells or more")
    expect_on_key([
      "Station {number}: east {east}, north {north}, up {up}, strike {strike}°, dip {dip}°",
    ])
  })
}
