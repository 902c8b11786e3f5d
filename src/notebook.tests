import vectors { vec3 }

test "the notebook has a line for each station" {
  stations = [
    Station { position: vec3(12.34, -0.01, 100.0), bedding: Plane { strike: 5, dip: 7 } },
    Station { position: vec3(-99.96, 3.0, -8.25), bedding: Plane { strike: 270, dip: 90 } },
    Station { position: vec3(0.0, 0.0, 20.0), bedding: Plane { strike: 0, dip: 0 } },
  ]

  expect write(stations, 100.0, :strike).lines()[4..] == [
    "Station    East  North     Up  Strike  Dip  Dips toward",
    "      1    12.3    0.0  100.0     005   07  095 E",
    "      2  -100.0    3.0   -8.3     270   90  000 N",
    "      3     0.0    0.0   20.0     000   00  level",
  ]

  expect write(stations, 100.0, :dip_direction).lines()[4..] == [
    "Station    East  North     Up  Bedding",
    "      1    12.3    0.0  100.0   07/095",
    "      2  -100.0    3.0   -8.3   90/000",
    "      3     0.0    0.0   20.0   00/000",
  ]
}

expect [0.001, 0.5, 99.0, 100.0, 1000.0, 1e6].map(meters => decimal_places(meters))
  == [6, 4, 2, 1, 0, 0]

expect [0, 22, 23, 67, 68, 180, 337, 338, 359].map(azimuth => "{compass_point(azimuth)}")
  == ["N", "N", "NE", "NE", "E", "S", "NW", "N", "N"]

test "every dip direction is a quarter turn from its strike, and has the nearest compass point" {
  strike = each(0..360)
  direction = if strike < 270 { strike + 90 } else { strike - 270 }
  points = "N NE E SE S SW W NW N".words().list()
  nearest = (F64(direction) / 45.0).round().to_int() else panic("an azimuth is finite")
  expect dips_toward(Plane { strike, dip: each(1, 90) })
    == "{direction.zero_pad(3)} {points[nearest]}"
}
