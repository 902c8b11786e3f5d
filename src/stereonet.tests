const readings = [Plane { strike: 270, dip: 45 }, Plane { strike: 0, dip: 45 }]

fn drawing(axis: Line, planes: [Plane]) -> Text {
  fold = Fold { axis, wavelength: 100.0, amplitude: 2.5, roughness: 0.0 }
  draw(fold, 7, planes, girdle.fit(planes) else panic("these planes have a girdle"))
}

// Returns what's in the group with this id.
fn group(svg: Str, id: Str) -> Str {
  (_, after) = svg.cut_text("<g id=\"{id}\">")
  (after else panic("the group is missing")).cut_text("</g>").0
}

// An angle of 45° from the vertical plots 300 × √2 × sin(22.5°) = 162.35 pixels from the center.
test "beds that dip north and east have poles below and left of the center" {
  expect group(drawing(Line { trend: 0, plunge: 0 }, readings), "poles").trim().lines() == [
    `<circle cx="0.00" cy="162.35" r="3.2" fill-opacity="0.7"/>`,
    `<circle cx="-162.35" cy="0.00" r="3.2" fill-opacity="0.7"/>`,
  ]
}

test "the girdle and both axes are drawn where they belong" {
  svg = drawing(Line { trend: 90, plunge: 45 }, readings)
  expect svg.contains(`<circle id="primitive" r="300.00"`)
  expect group(svg, "true-axis").starts_with(`<circle cx="162.35" cy="0.00"`)
  expect group(svg, "recovered-axis").starts_with(`<path transform="translate(138.52 -138.52)"`)
  expect group(svg, "girdle").starts_with(`<polyline points="212.13,212.13 `)
  expect group(svg, "girdle").contains(" -90.21,90.21 ")
}

test "only a level axis is marked at both ends" {
  level = drawing(Line { trend: 90, plunge: 0 }, readings)
  expect level.contains(`cx="300.00" cy="0.00"`) and level.contains(`cx="-300.00" cy="0.00"`)
  expect group(drawing(Line { trend: 90, plunge: 1 }, readings), "true-axis").count("<circle") == 1
}

test "the legend gives the answer and the settings" {
  svg = drawing(Line { trend: 45, plunge: 5 }, readings)
  expect svg.contains(">Poles to bedding: 2<")
  expect svg.contains(">Best-fit girdle: strike 135°, dip 55°<")
  expect svg.contains(">True axis: trend 045°, plunge 05°<")
  expect svg.contains(">Recovered axis: trend 045°, plunge 35°<")
  expect svg.contains(">The two axes are 30.0° apart.<")
  expect svg.contains(">Wavelength 100 m, amplitude 2.5 m, roughness 0°, seed 7<")
}
