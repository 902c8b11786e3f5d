import vectors { vec3 }
import ./surface { Side }

const readings = [Plane { strike: 270, dip: 45 }, Plane { strike: 0, dip: 45 }]

fn stations_with(planes: [Plane]) -> List<Station> {
  planes.map(bedding => Station { position: vec3(0.0, 0.0, 0.0), bedding })
}

// Draws these stations, with the girdle of these planes.
fn drawing_of(fold: Fold, stations: [Station], planes: [Plane]) -> Text {
  fitted = girdle.fit(planes) else panic("these planes have a girdle")
  gap = fitted.gap_from(fold.axis)
  due = warnings.find(Fold { ..fold, lean: none }, stations, gap)  // Only the axis is judged.
  draw(AnswerKey { fold, seed: 7, stations, first_row: "Station 1", fitted, gap, warnings: due })
}

fn gentle_fold(axis: Line) -> Fold {
  Fold { axis, wavelength: 100.0, amplitude: 2.5, roughness: 0.0 }
}

fn drawing(axis: Line, planes: [Plane]) -> Text {
  drawing_of(gentle_fold(axis), stations_with(planes), planes)
}

// Returns what's in the group with this id.
fn group(svg: Str, id: Str) -> Str {
  (_, after) = svg.cut_text("<g id=\"{id}\">")
  (after else panic("the group is missing")).cut_text("</g>").0
}

// An angle of 45° from the vertical plots 300 × √2 × sin(22.5°) = 162.35 pixels from the center.
test "beds that dip north and east have poles below and left of the center" {
  expect group(drawing(Line { trend: 0, plunge: 0 }, readings), "poles").trim().lines() == [
    `<circle cx="0.00" cy="162.35" r="3.2" fill-opacity="0.7"/>`,
    `<circle cx="-162.35" cy="0.00" r="3.2" fill-opacity="0.7"/>`,
  ]
}

test "the girdle and both axes are drawn where they belong" {
  svg = drawing(Line { trend: 90, plunge: 45 }, readings)
  expect svg.contains(`<circle id="primitive" r="300.00"`)
  expect group(svg, "true-axis").starts_with(`<circle cx="162.35" cy="0.00"`)
  expect group(svg, "recovered-axis").starts_with(`<path transform="translate(138.52 -138.52)"`)
  expect group(svg, "girdle").starts_with(`<polyline points="212.13,212.13 `)
  expect group(svg, "girdle").contains(" -90.21,90.21 ")
}

test "only a level axis is marked at both ends" {
  level = drawing(Line { trend: 90, plunge: 0 }, readings)
  expect level.contains(`cx="300.00" cy="0.00"`) and level.contains(`cx="-300.00" cy="0.00"`)
  expect group(drawing(Line { trend: 90, plunge: 1 }, readings), "true-axis").count("<circle") == 1
}

test "only a level recovered axis is marked at both ends" {
  upright = Line { trend: 0, plunge: 90 }
  level = drawing(upright, [Plane { strike: 90, dip: 30 }, Plane { strike: 270, dip: 50 }])
  expect group(level, "recovered-axis").count("<path") == 2
  expect group(level, "recovered-axis").contains("translate(300.00 0.00)")
  expect group(level, "recovered-axis").contains("translate(-300.00 0.00)")
  gentle = drawing(upright, [Plane { strike: 0, dip: 1 }, Plane { strike: 90, dip: 90 }])
  expect gentle.contains("Recovered axis: trend 090°, plunge 01°")
  expect group(gentle, "recovered-axis").count("<path") == 1
}

// Returns the number in the first attribute that has this name.
fn attribute(element: Str, name: Str) -> F64? {
  (try element.cut_text(" {name}=\"").1).cut('"').0.to_float()
}

test "every possible pole is written within the circle, where the textbook formula puts it" {
  var planes = List<Plane>()
  for strike in 0..360 {
    for dip in 0..=90 { planes.push(Plane { strike, dip }) }
  }

  // All of the planes together favor no one girdle, so the drawing is given another.
  svg = drawing_of(gentle_fold(Line { trend: 0, plunge: 0 }), stations_with(planes), readings)
  markers = group(svg, "poles").trim().lines()
  expect markers.size == planes.size
  for index, plane in planes {
    x = attribute(markers[index], "cx") else panic("a pole has no x")
    y = attribute(markers[index], "cy") else panic("a pole has no y")
    expect (x * 100.0).round().powi(2) + (y * 100.0).round().powi(2) <= 30_000.0.powi(2)
    distance = 300.0 * 2.0.sqrt() * (F64(plane.dip) / 2.0).to_radians().sin()
    bearing = F64(plane.strike - 90).to_radians()
    expect x.is_near(distance * bearing.sin(), 0.011)
    expect y.is_near(-distance * bearing.cos(), 0.011)
  }
}

test "the net says what it is, and each compass letter is just outside it on its own side" {
  svg = drawing(Line { trend: 0, plunge: 0 }, readings)
  expect svg.contains(">Equal area, lower hemisphere<")
  for (letter, right, down) in [
    ("N", 0.0, -1.0),
    ("E", 1.0, 0.0),
    ("S", 0.0, 1.0),
    ("W", -1.0, 0.0),
  ] {
    expect svg.count(">{letter}</text>") == 1
    label = svg.cut_text(">{letter}</text>").0.cut_last('<').1 else panic("a letter has no tag")
    expect (attribute(label, "x") else 0.0).is_near(325.0 * right, 10.0)
    expect (attribute(label, "y") else 0.0).is_near(325.0 * down, 10.0)
  }
}

test "the legend gives the answer and the settings" {
  svg = drawing(Line { trend: 45, plunge: 5 }, readings)
  expect svg.contains(">Poles to bedding: 2<")
  expect svg.contains(">Best-fit girdle: strike 135°, dip 55°<")
  expect svg.contains(">True axis: trend 045°, plunge 05°<")
  expect svg.contains(">Recovered axis: trend 045°, plunge 35°<")
  expect svg.contains(">The two axes are 30.0° apart, so these readings don't give back the fold.<")
  expect svg.contains(">Wavelength 100 m, amplitude 2.5 m, roughness 0°, seed 7<")
}

fn leaning_drawing(lean: Lean, ways_up: [WayUp]) -> Text {
  fold = Fold { ..gentle_fold(Line { trend: 0, plunge: 0 }), lean }
  stations =
    ways_up.map(way_up => Station { position: vec3(0.0, 0.0, 0.0), bedding: readings[0], way_up })
  drawing_of(fold, stations, readings)
}

test "just the overturned beds have hollow poles, which the legend counts" (
  lean: Lean,
  ways_up: List<WayUp>,
) {
  svg = leaning_drawing(lean, ways_up)
  markers = group(svg, "poles").trim().lines()
  expect markers.all(marker => marker.starts_with(`<circle cx="0.00" cy="162.35"`))
  expect markers.map(marker => marker.contains(`fill="none"`))
    == ways_up.map(way_up => way_up == :overturned)
  expect svg.contains(">Poles to bedding: {ways_up.size}<")
  expect svg.contains(">Overturned: {ways_up.count(way_up => way_up == :overturned)}<")
}

test "the axial plane is dashed, and bows toward its side" {
  (side, middle) = each((Side.right, " 162.35,0.00 "), (:left, " -162.35,0.00 "))
  trace = group(leaning_drawing(Lean { dip: 45, side }, []), "axial-plane")
  expect trace.contains(middle) and trace.contains(" stroke-dasharray=")
}
