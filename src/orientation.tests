fn measure(normal: Vector) -> Plane { Line.nearest(normal).perpendicular_plane() }

test "a bed that slopes down to the east strikes north, and so on around the compass" {
  expect measure(vec3(1.0, 0.0, 1.0)) == Plane { strike: 0, dip: 45 }
  expect measure(vec3(0.0, -1.0, 1.0)) == Plane { strike: 90, dip: 45 }
  expect measure(vec3(-1.0, 0.0, 1.0)) == Plane { strike: 180, dip: 45 }
  expect measure(vec3(0.0, 1.0, 1.0)) == Plane { strike: 270, dip: 45 }
}

test "an overturned bed reads the same as an upright one" {
  expect measure(vec3(-1.0, 0.0, -1.0)) == Plane { strike: 0, dip: 45 }
}

test "a strike just short of north rounds to 0, and never to 360" {
  expect measure(vec3(1.0, 0.005, 1.0)).strike == 0
  expect measure(vec3(1.0, 0.01, 1.0)).strike == 359
}

test "level and vertical beds" {
  expect measure(vec3(0.0, 0.0, 1.0)) == Plane { strike: 0, dip: 0 }
  expect measure(vec3(0.001, -0.002, 1.0)) == Plane { strike: 0, dip: 0 }
  expect measure(vec3(1.0, 0.0, 0.001)) == Plane { strike: 0, dip: 90 }
  expect measure(vec3(1.0, 0.0, 0.0)) == Plane { strike: 180, dip: 90 }
}

test "every plane falls to the right of its strike, at right angles to its pole" {
  for strike in 0..360 {
    for dip in 0..=90 {
      plane = Plane { strike, dip }
      along = vec3(F64(strike).to_radians().sin(), F64(strike).to_radians().cos(), 0.0)
      right = along.cross(vec3(0.0, 0.0, 1.0))
      down_dip = right * F64(dip).to_radians().cos() - vec3(0.0, 0.0, F64(dip).to_radians().sin())
      pole = plane.pole().vector()
      expect pole.length().is_near(1.0, 1e-12)
      expect pole.dot(along).is_near(0.0, 1e-12) and pole.dot(down_dip).is_near(0.0, 1e-12)
      if dip > 0 { expect measure(pole) == plane }
    }
  }
}

test "a dip changes at each half degree" {
  dip = each(0..90)
  for (offset, expected) in [(-1e-9, dip), (1e-9, dip + 1)] {
    tilt = (F64(dip) + 0.5 + offset).to_radians()
    expect measure(vec3(0.6 * tilt.sin(), -0.8 * tilt.sin(), tilt.cos()) * 7.0).dip == expected
  }
}

test "rounding moves a direction by 0.71 degrees at most" (x: i16, y: i16, z: i16) {
  direction = vec3(F64(x), F64(y), F64(z)).normalize() else return
  expect Line.nearest(direction).vector().dot(direction).abs() >= 0.71.to_radians().cos()
}

test "the angle between lines ignores which end is named" {
  level = Line { trend: 40, plunge: 0 }
  expect level.degrees_from(Line { trend: 220, plunge: 1 }).is_near(1.0, 1e-9)
  expect level.degrees_from(Line { trend: 40, plunge: 30 }).is_near(30.0, 1e-9)
  expect level.degrees_from(Line { trend: 130, plunge: 12 }).is_near(90.0, 1e-9)
}

test "a bed is overturned if its top faces downward, even if it's level" {
  expect bed_facing(vec3(1.0, 0.0, 1.0)) == (Plane { strike: 0, dip: 45 }, :normal)
  expect bed_facing(vec3(-1.0, 0.0, -1.0)) == (Plane { strike: 0, dip: 45 }, :overturned)
  expect bed_facing(vec3(0.001, -0.002, 1.0)) == (Plane { strike: 0, dip: 0 }, :normal)
  expect bed_facing(vec3(0.001, -0.002, -1.0)) == (Plane { strike: 0, dip: 0 }, :overturned)
}

test "a bed whose dip rounds to 90 is normal, and has its top on the right" {
  up = each(0.0087, 1e-300, 0.0, -0.0, -1e-300, -0.0087)
  expect bed_facing(vec3(1.0, 0.0, up)) == (Plane { strike: 0, dip: 90 }, :normal)
  expect bed_facing(vec3(-1.0, 0.0, up)) == (Plane { strike: 180, dip: 90 }, :normal)
  expect bed_facing(vec3(1.0, 0.0, -0.0088)) == (Plane { strike: 180, dip: 89 }, :overturned)
}

test "a level bed's direction is written as 0, whatever its strike and way up" {
  way_up: WayUp? = each(none, some(:normal), some(:overturned))
  expect Plane { strike: each(0, 40, 270), dip: 0 }.written_direction(way_up) == 0
}

test "a vertical bed's direction is under 180, and a dip of 89 keeps its own" {
  (strike, own, under_180) =
    each((171, 261, 81), (351, 81, 81), (90, 180, 0), (270, 0, 0), (89, 179, 179), (269, 359, 179))
  expect Plane { strike, dip: 90 }.written_direction(none) == under_180
  expect Plane { strike, dip: 89 }.written_direction(none) == own
}

test "a vertical bed that has a way up is written with the direction that its top faces" {
  bearing = each(0..360)
  (bedding, way_up) = bed_facing(Line { trend: bearing, plunge: 0 }.vector())
  expect (bedding.dip, bedding.written_direction(way_up), way_up) == (90, bearing, :normal)
}
