fn plot(trend: Int, plunge: Int) -> Point { project(Line { trend, plunge }.vector()) }

test "level lines plot on the primitive circle, and a vertical one at its center" {
  expect plot(0, 0) == Point { east: 0, north: radius }
  expect plot(90, 0) == Point { east: radius, north: 0 }
  expect plot(180, 0) == Point { east: 0, north: -radius }
  expect plot(123, 90) == Point { east: 0, north: 0 }
}

test "every possible pole plots within the circle, where the textbook formula puts it" {
  for strike in 0..360 {
    for dip in 0..=90 {
      point = project(Plane { strike, dip }.pole().vector())
      expect point.east * point.east + point.north * point.north <= radius * radius
      distance = F64(radius) * 2.0.sqrt() * (F64(dip) / 2.0).to_radians().sin()
      bearing = F64(strike - 90).to_radians()
      expect F64(point.east).is_near(distance * bearing.sin(), 1.001)
      expect F64(point.north).is_near(distance * bearing.cos(), 1.001)
    }
  }
}

// Undoes the projection.
fn direction_at(point: Point) -> Vector {
  (x, y) = (F64(point.east) / F64(radius), F64(point.north) / F64(radius))
  squared = x * x + y * y
  vec3(x * (2.0 - squared).sqrt(), y * (2.0 - squared).sqrt(), squared - 1.0)
}

test "every plane's great circle is at right angles to its pole" {
  for strike in 0..360 {
    for dip in 0..=90 {
      plane = Plane { strike, dip }
      pole = plane.pole().vector()
      expect great_circle(plane).all(point => direction_at(point).dot(pole).abs() < 2e-4)
    }
  }
}

test "a great circle crosses the whole net, and a level one goes all the way around" {
  dipping = great_circle(Plane { strike: 0, dip: 30 })
  expect [dipping[0], dipping[45], dipping[90]] == [plot(0, 0), plot(90, 30), plot(180, 0)]
  level = great_circle(Plane { strike: 0, dip: 0 })
  expect [level[0], level[135], level[180]] == [plot(0, 0), plot(270, 0), plot(0, 0)]
}

test "a small circle keeps its angle from north" {
  degrees = each(1..180)
  northward = F64(degrees).to_radians().cos()
  expect small_circle(degrees).all(point => direction_at(point).y.is_near(northward, 2e-4))
}
