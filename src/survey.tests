import math { tau }
import vectors { vec3 }
import ./surface { Lean, Roughness }

const upright = Fold {
  axis: Line { trend: 0, plunge: 0 },
  wavelength: 100.0,
  amplitude: 20.0,
  roughness: 0.0,
}

test "on a smooth fold along north, each reading is what the cosine gives there" (seed: u64) {
  for station in measure(upright, 20, seed) {
    phase = tau * station.position.x / 100.0
    fall_to_the_east = 20.0 * tau / 100.0 * phase.sin()
    expect station.position.z.is_near(20.0 * phase.cos(), 1e-9)
    expect F64(station.bedding.dip) == fall_to_the_east.abs().atan().to_degrees().round()
    expect station.bedding.strike
      == if fall_to_the_east > 0.0 or station.bedding.dip == 0 { 0 } else { 180 }
  }
}

test "stations are spread evenly over the outcrop" {
  var counts = Map<(Int, Int), Int>()
  for station in measure(upright, 16_000, 1) {
    cell = station.position.xy().map(meters => (meters / 50.0).floor())
    counts.increment((cell.x.to_int_clamped(), cell.y.to_int_clamped()))
  }

  expect counts.size == 16
  expect counts.all((_, count) => 900 <= count <= 1100)
  expect counts.all(((east, north), _) => -2 <= east < 2 and -2 <= north < 2)
}

test "each station reads the surface that has this seed's bumps" (axis: Line, seed: u64) {
  wavelength = each(0.03, 100.0, 7500.0)
  fold = Fold { axis, wavelength, amplitude: wavelength / 4.0, roughness: each(5.0, 40.0) }
  layer = Surface.new(fold, seed)

  // A seed picks the same places on every fold, and on the upright one they can be read off.
  places = measure(upright, 10, seed).map(station => station.position.xy() / upright.wavelength)
  for index, station in measure(fold, 10, seed) {
    spot = layer.spot(places[index].x, places[index].y)
    expect (station.position - spot.position).length() < 1e-9 * wavelength
    cosine = station.bedding.pole().vector().dot(spot.normal).abs() / spot.normal.length()
    expect cosine >= 0.71.to_radians().cos()
  }
}

// Works out which way the bed's top faces, as a student would.
fn Station.top(self) -> Vector {
  (toward, dip) = (F64(@bedding.strike + 90).to_radians(), F64(@bedding.dip).to_radians())
  upper = vec3(dip.sin() * toward.sin(), dip.sin() * toward.cos(), dip.cos())
  match @way_up else panic("the way up wasn't recorded") {
    :normal => upper
    :overturned => upper * -1.0
  }
}

// The top is found from three points of the rough surface, and not from its normal.
test "on a leaning fold, each station tells which way the rough bed's top faces" (
  axis: Line,
  lean: Lean,
  seed: u64,
) {
  fold = Fold {
    axis,
    wavelength: 100.0,
    amplitude: each(1.0, 40.0, 150.0),
    roughness: each(0.0, 5.0, 30.0),
    lean: Lean { ..lean, dip: max(lean.dip, axis.plunge) },
  }

  layer = Surface.new(fold, seed)
  places = measure(upright, 20, seed).map(station => station.position.xy() / upright.wavelength)
  for index, station in measure(fold, 20, seed) {
    (x, y, step) = (places[index].x, places[index].y, 1e-8)
    across = layer.spot(x + step, y).position - layer.spot(x - step, y).position
    along = layer.spot(x, y + step).position - layer.spot(x, y - step).position
    top = across.cross(along)
    expect (station.position - layer.spot(x, y).position).length() < 1e-7
    expect station.top().dot(top) / top.length() >= 0.71.to_radians().cos()
  }
}

test "a fold that's scaled gives the same readings, at scaled positions" (
  axis: Line,
  roughness: Roughness,
  seed: u64,
) {
  scale = each(1e-4, 0.37, 3.0, 1e4)
  fold = Fold { axis, wavelength: 100.0, amplitude: 20.0, roughness }
  scaled = measure(Fold { ..fold, wavelength: 100.0 * scale, amplitude: 20.0 * scale }, 10, seed)
  for index, station in measure(fold, 10, seed) {
    expect scaled[index].bedding == station.bedding
    expect (scaled[index].position / scale - station.position).length()
      <= 1e-9 * station.position.length()
  }
}

test "a seed repeats its stations, and asking for more keeps the first ones" (
  fold: Fold,
  seed: u64,
) {
  expect measure(fold, 12, seed)[..5] == measure(fold, 5, seed)
  expect measure(fold, 5, seed +% 1) != measure(fold, 5, seed)
}

test "the most extreme settings can be measured" {
  (wavelength, amplitude) = each((0.001, 0.001), (0.001, 1e4), (0.1, 1e6), (1e6, 0.001), (1e6, 1e6))
  plunge = each(0, 90)
  fold = Fold {
    axis: Line { trend: 359, plunge },
    wavelength,
    amplitude,
    roughness: each(0.0, 90.0.nextafter(0.0)),
    lean: each(none, some(Lean { dip: max(plunge, 1), side: :left })),
  }

  expect measure(fold, 200, u64.max_value()).all(station => station.position.is_finite())
}
