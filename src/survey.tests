import math { tau }

const upright = Fold {
  axis: Line { trend: 0, plunge: 0 },
  wavelength: 100.0,
  amplitude: 20.0,
  roughness: 0.0,
}

test "on a smooth fold along north, each reading is what the cosine gives there" (seed: u64) {
  for station in measure(upright, 20, seed) {
    phase = tau * station.position.x / 100.0
    fall_to_the_east = 20.0 * tau / 100.0 * phase.sin()
    expect station.position.z.is_near(20.0 * phase.cos(), 1e-9)
    expect F64(station.bedding.dip) == fall_to_the_east.abs().atan().to_degrees().round()
    expect station.bedding.strike
      == if fall_to_the_east > 0.0 or station.bedding.dip == 0 { 0 } else { 180 }
  }
}

test "stations are spread evenly over the outcrop" {
  var counts = Map<(Int, Int), Int>()
  for station in measure(upright, 16_000, 1) {
    cell = station.position.xy().map(meters => (meters / 50.0).floor())
    counts.increment((cell.x.to_int_clamped(), cell.y.to_int_clamped()))
  }

  expect counts.size == 16
  expect counts.all((_, count) => 900 <= count <= 1100)
}

test "a seed repeats its stations, and asking for more keeps the first ones" (
  fold: Fold,
  seed: u64,
) {
  expect measure(fold, 12, seed)[..5] == measure(fold, 5, seed)
  expect measure(fold, 5, seed +% 1) != measure(fold, 5, seed)
}

test "the most extreme settings can be measured" {
  fold = Fold {
    axis: Line { trend: 359, plunge: each(0, 90) },
    wavelength: each(0.001, 1e6),
    amplitude: each(0.001, 1e6),
    roughness: each(0.0, 90.0.nextafter(0.0)),
  }

  expect measure(fold, 200, u64.max_value()).all(station => station.position.is_finite())
}
