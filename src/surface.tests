import random

const northward = Line { trend: 0, plunge: 0 }

fn fold_about(axis: Line, amplitude: Meters = 20.0, roughness: Roughness = 0.0) -> Fold {
  Fold { axis, wavelength: 100.0, amplitude, roughness }
}

fn is_at(spot: Spot, east: F64, north: F64, up: F64) -> Bool {
  (spot.position - vec3(east, north, up)).length() < 1e-9
}

test "a smooth fold has the wavelength and the amplitude that were asked for" {
  surface = Surface.new(fold_about(northward), 1)
  expect is_at(surface.spot(0.0, 0.0), 0.0, 0.0, 20.0)
  expect is_at(surface.spot(0.5, 0.0), 50.0, 0.0, -20.0)
  expect is_at(surface.spot(1.0, 0.3), 100.0, 30.0, 20.0)
}

// Returns the directions across the fold and toward its crest. The first is at right angles to the
// axial plane, so its height is the cosine of that plane's dip.
fn cross_section(fold: Fold) -> (Vector, Vector) {
  level = Line { trend: (fold.axis.trend + 90) % 360, plunge: 0 }.vector()
  upward = level.cross(fold.axis.vector())
  some(lean) = fold.lean else return (level, upward)
  if lean.dip == 90 { return (level, upward) }
  share = F64(lean.dip).to_radians().cos() / F64(fold.axis.plunge).to_radians().cos()
  right = level * (1.0 - share * share).sqrt()
    + upward * if lean.side == :right { share } else { -share }
  (right, right.cross(fold.axis.vector()))
}

test "a smooth fold of any size is a cosine wave about its axis" (fold: Fold, place: (i8, i8)) {
  (axis, wavelength, amplitude) = (fold.axis, fold.wavelength, fold.amplitude)
  (across, along) = (F64(place.0) / 128.0, F64(place.1) / 128.0)
  spot = Surface.new(Fold { ..fold, roughness: 0.0 }, 1).spot(across, along)
  (right, up) = cross_section(fold)
  position =
    (right * across + axis.vector() * along) * wavelength + up * (amplitude * (tau * across).cos())
  normal = up * wavelength + right * (tau * amplitude * (tau * across).sin())
  expect (spot.position - position).length() <= 1e-12 * (wavelength + amplitude)
  expect space.angle_between(spot.normal, normal) < 1e-9
}

test "the crest swings away from the side that the axial plane dips toward" {
  (side, east) = each((Side.right, -1.0), (:left, 1.0))
  for (dip, sideways, up) in [(90, 0.0, 20.0), (30, 300.0.sqrt(), 10.0), (0, 20.0, 0.0)] {
    surface = Surface.new(Fold { ..fold_about(northward), lean: Lean { dip, side } }, 1)
    expect is_at(surface.spot(0.0, 0.0), east * sideways, 0.0, up)
  }
}

test "a dip that equals the plunge is a quarter turn, unless both are 90" {
  plunge = each(0..=90)
  fold = Fold { ..fold_about(Line { trend: 0, plunge }), lean: Lean { dip: plunge, side: :left } }
  crest = Surface.new(fold, 1).spot(0.0, 0.0)
  expect if plunge < 90 { is_at(crest, 20.0, 0.0, 0.0) } else { is_at(crest, 0.0, 20.0, 0.0) }
}

test "an axial dip of 90 doesn't turn the fold, whatever the side" (
  axis: Line,
  side: Side,
  seed: u64,
) {
  fold = fold_about(axis, roughness: 5.0)
  expect Surface.new(Fold { ..fold, lean: Lean { dip: 90, side } }, seed).spot(0.3, -0.7)
    == Surface.new(fold, seed).spot(0.3, -0.7)
}

test "a rough fold turns as one piece, about the axis through its middle" (
  axis: Line,
  lean: Lean,
  seed: u64,
) {
  upright = fold_about(axis, amplitude: 40.0, roughness: 30.0)
  turned = Fold { ..upright, lean: Lean { ..lean, dip: max(lean.dip, axis.plunge) } }
  var rng = random.new(seed)
  (across, along) = (rng.float(), rng.float())
  (before, after) =
    (Surface.new(upright, seed).spot(across, along), Surface.new(turned, seed).spot(across, along))
  (old_right, old_up) = cross_section(upright)
  (right, up) = cross_section(turned)
  for (was, now) in [(old_right, right), (old_up, up), (axis.vector(), axis.vector())] {
    expect after.position.dot(now).is_near(before.position.dot(was), 1e-9)
    expect after.normal.dot(now).is_near(before.normal.dot(was), 1e-9)
  }
}

test "a crest runs along the axis, and every smooth pole is at right angles to it" (
  axis: Line,
  across: i8,
) {
  surface = Surface.new(fold_about(axis), 1)
  crest = surface.spot(0.0, 1.0).position - surface.spot(0.0, 0.0).position
  expect (crest - axis.vector() * 100.0).length() < 1e-9
  expect surface.spot(F64(across) / 128.0, 0.4).normal.dot(axis.vector()).is_near(0.0, 1e-12)
}

test "the normal is that of a tiny patch of the rough surface" (axis: Line, seed: u64) {
  fold = fold_about(axis, amplitude: each(1.0, 20.0, 150.0), roughness: each(0.0, 5.0, 30.0))
  surface = Surface.new(fold, seed)
  var rng = random.new(seed)
  (x, y, step) = (rng.float(), rng.float(), 1e-7)
  across = surface.spot(x + step, y).position - surface.spot(x - step, y).position
  along = surface.spot(x, y + step).position - surface.spot(x, y - step).position
  expect space.angle_between(across.cross(along), surface.spot(x, y).normal).to_degrees() < 0.01
}

// A tall fold samples the noise far from its origin, where floats are coarser. The slope is
// compared with a fourth-order difference, over steps that are long enough not to mind.
test "the bumps' slopes hold up on a fold of up to ten million wavelengths" (seed: u64) {
  height = each(1.0, 1e3, 1e7)
  surface = Surface.new(fold_about(northward, roughness: each(5.0, 30.0, 80.0)), seed)
  var rng = random.new(seed)
  point = vec3(rng.float(), rng.float(), height * rng.float())
  direction = each(vec3(0.0, 1.0, 0.0), vec3(0.0, 0.0, 1.0))
  step = 1.0 / 4096.0
  rises = [step, 2.0 * step].map(distance => {
    surface.bump(point + direction * distance) - surface.bump(point - direction * distance)
  })

  slope = (8.0 * rises[0] - rises[1]) / (12.0 * step)
  expect (surface.bump_slope(point, direction).atan() - slope.atan()).to_degrees().abs() < 0.1
}

// Returns the angle whose tangent is the root mean square of the tangents of the bumps' tilts.
fn typical_tilt(amplitude: Meters, roughness: Roughness) -> F64 {
  var rng = random.new(1), total = 0.0
  for seed in 0..20_000 {
    (x, y) = (rng.float(), rng.float())
    smooth = Surface.new(fold_about(northward, amplitude), u64(seed)).spot(x, y)
    rough = Surface.new(fold_about(northward, amplitude, roughness), u64(seed)).spot(x, y)
    total += space.angle_between(smooth.normal, rough.normal).tan().powi(2)
  }

  (total / 20_000.0).sqrt().atan().to_degrees()
}

test "roughness is the typical tilt of the bedding, on gentle folds and tight ones" {
  expect typical_tilt(0.001, 5.0).is_near(5.0, 0.1)
  expect typical_tilt(0.001, 30.0).is_near(30.0, 0.6)
  expect typical_tilt(20.0, 5.0).is_near(5.0, 0.1)
  expect typical_tilt(200.0, 5.0).is_near(5.0, 0.1)
}

test "the seed chooses the bumps" {
  fold = fold_about(northward, roughness: 5.0)
  expect Surface.new(fold, 1).spot(0.1, 0.2) == Surface.new(fold, 1).spot(0.1, 0.2)
  expect Surface.new(fold, 1).spot(0.1, 0.2) != Surface.new(fold, 2).spot(0.1, 0.2)
}

test is_low_enough {
  1e6, 0.1                        => true
  430_000.0, 0.043                => true
  430_000.0.nextafter(1e6), 0.043 => false
  10_000.0, 0.001                 => true
  10_000.0.nextafter(1e6), 0.001  => false
  1e6, 1e6                        => true
}
