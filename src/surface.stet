// The folded and roughened layer.
//
// It's built as an upright cosine wave, with x across the fold and y along its axis, and then
// rotated into place. In that upright frame, lengths are in wavelengths.
import math { tau }
import vectors { vec3 }
import extra/perlin
import extra/space
import ./orientation { Inclination, Line, Vector }

pub type Meters = F64 where 0.001 <= it <= 1_000_000.0, "must be from 0.001 to 1000000 meters"

// The angle in degrees by which the bumps typically tilt the bedding. Its tangent is their
// root-mean-square slope.
pub type Roughness = F64 where 0.0 <= it < 90.0, "must be at least 0 and less than 90 degrees"

// A side of the axis, as seen by someone who looks along its trend.
pub type Side = right | left

// The dip of the axial plane, and the side that it dips toward.
pub data Lean { dip: Inclination, side: Side }

// The amplitude is half of the height from a trough to a crest. A fold with no lean is upright.
pub data Fold {
  axis: Line,
  wavelength: Meters,
  amplitude: Meters,
  roughness: Roughness,
  lean: Lean? = none,
}
  where is_low_enough(amplitude, wavelength),
    // The axial plane holds the axis, so it's at least as steep.
    if lean is some(chosen) { chosen.dip >= axis.plunge }

// A fold may be ten million wavelengths tall. Beyond that, floats blur its bumps.
pub fn is_low_enough(amplitude: F64, wavelength: F64) -> Bool {
  // This moves the decimal point, since 0.043 * 1e7 falls just short of 430000.
  "{wavelength}e7".to_float() is some(limit) and amplitude <= limit
}

// Returns the unit vector that's at right angles to the axial plane.
pub fn Fold.across(self) -> Vector { @rotation().rotate(vec3(1.0, 0.0, 0.0)) }

// Returns the unit vector that the smooth crest's top faces.
pub fn Fold.crest(self) -> Vector { @rotation().rotate(vec3(0.0, 0.0, 1.0)) }

// Returns the rotation that takes the upright frame into place.
fn Fold.rotation(self) -> space.Quat<F64> {
  // The axis starts out level and pointing north. It's tipped down, and then swung clockwise.
  tip = space.Quat.from_rotation_vector(vec3(-F64(@axis.plunge).to_radians(), 0.0, 0.0))
  swing = space.Quat.from_rotation_vector(vec3(0.0, 0.0, -F64(@axis.trend).to_radians()))
  upright = swing.times(tip)
  lean = @lean else return upright
  upright.times(space.Quat.from_rotation_vector(vec3(0.0, lean.turn(@axis.plunge), 0.0)))
}

// Returns the least turn about the axis that gives this dip, in radians. A positive one swings the
// crest to the right.
fn Lean.turn(self, plunge: Inclination) -> F64 {
  require @dip >= plunge

  // The turn's sine is cos(dip) / cos(plunge). This form is exact where the two are equal, and
  // gives 0 where both are 90.
  dip_cosine = space.direction_from_degrees(F64(@dip)).x
  plunge_cosine = space.direction_from_degrees(F64(plunge)).x
  angle = dip_cosine.atan2(((plunge_cosine - dip_cosine) * (plunge_cosine + dip_cosine)).sqrt())
  match @side {
    :right => -angle
    :left => angle
  }
}

// A point on the surface, in meters, and a vector at right angles to the bedding there. The vector
// points out of the bed's top, which is its outer face at the middle crest. In a loop, it's over
// 90° from where it would point with no roughness.
pub data Spot { position: Vector, normal: Vector, is_in_loop: Bool }

pub type Surface {
  wavelength: Meters,
  amplitude: F64,  // in wavelengths
  bumps: perlin.Noise,
  bump_height: F64,  // in wavelengths
  rotation: space.Quat<F64>,
}

const bump_spacing = 0.25
const bump_octaves = 3

// The measured root-mean-square slope of that noise, with a height and a spacing of 1.
const noise_slope = 2.455

// The noise's slope is taken over twice this distance, which is far shorter than its finest bumps.
const slope_step = 1e-5

pub fn Surface.new(fold: Fold, seed: u64) -> Surface {
  Surface {
    wavelength: fold.wavelength,
    amplitude: fold.amplitude / fold.wavelength,
    bumps: perlin.Noise { grid_spacing: bump_spacing, seed, octaves: bump_octaves },
    bump_height: fold.roughness.to_radians().tan() * bump_spacing / noise_slope,
    rotation: fold.rotation(),
  }
}

// Returns the spot that's so many wavelengths across the fold and along it from the middle of a
// crest.
pub fn Surface.spot(self, across: F64, along: F64) -> Spot {
  phase = tau * across
  smooth = vec3(across, along, @amplitude * phase.cos())
  slope = -@amplitude * tau * phase.sin()
  slope_change = -@amplitude * tau * tau * phase.cos()
  stretch = slope.hypot(1.0)
  curvature = slope_change / stretch.powi(3)
  tangent = vec3(1.0, 0.0, slope) / stretch
  axis = vec3(0.0, 1.0, 0.0)
  outward = tangent.cross(axis)

  // Bumps stand out at right angles to the layer, so that steep limbs are as rough as the hinges.
  bump = @bump(smooth)
  rough = smooth + outward * bump

  // These are the rough surface's tangents, across the fold and along it.
  rough_across = tangent * (1.0 - curvature * bump) + outward * @bump_slope(smooth, tangent)
  rough_along = axis + outward * @bump_slope(smooth, axis)
  normal = rough_across.cross(rough_along)
  Spot {
    position: @rotation.rotate(rough) * @wavelength,
    normal: @rotation.rotate(normal),
    is_in_loop: normal.dot(outward) < 0.0,
  }
}

fn Surface.bump(self, point: Vector) -> F64 {
  @bump_height * @bumps.sample_3d(point.x, point.y, point.z)
}

// `direction` has a length of 1.
fn Surface.bump_slope(self, point: Vector, direction: Vector) -> F64 {
  step = direction * slope_step
  (@bump(point + step) - @bump(point - step)) / (2.0 * slope_step)
}
