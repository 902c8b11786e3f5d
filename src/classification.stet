// The answers that a student finds after the axis: the axial plane, the interlimb angle and the
// fold's three names.
import math { pi, tau }
import ./orientation { Degrees, Inclination, Line, Plane, whole_degrees }
import ./surface { Fold }
import ./survey { Station }

// The interlimb angle is in whole degrees. The names go by whole degrees too, so they agree with
// the numbers that are shown beside them.
pub data Classification { axial_plane: Plane, interlimb_angle: Degrees, plunge: Inclination }

pub Classification is Shown {
  fn text(self) -> Text {
    "{tightness(@interlimb_angle)}, {dip_name(@axial_plane.dip)} and {plunge_name(@plunge)}"
  }
}

pub fn classify(fold: Fold) -> Classification uses nothing {
  Classification {
    axial_plane: axial_plane(fold),
    interlimb_angle: smooth_interlimb_angle(fold),
    plunge: fold.axis.plunge,
  }
}

fn axial_plane(fold: Fold) -> Plane {
  // The two strikes of a vertical plane are told apart by the trend.
  if (fold.lean?.dip else 90) == 90 { return Plane { strike: fold.axis.trend, dip: 90 } }
  Line.nearest(fold.across()).perpendicular_plane()
}

// The smooth limbs are steepest at their inflection points, where they rise by tau amplitudes in a
// wavelength.
fn smooth_interlimb_angle(fold: Fold) -> Degrees {
  whole_degrees(2.0 * fold.wavelength.atan2(tau * fold.amplitude))
}

// Anything smaller than this in a unit vector is only the error of floats.
const float_error = 1e-9

// Returns the interlimb angle that a student gets from the readings, in whole degrees. Seen along
// the true axis, it's 180° less the turn between the tops that tilt furthest each way from the
// smooth crest's. The turn is the one through the other tops, so it can be over 180°.
pub fn readings_interlimb_angle(stations: [Station], fold: Fold) -> Degrees uses nothing {
  (rightward, upward) = (fold.across(), fold.crest())
  tilts = stations.filter_map(station => {
    top = station.bedding.top(try station.way_up)
    (right, up) = (top.dot(rightward), top.dot(upward))
    if right.abs() > float_error { return right.atan2(up) }

    // A top that faces along the axis has no tilt, and one that's opposite the crest's tilts right.
    if up.abs() > float_error { 0.0.atan2(up) } else { none }
  })

  (some(leftmost), some(rightmost)) = (tilts.min(), tilts.max())
    else panic("readings that have a girdle don't all face along the axis")
  whole_degrees(pi - (rightmost - leftmost))
}

table tightness(interlimb_angle: Int) -> Str {
  0..10   => "isoclinal"
  10..30  => "tight"
  30..70  => "close"
  70..120 => "open"
  else    => "gentle"
}

table dip_name(axial_dip: Inclination) -> Str {
  0..10  => "recumbent"
  10..30 => "gently inclined"
  30..60 => "moderately inclined"
  60..80 => "steeply inclined"
  else   => "upright"
}

table plunge_name(plunge: Inclination) -> Str {
  0..10  => "horizontal"
  10..30 => "gently plunging"
  30..60 => "moderately plunging"
  60..80 => "steeply plunging"
  else   => "vertical"
}
