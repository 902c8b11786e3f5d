// The answers that a student finds after the axis: the axial plane, the interlimb angle and the
// fold's three names.
import math { tau }
import ./orientation { Inclination, Line, Plane, whole_degrees }
import ./surface { Fold }

// The interlimb angle is in whole degrees. The names go by whole degrees too, so they agree with
// the numbers that are shown beside them.
pub data Classification { axial_plane: Plane, interlimb_angle: Int, plunge: Inclination }

pub Classification is Shown {
  fn text(self) -> Text {
    "{tightness(@interlimb_angle)}, {dip_name(@axial_plane.dip)} and {plunge_name(@plunge)}"
  }
}

pub fn classify(fold: Fold) -> Classification uses nothing {
  Classification {
    axial_plane: axial_plane(fold),
    interlimb_angle: interlimb_angle(fold),
    plunge: fold.axis.plunge,
  }
}

fn axial_plane(fold: Fold) -> Plane {
  // The two strikes of a vertical plane are told apart by the trend.
  if (fold.lean?.dip else 90) == 90 { return Plane { strike: fold.axis.trend, dip: 90 } }
  Line.nearest(fold.across()).perpendicular_plane()
}

// The smooth limbs are steepest at their inflection points, where they rise by tau amplitudes in a
// wavelength.
fn interlimb_angle(fold: Fold) -> Int {
  whole_degrees(2.0 * fold.wavelength.atan2(tau * fold.amplitude))
}

table tightness(interlimb_angle: Int) -> Str {
  0..10   => "isoclinal"
  10..30  => "tight"
  30..70  => "close"
  70..120 => "open"
  else    => "gentle"
}

table dip_name(axial_dip: Inclination) -> Str {
  0..10  => "recumbent"
  10..30 => "gently inclined"
  30..60 => "moderately inclined"
  60..80 => "steeply inclined"
  else   => "upright"
}

table plunge_name(plunge: Inclination) -> Str {
  0..10  => "horizontal"
  10..30 => "gently plunging"
  30..60 => "moderately plunging"
  60..80 => "steeply plunging"
  else   => "vertical"
}
