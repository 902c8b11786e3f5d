import vectors { vec3 }
import extra/space
import ./orientation { Azimuth, Vector, WayUp }
import ./surface { Lean, Meters, Side, Surface }

fn smooth_fold(axis: Line, lean: Lean, amplitude: Meters = 20.0) -> Fold {
  Fold { axis, wavelength: 100.0, amplitude, roughness: 0.0, lean }
}

// A limb's inflection point is a quarter of a wavelength from the crest.
fn limb_tops(fold: Fold) -> (Vector, Vector) {
  layer = Surface.new(fold, 1)
  (layer.spot(-0.25, 0.0).normal, layer.spot(0.25, 0.0).normal)
}

test "every axial plane holds the axis and bisects the limbs, to half a degree" {
  trend = each(0, 125, 359)
  side = each(Side.all)
  for plunge in 0..=90 {
    for dip in plunge..=90 {
      fold = smooth_fold(Line { trend, plunge }, Lean { dip, side })
      plane = classify(fold).axial_plane
      expect plane.dip == dip
      expect plane.pole().degrees_from(fold.axis) >= 89.5

      // The plane between two limbs is at right angles to the difference of their unit normals.
      (left, right) = limb_tops(fold)
      across = right / right.length() - left / left.length()
      expect plane.pole().vector().dot(across).abs() / across.length() >= 0.5.to_radians().cos()
    }
  }
}

test "a level axial plane strikes north, and a vertical one along the trend" (
  axis: Line,
  side: Side,
) {
  expect classify(smooth_fold(Line { ..axis, plunge: 0 }, Lean { dip: 0, side })).axial_plane
    == Plane { strike: 0, dip: 0 }
  expect classify(smooth_fold(axis, Lean { dip: 90, side })).axial_plane
    == Plane { strike: axis.trend, dip: 90 }
}

test "an axial plane that's as steep as the axis dips along the trend" (
  trend: Azimuth,
  side: Side,
) {
  dip = each(1, 45, 89)
  expect classify(smooth_fold(Line { trend, plunge: dip }, Lean { dip, side })).axial_plane
    == Plane { strike: (trend + 270) % 360, dip }
}

test "the interlimb angle is that of the smooth limbs, however rough the fold is" (fold: Fold) {
  (left, right) = limb_tops(Fold { ..fold, roughness: 0.0 })
  angle = 180.0 - space.angle_between(left, right).to_degrees()
  expect F64(classify(fold).interlimb_angle).is_near(angle, 0.5 + 1e-9)
}

test "the interlimb angle runs from 0 to 180, and is named after it's rounded" {
  // The angles in the middle are 29.48° and 29.53°.
  (amplitude, angle, name) =
    each((1e6, 0, "isoclinal"), (60.5, 29, "tight"), (60.4, 30, "close"), (0.001, 180, "gentle"))
  found =
    classify(smooth_fold(Line { trend: 0, plunge: 0 }, Lean { dip: 90, side: :right }, amplitude))
  expect found.interlimb_angle == angle and "{found}" == "{name}, upright and horizontal"
}

test "each name runs from its first degree to the one before the next name's" {
  for (first, last, name) in [
    (0, 9, "isoclinal"),
    (10, 29, "tight"),
    (30, 69, "close"),
    (70, 119, "open"),
    (120, 180, "gentle"),
  ] {
    for angle in first..=last { expect tightness(angle) == name }
  }

  for (first, last, of_dip, of_plunge) in [
    (0, 9, "recumbent", "horizontal"),
    (10, 29, "gently inclined", "gently plunging"),
    (30, 59, "moderately inclined", "moderately plunging"),
    (60, 79, "steeply inclined", "steeply plunging"),
    (80, 90, "upright", "vertical"),
  ] {
    for angle in first..=last {
      expect dip_name(angle) == of_dip and plunge_name(angle) == of_plunge
    }
  }
}

// Returns the angle that these beds give, on an upright fold whose level axis runs north.
fn angle_from(beds: [(Azimuth, Inclination, WayUp)]) -> Int {
  stations = beds.map(((strike, dip, way_up)) => {
    Station { position: vec3(0.0, 0.0, 0.0), bedding: Plane { strike, dip }, way_up }
  })

  readings_interlimb_angle(
    stations,
    smooth_fold(Line { trend: 0, plunge: 0 }, Lean { dip: 90, side: :right }),
  )
}

test "the readings' angle goes by the tops that tilt furthest, even if both tilt to one side" {
  expect angle_from([(0, 10, :normal), (180, 30, :normal), (0, 50, :normal)]) == 100
  expect angle_from([(0, 40, :normal), (0, 70, :normal), (0, 50, :normal)]) == 150
  expect angle_from([(180, 80, :overturned), (0, 20, :normal)]) == 100
}

test "limbs that tilt past each other give a negative angle" {
  expect angle_from([(0, 60, :overturned), (180, 60, :overturned)]) == -60
}

test "a top that faces along the axis has no tilt" {
  expect angle_from([(0, 40, :normal), (0, 70, :normal), (each(90, 270), 90, :normal)]) == 150
}

test "a top that's opposite the crest's tilts right" {
  (strike, dip) = each((0, 0), (90, 30), (270, 30))
  expect angle_from([(0, 40, :normal), (strike, dip, :overturned)]) == 40
}
