import ./surface { Fold }
import ./survey

fn planes(pairs: [(Int, Int)]) -> List<Plane> {
  pairs.map(((strike, dip)) => Plane { strike, dip })
}

fn readings_of(fold: Fold, count: Int, seed: u64) -> List<Plane> {
  survey.measure(fold, count, seed).map(station => station.bedding)
}

fn recovered_axis(fold: Fold, count: Int, seed: u64) -> Line {
  fit(readings_of(fold, count, seed))?.axis else panic("a fold has a girdle")
}

test "two limbs give the line where they meet" {
  expect fit(planes([(0, 30), (180, 50)]))?.axis.plunge == 0

  // Beds that dip 45° north and 45° east meet in a line that plunges atan(1/√2) northeast.
  expect fit(planes([(270, 45), (0, 45)]))
    == Girdle { plane: Plane { strike: 135, dip: 55 }, axis: Line { trend: 45, plunge: 35 } }
}

test "vertical beds give a vertical axis and a level girdle" {
  expect fit(planes([(10, 90), (70, 90), (300, 90)]))
    == Girdle { plane: Plane { strike: 0, dip: 0 }, axis: Line { trend: 0, plunge: 90 } }
}

test "a level axis at right angles to the true trend has its trend under 180" {
  (strike, true_trend) = each((0, 90), (0, 270), (130, 40), (130, 220), (179, 269))
  level = fit(planes([(strike, 30), (strike + 180, 50)])) else panic("two limbs have a girdle")
  expect level.toward(true_trend) == Girdle {
    plane: Plane { strike: strike + 90, dip: 90 },
    axis: Line { trend: strike, plunge: 0 },
  }
}

test "poles that favor no one girdle have none" {
  expect fit([]) is none
  expect fit(planes([(37, 90), (217, 90)])) is none
  expect fit(planes([(0, 0), (0, 90), (90, 90)])) is none
  expect fit(planes([(0, 20), (90, 20), (180, 20), (270, 20)])) is none
}

test "one reading has no girdle, however often it's repeated" (reading: Plane) {
  expect fit(List.filled(each(1, 2, 1000), reading)) is none
}

test "a single different reading among many is enough for a girdle" {
  var readings = List.filled(300_000, Plane { strike: 33, dip: 47 })
  expect fit(readings) is none
  readings.push(Plane { strike: 33, dip: 48 })
  expect fit(readings)?.axis.plunge == 0
}

test "the two closest readings that there can be are enough, among many" {
  var readings = List.filled(300_000, Plane { strike: 33, dip: 1 })
  readings.push(Plane { strike: 34, dip: 1 })
  expect fit(readings)?.axis.plunge == 1
}

test "a repeated reading counts every time" {
  // These poles are at right angles to each other, so the girdle leaves out the rarest.
  beds = planes([(0, 0), (0, 90), (90, 90)])
  rarest = each(0..3)
  var readings = List<Plane>()
  for index, bed in beds {
    readings.grow_by(if index == rarest { 1000 } else { 1001 }, bed)
  }

  expect fit(readings) is some(found) and found.axis.degrees_from(beds[rarest].pole()) < 1e-6
}

test "the axes that are found are eigenvectors, to a float's precision" (readings: List<Plane>) {
  tensor = orientation_tensor(readings)
  for axis in eigenvectors(tensor) {
    expect axis.length().is_near(1.0, 1e-13)
    expect tensor.apply(axis).cross(axis).length() <= 1e-13 * F64(readings.size)
  }
}

// Works from the definition, without the tensor.
fn root_mean_square_sine(readings: [Plane], axis: Line) -> F64 {
  total = readings.sum(reading => reading.pole().vector().dot(axis.vector()).powi(2))
  (total / F64(readings.size)).sqrt()
}

test "a search of the hemisphere finds no better girdle" (readings: [Plane; 5]) {
  found = fit(readings) else return

  // Rounding the axis changes each sine by no more than the angle that it moves.
  limit = root_mean_square_sine(readings, found.axis) - 0.71.to_radians()
  for trend in 0..360 by 5 {
    for plunge in 0..=90 by 5 {
      expect root_mean_square_sine(readings, Line { trend, plunge }) >= limit
    }
  }
}

test "a smooth fold of the default shape gives back its axis from 200 stations" (
  axis: Line,
  seed: u64,
) {
  fold = Fold { axis, wavelength: 100.0, amplitude: 20.0, roughness: 0.0 }
  recovered = recovered_axis(fold, 200, seed)
  expect recovered.plunge == axis.plunge
  expect recovered.degrees_from(axis) < if axis.plunge <= 60 { 1e-6 } else { 0.5 }
}

// Near the vertical, a degree of trend is a smaller arc than whole-degree readings can resolve.
test "a steep axis may come back with a slightly different trend" {
  axis = Line { trend: 0, plunge: 84 }
  fold = Fold { axis, wavelength: 100.0, amplitude: 20.0, roughness: 0.0 }
  expect recovered_axis(fold, 200, 2284106209126425301).degrees_from(axis).is_near(0.1045, 1e-4)
}

// Returns how far the poles spread along the girdle about this axis, as the root-mean-square sine
// of their angles from the middle of their cluster.
fn spread(readings: [Plane], axis: Line) -> F64 {
  right = Line { trend: (axis.trend + 90) % 360, plunge: 0 }.vector()
  up = right.cross(axis.vector())
  poles = readings.map(reading => reading.pole().vector())
  lean = poles.sum(pole => 2.0 * pole.dot(right) * pole.dot(up))
  rise = poles.sum(pole => pole.dot(up).powi(2) - pole.dot(right).powi(2))
  middle = lean.atan2(rise) / 2.0
  sideways = right * middle.cos() - up * middle.sin()
  (poles.sum(pole => pole.dot(sideways).powi(2)) / F64(poles.size)).sqrt()
}

// Take a line at an angle from the best axis. The poles' root-mean-square sine from its girdle is
// at least their spread times the sine of that angle, which limits the angle to the true axis.
test "any smooth fold gives back its axis, as nearly as its poles' spread allows" (
  axis: Line,
  seed: u64,
) {
  amplitude = each(0.006, 0.06, 1.2, 18.0, 600.0)
  fold = Fold { axis, wavelength: 6.0, amplitude, roughness: 0.0 }
  readings = readings_of(fold, each(2, 5, 30, 200), seed)
  expect readings.all(reading => reading.pole().degrees_from(axis) >= 90.0 - 0.71)

  // The addition allows for the fit's own rounding, and its tolerance for ties.
  sine = (root_mean_square_sine(readings, axis) + 1e-6) / spread(readings, axis)
  if sine >= 1.0 { return }  // The poles spread no further than rounding scatters them.
  found = fit(readings) else panic("poles that spread this far have a girdle")
  expect found.axis.degrees_from(axis) <= sine.asin().to_degrees() + 0.71
}

test "a gentle smooth fold may come back a few degrees off" {
  axis = Line { trend: 40, plunge: 12 }
  fold = Fold { axis, wavelength: 100.0, amplitude: 1.0, roughness: 0.0 }
  expect recovered_axis(fold, 30, 10) == Line { trend: 36, plunge: 12 }
}

// So no fit to the readings could give back every smooth fold's axis.
test "tight smooth folds whose axes are 33° apart can give the same readings" {
  level = Fold {
    axis: Line { trend: 40, plunge: 0 },
    wavelength: 100.0,
    amplitude: 10_000.0,
    roughness: 0.0,
  }

  plunging = Fold { ..level, axis: Line { trend: 40, plunge: 33 } }
  expect readings_of(level, 30, 3) == readings_of(plunging, 30, 3)
}

test "a rough fold gives back nearly its axis" (axis: Line, seed: u64) {
  fold = Fold { axis, wavelength: 100.0, amplitude: 20.0, roughness: 5.0 }
  expect recovered_axis(fold, 200, seed).degrees_from(axis) < 3.0
}
