// Fits a great circle to the poles of the readings, and recovers the fold axis from it.
import vectors { vec3 }
import extra/space
import ./orientation { Azimuth, Line, Plane, Vector, is_perpendicular, opposite }

pub type Girdle { pub readonly plane: Plane, pub readonly axis: Line }
  // The recovered axis is perpendicular to the girdle.
  claim is_perpendicular(@axis, @plane)

// A level axis has two trends. This gives it the one that's nearer the true trend, or on a tie the
// one under 180.
pub fn Girdle.toward(self, true_trend: Azimuth) -> Girdle {
  // It's still the same line, and only a level one can change.
  claim result.axis.plunge == @axis.plunge
  claim (result.axis.trend - @axis.trend).abs() is 0 | 180
  claim if @axis.plunge > 0 { result == self }

  claim if @axis.plunge == 0 { not 90 < (result.axis.trend - true_trend).abs() < 270 }
  claim if @axis.plunge == 0 and (result.axis.trend - true_trend).abs() is 90 | 270 {
    result.axis.trend < 180
  }

  if @axis.plunge > 0 { return self }
  lower = @axis.trend % 180
  is_far = 90 < (lower - true_trend).floor_mod(360) < 270
  axis = Line { trend: if is_far { opposite(lower) } else { lower }, plunge: 0 }
  Girdle { plane: axis.perpendicular_plane(), axis }
}

// The angle between the recovered axis and the true one.
pub data Gap { degrees: F64 }

pub Gap is Shown {
  fn text(self) -> Text { "{@degrees.to_fixed(1)}°" }
}

pub fn Girdle.gap_from(self, true_axis: Line) -> Gap {
  Gap { degrees: @axis.degrees_from(true_axis) }
}

// Each sweep about doubles the number of correct digits, so this is more than a float needs.
const sweeps = 12

// Two misfits that differ by less than this for each reading are equal, apart from rounding.
const tie_tolerance = 1e-13

// The best girdle has the least sum of squared sines of the angles from it to the poles. Its axis
// is the eigenvector of the poles' orientation tensor that has the smallest eigenvalue.
//
// Returns none if no one girdle is best, as when all of the poles are the same.
pub fn fit(readings: [Plane]) -> Girdle? uses nothing {
  tensor = orientation_tensor(readings)
  axes = eigenvectors(tensor).sorted_by(axis => misfit(tensor, axis))
  if misfit(tensor, axes[1]) - misfit(tensor, axes[0]) <= tie_tolerance * F64(readings.size) {
    return none
  }

  axis = Line.nearest(axes[0])
  Girdle { plane: axis.perpendicular_plane(), axis }
}

// Returns the sum of the squared sines for the girdle about this unit vector.
fn misfit(tensor: space.Mat3<F64>, axis: Vector) -> F64 { axis.dot(tensor.apply(axis)) }

fn orientation_tensor(readings: [Plane]) -> space.Mat3<F64> {
  // Equal readings are counted first. Adding them one at a time would pile up rounding errors, and
  // enough of those would pass for a girdle.
  var counts = Map<Plane, Int>()
  for reading in readings { counts.increment(reading) }

  var tensor = space.Mat3.from_scale(vec3(0.0, 0.0, 0.0))
  for reading, count in counts {
    pole = reading.pole().vector()
    tensor += space.Mat3 { x: pole * pole.x, y: pole * pole.y, z: pole * pole.z } * F64(count)
  }

  tensor
}

// This is Jacobi's method. It turns each pair of axes in their own plane until the tensor, which
// has to be symmetric, no longer couples them.
fn eigenvectors(tensor: space.Mat3<F64>) -> [Vector; 3] {
  var axes = [vec3(1.0, 0.0, 0.0), vec3(0.0, 1.0, 0.0), vec3(0.0, 0.0, 1.0)]
  for _ in 0..sweeps {
    for (first, second) in [(0, 1), (0, 2), (1, 2)] {
      (a, b) = (axes[first], axes[second])
      coupling = a.dot(tensor.apply(b))
      turn = space.direction((2.0 * coupling).atan2(misfit(tensor, a) - misfit(tensor, b)) / 2.0)
      axes[first] = a * turn.x + b * turn.y
      axes[second] = b * turn.x - a * turn.y
    }
  }

  axes
}
