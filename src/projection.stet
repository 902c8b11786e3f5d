// The lower-hemisphere equal-area (Schmidt) projection.
import vectors { vec3 }
import extra/space
import ./orientation { Line, Plane, Vector, dip_direction_of }

// The radius of the primitive circle. Points have whole coordinates, so that a drawing can use them
// as they are, with no rounding that might carry one over the edge.
pub const radius = 30_000

// An offset from the center of the net.
pub type Point { pub readonly east: Int, pub readonly north: Int }
  // Nothing plots outside the primitive circle.
  claim @east * @east + @north * @north <= radius * radius

// Projects a unit vector that's level or points down.
pub fn project(direction: Vector) -> Point {
  (x, y) = on_disk(direction.x, direction.y, -direction.z)
  east = toward_zero(x)
  north = toward_zero(y)

  // The float error is under 1, so a whole sum of squares that's within it can't be over the limit.
  prove F64(east) * F64(east) + F64(north) * F64(north) <= F64(radius * radius) + 0.5
  prove east.abs() <= 2 * radius and north.abs() <= 2 * radius
  prove (F64(east * east) - F64(east) * F64(east)).abs() <= 0.01
  prove (F64(north * north) - F64(north) * F64(north)).abs() <= 0.01
  prove F64(east * east + north * north) <= F64(radius * radius) + 0.75
  Point { east, north }
}

// The distance from the center comes to √(1 - down) radii, which is what keeps areas equal.
fn on_disk(east: F64, north: F64, down: F64) -> (F64, F64) {
  claim result.0.abs() <= 2.0 * F64(radius) and result.1.abs() <= 2.0 * F64(radius)
  claim result.0 * result.0 + result.1 * result.1 <= F64(radius * radius) + 0.25

  if not (east.abs() <= 2.0
      and north.abs() <= 2.0
      and 0.0 <= down <= 2.0
      and east * east + north * north + down * down <= 1.0 + 1e-12) {
    panic("a projected vector is level or points down, and its length is at most 1")
  }

  scale = F64(radius) / (1.0 + down).sqrt()
  (east * scale, north * scale)
}

fn toward_zero(coordinate: F64) -> Int {
  claim F64(result).abs() <= coordinate.abs()

  coordinate.to_int() else panic("a coordinate is finite")
}

// Returns the trace of a plane, from its strike to the opposite side of the net. A level plane's is
// the whole primitive circle.
pub fn great_circle(plane: Plane) -> List<Point> {
  along_strike = Line { trend: plane.strike, plunge: 0 }.vector()
  down_dip = Line { trend: dip_direction_of(plane.strike), plunge: plane.dip }.vector()
  arc(vec3(0.0, 0.0, 0.0), along_strike, down_dip, if plane.dip == 0 { 360 } else { 180 })
}

// Returns the trace of the cone that's so many degrees from north, from east to west.
pub fn small_circle(degrees_from_north: Int) -> List<Point> {
  require 0 < degrees_from_north < 180

  cone = space.direction_from_degrees(F64(degrees_from_north))
  arc(vec3(0.0, cone.x, 0.0), vec3(cone.y, 0.0, 0.0), vec3(0.0, 0.0, -cone.y), 180)
}

// Follows a circle on the sphere, which starts at `center + start` and is at `center + quarter`
// after a quarter turn.
fn arc(center: Vector, start: Vector, quarter: Vector, degrees: Int) -> List<Point> {
  var points = List<Point>()
  for angle in 0..=degrees by 2 {
    turn = space.direction_from_degrees(F64(angle))
    points.push(project(center + start * turn.x + quarter * turn.y))
  }

  points
}
