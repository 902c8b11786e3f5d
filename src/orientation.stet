// Lines and planes as a geologist records them, in whole degrees, and as vectors.
//
// In every vector, x is east, y is north and z is up.
import vectors { Vec3, vec3 }
import extra/space

pub type Vector = Vec3<F64>

// Degrees clockwise from north.
pub type Azimuth = Int where 0 <= it <= 359, "must be from 0 to 359"

// Degrees below the horizontal.
pub type Inclination = Int where 0 <= it <= 90, "must be from 0 to 90"

// A line, such as a fold axis or a pole, described by its downward end.
pub data Line { trend: Azimuth, plunge: Inclination }

// A plane, which dips to the right of someone who faces along its strike.
pub data Plane { strike: Azimuth, dip: Inclination }

pub Line is Shown {
  fn text(self) -> Text { "trend {@trend.zero_pad(3)}°, plunge {@plunge.zero_pad(2)}°" }
}

pub Plane is Shown {
  fn text(self) -> Text { "strike {@strike.zero_pad(3)}°, dip {@dip.zero_pad(2)}°" }
}

pub fn strike_of(dip_direction: Azimuth) -> Azimuth {
  claim never panics

  // The dip is a quarter turn clockwise from the strike.
  claim dip_direction - result == 90 or dip_direction - result == -270

  (dip_direction - 90).floor_mod(360)
}

pub fn dip_direction_of(strike: Azimuth) -> Azimuth {
  claim never panics
  claim result - strike == 90 or result - strike == -270

  (strike + 90) % 360
}

pub proof fn conversions_undo_each_other(azimuth: Azimuth) {
  claim dip_direction_of(strike_of(azimuth)) == azimuth
  claim strike_of(dip_direction_of(azimuth)) == azimuth
}

pub fn opposite(azimuth: Azimuth) -> Azimuth { (azimuth + 180) % 360 }

// A line is perpendicular to a plane if it plunges straight away from the dip, and the two angles
// add up to a right angle. A level plane has no dip direction to compare.
pub spec fn is_perpendicular(line: Line, plane: Plane) -> Bool {
  line.plunge + plane.dip == 90
    and (plane.dip == 0 or plane.strike - line.trend == 90 or plane.strike - line.trend == -270)
}

pub fn Plane.pole(self) -> Line {
  claim never panics
  claim is_perpendicular(result, self)

  Line { trend: opposite(dip_direction_of(@strike)), plunge: 90 - @dip }
}

// Returns the plane that has this line as its pole. A level plane gets a strike of 0.
pub fn Line.perpendicular_plane(self) -> Plane {
  claim never panics
  claim is_perpendicular(self, result)

  if @plunge == 90 { return Plane { strike: 0, dip: 0 } }
  Plane { strike: strike_of(opposite(@trend)), dip: 90 - @plunge }
}

// Returns the unit vector that points down the line.
pub fn Line.vector(self) -> Vector {
  bearing = space.direction_from_degrees(F64(@trend))
  descent = space.direction_from_degrees(F64(@plunge))
  vec3(bearing.y * descent.x, bearing.x * descent.x, -descent.y)
}

// Rounds a direction to whole degrees. It may point up or down, and have any length but 0. A
// vertical line gets a trend of 0.
pub fn Line.nearest(direction: Vector) -> Line {
  if not direction.is_finite() or direction.max_abs_component() == 0.0 {
    panic("a direction is finite, and isn't zero")
  }

  down = if direction.z > 0.0 { direction * -1.0 } else { direction }
  plunge = nearest_inclination(-down.z, down.xy().length())
  if plunge == 90 { return Line { trend: 0, plunge } }
  Line { trend: whole_degrees(down.x.atan2(down.y)).floor_mod(360), plunge }
}

// A bed is overturned if its top faces downward.
pub type WayUp = normal | overturned

// Returns the unit vector that a bed's top faces.
pub fn Plane.top(self, way_up: WayUp) -> Vector {
  @pole().vector() * if way_up == :overturned { 1.0 } else { -1.0 }
}

// Rounds the bed whose top faces in this direction to whole degrees.
pub fn bed_facing(top: Vector) -> (Plane, WayUp) {
  // This has to agree with `Line.nearest`, whose pole is the far end of just these directions.
  bed_with_pole(Line.nearest(top), faces_away: top.z > 0.0)
}

// The bed's top faces along the pole, or else away from it.
fn bed_with_pole(pole: Line, faces_away: Bool) -> (Plane, WayUp) {
  claim never panics

  // A student who reads the bed gets back the direction of its top. Straight up and straight down
  // have no bearing.
  claim top_elevation(result.0, result.1) == if faces_away { pole.plunge } else { -pole.plunge }
  claim if pole.plunge < 90 {
    top_bearing(result.0, result.1) == (pole.trend + if faces_away { 180 } else { 0 }) % 360
  }

  claim if result.0.dip == 90 { result.1 == :normal }
  claim if result.0.dip == 0 { result.0.strike == 0 }

  plane = pole.perpendicular_plane()
  if faces_away { return (plane, :normal) }

  // A vertical bed isn't overturned. It takes the strike that has its top on the right.
  if plane.dip == 90 {
    return (Plane { strike: opposite(plane.strike), dip: 90 }, :normal)
  }

  (plane, :overturned)
}

// Beds get younger the way they dip, unless they're overturned.
spec fn top_bearing(plane: Plane, way_up: WayUp) -> Int {
  (plane.strike + if way_up == :normal { 90 } else { 270 }) % 360
}

// This is in degrees above the horizontal.
spec fn top_elevation(plane: Plane, way_up: WayUp) -> Int {
  if way_up == :normal { 90 - plane.dip } else { plane.dip - 90 }
}

// Returns the direction that goes with a bed's dip, when it's written with no strike.
pub fn Plane.written_direction(self, way_up: WayUp?) -> Azimuth {
  claim never panics
  claim if @dip == 0 { result == 0 }
  claim if @dip == 90 and way_up is none { result < 180 }

  // A student who turns it into a strike gets this plane. A vertical one has two strikes.
  claim if 0 < @dip < 90 { strike_of(result) == @strike }
  claim if @dip == 90 { (strike_of(result) - @strike).abs() is 0 | 180 }

  // That student is never misled about which way the bed's top faces.
  claim if @dip > 0 and way_up is some(way) {
    top_bearing(Plane { strike: strike_of(result), dip: @dip }, way) == top_bearing(self, way)
  }

  if @dip == 0 { return 0 }
  direction = dip_direction_of(@strike)

  // Two readings of one wall look alike, unless the direction has to show where its top is.
  if @dip == 90 and way_up is none { direction % 180 } else { direction }
}

// The slopes of 0.5°, 1.5° and so on up to 89.5°, where rounding goes from one degree to the next.
const half_degree_slopes = List.filled_by(90, degrees => (F64(degrees) + 0.5).to_radians().tan())

// Counts the half degrees that a slope is steeper than. That gives the same as rounding an
// arctangent, but its range can be proved.
fn nearest_inclination(drop: F64, run: F64) -> Inclination {
  claim never panics

  half_degree_slopes.partition_point(slope => slope * run < drop)
}

pub type Degrees = Int where -180 <= it <= 180

pub fn whole_degrees(radians: F64) -> Degrees {
  radians.to_degrees().round().to_int(-180, 180) else panic("an angle is at most a half turn")
}

// Returns the angle between two lines, from 0 to 90 degrees.
pub fn Line.degrees_from(self, other: Line) -> F64 {
  angle = space.angle_between(@vector(), other.vector()).to_degrees()
  min(angle, 180.0 - angle)
}
