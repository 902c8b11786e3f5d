// Places stations on the surface at random, and measures the bedding at each.
import random
import ./orientation { Line, Plane, Vector }
import ./surface { Fold, Surface }

// The position is in meters from the middle of the outcrop.
pub data Station { position: Vector, bedding: Plane }

// The outcrop is a square of this many wavelengths a side. It's a whole number, so that both limbs
// are equally well exposed.
const outcrop_side = 2.0

pub const max_stations = 1_000_000

pub fn measure(fold: Fold, count: Int, seed: u64) -> List<Station> uses nothing {
  require 0 <= count <= max_stations

  claim result.size == count

  layer = Surface.new(fold, seed)
  var rng = random.new(seed), stations = List<Station>()
  stations.reserve(count)
  for _ in 0..count {
    across = (rng.float() - 0.5) * outcrop_side
    along = (rng.float() - 0.5) * outcrop_side
    spot = layer.spot(across, along)
    bedding = Line.nearest(spot.normal).perpendicular_plane()
    stations.push(Station { position: spot.position, bedding })
  }

  stations
}
