// Places stations on the surface at random, and measures the bedding at each.
import random
import ./orientation { Line, Plane, Vector, WayUp, bed_facing }
import ./surface { Fold, Spot, Surface }

// The position is in meters from the middle of the outcrop. The way up is only recorded on a fold
// that was given a lean.
pub data Station {
  position: Vector,
  bedding: Plane,
  way_up: WayUp? = none,
  is_in_loop: Bool = false,
}

// The outcrop is a square of this many wavelengths a side. It's a whole number, so that both limbs
// are equally well exposed.
const outcrop_side = 2.0

pub const max_stations = 1_000_000

pub fn measure(fold: Fold, count: Int, seed: u64) -> List<Station> uses nothing {
  require 0 <= count <= max_stations

  claim result.size == count
  claim every station in result { (station.way_up is none) == (fold.lean is none) }

  layer = Surface.new(fold, seed)
  var rng = random.new(seed), stations = List<Station>()
  stations.reserve(count)
  for _ in 0..count {
    across = (rng.float() - 0.5) * outcrop_side
    along = (rng.float() - 0.5) * outcrop_side
    stations.push(Station.at(layer.spot(across, along), fold))
  }

  stations
}

fn Station.at(spot: Spot, fold: Fold) -> Station {
  (bedding, way_up): (Plane, WayUp?) = match fold.lean {
    some(_) => bed_facing(spot.normal)
    none => (Line.nearest(spot.normal).perpendicular_plane(), none)
  }

  Station { position: spot.position, bedding, way_up, is_in_loop: spot.is_in_loop }
}
