// Writes the field notebook. Students get it, so it has the readings and nothing of the answer.
import unicode
import ./orientation { Azimuth, Plane, dip_direction_of }
import ./surface { Meters }
import ./survey { Station }

// How the bedding is written.
pub type Notation = strike | dip_direction

pub Notation is Shown {
  fn text(self) -> Text { @name.replace("_", "-") }
}

// As a plain choice on the command line, it would also be accepted with an underscore.
pub Notation is FromText {
  misfit = "must be strike or dip-direction"

  fn read(text: Str) -> Notation? { Notation.all.first_where(notation => "{notation}" == text) }
}

table bedding_note(notation: Notation) -> Str {
  :strike        => "Bedding is in degrees, by the right-hand rule: it dips to the right of the strike."
  :dip_direction => "Bedding is in degrees, as dip/dip direction."
}

const position_note = "Positions are in meters from the middle of the outcrop."

const way_up_note = "Beds get younger the way they dip, unless they're overturned."

const compass_points: List<Text> = ["N", "NE", "E", "SE", "S", "SW", "W", "NW"]

pub fn write(stations: [Station], wavelength: Meters, notation: Notation) -> Text uses nothing {
  places = decimal_places(wavelength)
  var rows: List<List<Text>> = match notation {
    :strike => [["Station", "East", "North", "Up", "Strike", "Dip", "Dips toward"]]
    :dip_direction => [["Station", "East", "North", "Up", "Bedding"]]
  }

  has_way_up = stations.any(station => station.way_up is not none)
  if has_way_up { rows[0].push("Way up") }
  for index, station in stations {
    number = "{index + 1}"
    east = distance(station.position.x, places)
    north = distance(station.position.y, places)
    up = distance(station.position.z, places)
    bedding = station.bedding
    dip = bedding.dip.zero_pad(2)
    var row: List<Text> = match notation {
      :strike => [number, east, north, up, bedding.strike.zero_pad(3), dip, dips_toward(bedding)]
      :dip_direction => [
        number,
        east,
        north,
        up,
        "{dip}/{bedding.written_direction(station.way_up).zero_pad(3)}",
      ]
    }

    if station.way_up is some(way_up) { row.push(way_up.name) }
    rows.push(row)
  }

  // The columns of numbers come first, and the rest are aligned left.
  number_columns = if notation == :strike { 6 } else { 5 }
  columns = unicode.format_table(rows, List.filled(number_columns, unicode.Align.right))
  heading = "FIELD NOTEBOOK\n{bedding_note(notation)}\n{position_note}"
  if has_way_up { "{heading}\n{way_up_note}\n\n{columns}" } else { "{heading}\n\n{columns}" }
}

// Returns the first row in words, for the key. It has the strike, whatever the notation.
pub fn quote_first(first: Station, wavelength: Meters) -> Text {
  places = decimal_places(wavelength)
  east = distance(first.position.x, places)
  north = distance(first.position.y, places)
  up = distance(first.position.z, places)
  "Station 1: east {east}, north {north}, up {up}, {first.bedding}"
}

// The shortest wavelength, a millimeter, takes six decimal places.
type Places = Int where 0 <= it <= 6

// Positions are given to a thousandth of a wavelength or better.
fn decimal_places(wavelength: Meters) -> Places {
  claim wavelength * 10.0.powi(result) >= 1000.0

  var places = 0
  while wavelength * 10.0.powi(places) < 1000.0 {
    invariant 0 <= places <= 6

    places += 1
  }

  places
}

// Rounding first keeps a tiny negative number from printing as -0.0.
fn distance(meters: F64, places: Places) -> Text { meters.round_to(places).to_fixed(places) }

fn dips_toward(bedding: Plane) -> Text {
  if bedding.dip == 0 { return "level" }
  direction = dip_direction_of(bedding.strike)
  "{direction.zero_pad(3)} {compass_point(direction)}"
}

fn compass_point(azimuth: Azimuth) -> Str { compass_points[(azimuth + 22) / 45 % 8] }
