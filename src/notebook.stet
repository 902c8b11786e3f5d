// Writes the field notebook. Students get it, so it has the readings and nothing of the answer.
import unicode
import ./orientation { Azimuth, Plane, dip_direction_of }
import ./surface { Meters }
import ./survey { Station }

// How the bedding is written.
pub type Notation = strike | dip_direction

pub Notation is Shown {
  fn text(self) -> Text { @name.replace("_", "-") }
}

// As a plain choice on the command line, it would also be accepted with an underscore.
pub Notation is FromText {
  misfit = "must be strike or dip-direction"

  fn read(text: Str) -> Notation? { Notation.all.first_where(notation => "{notation}" == text) }
}

// Each notation has a note for the top of the page, and its own columns.
fn Notation.bedding(self) -> (Text, List<Column>) {
  match self {
    :strike => (
      "Bedding is in degrees, by the right-hand rule: it dips to the right of the strike.",
      [:strike, :dip, :dips_toward],
    )
    :dip_direction => ("Bedding is in degrees, as dip/dip direction.", [:dip_and_direction])
  }
}

const position_note = "Positions are in meters from the middle of the outcrop."

const way_up_note = "Beds get younger the way they dip, unless they're overturned."

table Column        | heading: Str  | alignment: unicode.Align {
  number            | "Station"     | :right
  east              | "East"        | :right
  north             | "North"       | :right
  up                | "Up"          | :right
  strike            | "Strike"      | :right
  dip               | "Dip"         | :right
  dips_toward       | "Dips toward" | :left
  dip_and_direction | "Bedding"     | :right
  way_up            | "Way up"      | :left
}

// A station, with what else it takes to write its cells.
data Row { index: Size, station: Station, places: Places }

fn Row.cell(self, column: Column) -> Text {
  (position, bedding) = (@station.position, @station.bedding)
  match column {
    :number => "{@index + 1}"
    :east => distance(position.x, @places)
    :north => distance(position.y, @places)
    :up => distance(position.z, @places)
    :strike => bedding.strike.zero_pad(3)
    :dip => bedding.dip.zero_pad(2)
    :dips_toward => dips_toward(bedding)
    :dip_and_direction =>
      "{bedding.dip.zero_pad(2)}/{bedding.written_direction(@station.way_up).zero_pad(3)}"
    :way_up => @station.way_up?.name else ""
  }
}

pub fn write(stations: [Station], wavelength: Meters, notation: Notation) -> Text uses nothing {
  (bedding_note, bedding_columns) = notation.bedding()
  var heading = "FIELD NOTEBOOK\n{bedding_note}\n{position_note}\n"
  var columns: List<Column> = [:number, :east, :north, :up]
  columns += bedding_columns
  if stations.any(station => station.way_up is not none) {
    heading += "{way_up_note}\n"
    columns.push(:way_up)
  }

  places = decimal_places(wavelength)
  var cells: List<List<Text>> = [columns.map(column => "{column.heading}")]
  for index, station in stations {
    row = Row { index, station, places }
    cells.push(columns.map(column => row.cell(column)))
  }

  "{heading}\n{unicode.format_table(cells, columns.map(column => column.alignment))}"
}

// Returns the first row in words, for the key. It has the strike, whatever the notation.
pub fn quote_first(first: Station, wavelength: Meters) -> Text {
  row = Row { index: 0, station: first, places: decimal_places(wavelength) }
  "Station 1: east {row.cell(:east)}, north {row.cell(:north)}, up {row.cell(:up)}, {first.bedding}"
}

// The shortest wavelength, a millimeter, takes six decimal places.
type Places = Int where 0 <= it <= 6

// Positions are given to a thousandth of a wavelength or better.
fn decimal_places(wavelength: Meters) -> Places {
  claim wavelength * 10.0.powi(result) >= 1000.0

  var places = 0
  while wavelength * 10.0.powi(places) < 1000.0 {
    invariant 0 <= places <= 6

    places += 1
  }

  places
}

// Rounding first keeps a tiny negative number from printing as -0.0.
fn distance(meters: F64, places: Places) -> Text { meters.round_to(places).to_fixed(places) }

fn dips_toward(bedding: Plane) -> Text {
  if bedding.dip == 0 { return "level" }
  direction = dip_direction_of(bedding.strike)
  "{direction.zero_pad(3)} {compass_point(direction)}"
}

const compass_points: List<Text> = ["N", "NE", "E", "SE", "S", "SW", "W", "NW"]

fn compass_point(azimuth: Azimuth) -> Str { compass_points[(azimuth + 22) / 45 % 8] }
