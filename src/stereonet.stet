// Draws the stereonet, which is the exercise's answer key, as SVG. The origin is the net's center.
import markup
import extra/space
import ./classification { Classification, classify }
import ./girdle { Gap, Girdle }
import ./legend { Entry, Legend }
import ./orientation { Line, Plane, WayUp, opposite }
import ./projection { Point, great_circle, project, radius, small_circle }
import ./surface { Fold, Lean }
import ./survey { Station }
import ./warnings { Warning }

// The projection's units are hundredths of a pixel, so two decimals print a point exactly.
const units_per_pixel = 100.0
const net_radius = F64(radius) / units_per_pixel

// The page starts this far above the net's center, and ends this far below its last line.
const page_top = 420.0
const bottom_margin = 18.0

const pole_color = "#22303c"
const true_color = "#0072b2"
const fitted_color = "#d55e00"
const axial_color = "#009e73"

// All that the stereonet shows.
pub data AnswerKey {
  fold: Fold,
  seed: u64,
  stations: [Station],
  first_row: Str,  // This quotes the notebook, so that a teacher can match the two.
  fitted: Girdle,
  gap: Gap,
  warnings: [Warning],
}

pub fn draw(key: AnswerKey) -> Text uses nothing {
  var legend = basic_legend(key), axial_plane: Html = ""
  if key.fold.lean is some(lean) {
    answers = classify(key.fold)
    axial_plane =
      "<g id=\"axial-plane\">{axial_line(pixels(great_circle(answers.axial_plane)))}</g>\n"
    add_lean(edit legend, lean, answers, key.stations)
  }

  for warning in key.warnings { add_warning(edit legend, warning) }
  (text, last_baseline) = legend.lay_out()
  height = page_top + last_baseline + bottom_margin
  svg: Html = """
    <svg xmlns="http://www.w3.org/2000/svg" width="760" height="{height}" viewBox="-380 {-page_top} 760 {height}" font-family="sans-serif" font-size="15" fill="{pole_color}">
    <title>Poles to bedding</title>
    <rect x="-380" y="{-page_top}" width="760" height="{height}" fill="white"/>
    <text y="-382" text-anchor="middle" font-size="22" font-weight="bold">Poles to bedding</text>
    <text y="-358" text-anchor="middle">Equal area, lower hemisphere</text>
    {net()}
    <g id="poles">
    {key.stations.map(station => pole_marker(plot(station.bedding.pole()), station.way_up))}</g>
    <g id="girdle">{girdle_line(pixels(great_circle(key.fitted.plane)))}</g>
    {axial_plane}<g id="true-axis">{ends(key.fold.axis).map(end => true_marker(end))}</g>
    <g id="recovered-axis">{ends(key.fitted.axis).map(end => recovered_marker(end))}</g>
    {text}</svg>

    """

  svg.xml()
}

// A place in the drawing, where y runs down the page.
data Pixel { x: F64, y: F64 }

fn Pixel.of(point: Point) -> Pixel {
  Pixel { x: F64(point.east) / units_per_pixel, y: F64(-point.north) / units_per_pixel }
}

fn pixels(points: [Point]) -> List<Pixel> { points.map(point => Pixel.of(point)) }

fn plot(line: Line) -> Pixel { Pixel.of(project(line.vector())) }

// A level axis meets the primitive circle twice, and is marked at both ends.
fn ends(axis: Line) -> List<Pixel> {
  if axis.plunge > 0 { return [plot(axis)] }
  [plot(axis), plot(Line { trend: opposite(axis.trend), plunge: 0 })]
}

fn number(value: F64) -> Text { value.to_fixed(2) }

fn coordinates(path: [Pixel]) -> Text { path.map(at => "{number(at.x)},{number(at.y)}").join(" ") }

fn polyline(path: [Pixel]) -> Html { "<polyline points=\"{coordinates(path)}\"/>\n" }

// Draws the grid, the primitive circle and a tick, all at every ten degrees.
fn net() -> Html {
  var grid = List<Html>(), ticks = List<Html>()
  grid.push(polyline(pixels(great_circle(Plane { strike: 0, dip: 90 }))))
  for dip in 10..90 by 10 {
    for strike in [0, 180] {
      grid.push(polyline(pixels(great_circle(Plane { strike, dip }))))
    }
  }

  for degrees in 10..180 by 10 { grid.push(polyline(pixels(small_circle(degrees)))) }
  for degrees in 0..360 by 10 {
    outward = space.direction_from_degrees(F64(degrees))
    length = if degrees % 90 == 0 { 12.0 } else { 6.0 }
    ticks.push(polyline([net_radius, net_radius + length].map(distance => {
      Pixel { x: outward.x * distance, y: outward.y * distance }
    })))
  }

  """
    <g fill="none" stroke="#d9dee3" stroke-width="0.8">
    {grid}</g>
    <g fill="none" stroke="{pole_color}">
    <circle id="primitive" r="{number(net_radius)}" stroke-width="1.6"/>
    {ticks}</g>
    <g text-anchor="middle" font-size="17">
    <text y="-319" font-weight="bold">N</text><text x="326" y="6">E</text>
    <text y="331">S</text><text x="-328" y="6">W</text>
    </g>
    """
}

fn pole_marker(at: Pixel, way_up: WayUp?) -> Html {
  // A hollow pole is larger, so that it still looks hollow where a filled one is in the same place.
  if way_up == :overturned {
    return """
      <circle cx="{number(at.x)}" cy="{number(at.y)}" r="4.8" fill="none" stroke="{pole_color}" stroke-width="1.2"/>

      """
  }

  """
    <circle cx="{number(at.x)}" cy="{number(at.y)}" r="3.2" fill-opacity="0.7"/>

    """
}

fn girdle_line(path: [Pixel]) -> Html {
  """
    <polyline points="{coordinates(path)}" fill="none" stroke="{fitted_color}" stroke-width="2"/>
    """
}

// This is wider than the primitive circle and goes over it, so that a level plane shows.
fn axial_line(path: [Pixel]) -> Html {
  """
    <polyline points="{coordinates(path)}" fill="none" stroke="{axial_color}" stroke-width="3" stroke-dasharray="9 6"/>
    """
}

// This is hollow and the larger of the two, so that both show when the axes are the same.
fn true_marker(at: Pixel) -> Html {
  """
    <circle cx="{number(at.x)}" cy="{number(at.y)}" r="10" fill="none" stroke="{true_color}" stroke-width="2.5"/>
    """
}

fn recovered_marker(at: Pixel) -> Html {
  """
    <path transform="translate({number(at.x)} {number(at.y)})" d="M0 -7L7 0L0 7L-7 0Z" fill="{fitted_color}" stroke="white"/>
    """
}

// Where a marker or a line goes in its entry of the legend.
const symbol_place = Pixel { x: 0.0, y: 0.0 }
const symbol_path = [Pixel { x: -12.0, y: 0.0 }, Pixel { x: 12.0, y: 0.0 }]

// Returns what's written below the net for any fold.
fn basic_legend(key: AnswerKey) -> Legend {
  (fold, fitted) = (key.fold, key.fitted)
  shape: Html = "Wavelength {fold.wavelength} m, amplitude {fold.amplitude} m"
  Legend {
    entries: [
      Entry(:left, pole_marker(symbol_place, :normal), "Poles to bedding: {key.stations.size}"),
      Entry(:left, girdle_line(symbol_path), "Best-fit girdle: {fitted.plane}"),
      Entry(:right, true_marker(symbol_place), "True axis: {fold.axis}"),
      Entry(:right, recovered_marker(symbol_place), "Recovered axis: {fitted.axis}"),
    ],
    verdict: "The two axes are {key.gap} apart.",
    answers: [],
    settings: ["{shape}, roughness {fold.roughness}°, seed {key.seed}"],
    remarks: ["{key.first_row}"],
  }
}

fn add_lean(edit legend: Legend, lean: Lean, answers: Classification, stations: [Station]) {
  overturned = stations.count(station => station.way_up == :overturned)
  legend.entries += [
    Entry(:left, pole_marker(symbol_place, :overturned), "Overturned: {overturned}"),
    Entry(:right, axial_line(symbol_path), "Axial plane: {answers.axial_plane}"),
  ]

  legend.answers += ["Interlimb angle: {answers.interlimb_angle}°", "The fold is {answers}."]
  legend.settings.push("Axial dip {lean.dip}°, axial side {lean.side.name}")
}

// The axis's warning gives the gap too, so it takes the place of the sentence that only gives that.
fn add_warning(edit legend: Legend, warning: Warning) {
  match warning {
    :poor_axis(_) => legend.verdict = warning.remark()
    :missed_limb(_, _) | :looped_layer(_) => legend.remarks.push(warning.remark())
  }
}
