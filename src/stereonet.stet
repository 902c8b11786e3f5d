// Draws the stereonet, which is the exercise's answer key, as SVG. The origin is the net's center.
import markup
import extra/space
import ./classification { classify }
import ./girdle { Gap, Girdle }
import ./orientation { Line, Plane, WayUp, opposite }
import ./projection { Point, great_circle, project, radius, small_circle }
import ./surface { Fold, Lean }
import ./survey { Station }

// The projection's units are hundredths of a pixel, so two decimals print a point exactly.
const units_per_pixel = 100.0
const net_radius = F64(radius) / units_per_pixel

// The width of the page inside its margins, and of a digit in a wide font whose size is 1.
const text_room = 740.0
const digit_width = 0.64

const line_spacing = 24
const bottom_margin = 18

const pole_color = "#22303c"
const true_color = "#0072b2"
const fitted_color = "#d55e00"
const axial_color = "#009e73"

// Each remark gets a line below the legend, and the page grows to hold it.
pub fn draw(fold: Fold, seed: u64, stations: [Station], fitted: Girdle, remarks: [Text]) -> Text
    uses nothing {
  legend_end = if fold.lean is none { 462 } else { 558 }  // This is its last line's baseline.
  height = 420 + legend_end + line_spacing * remarks.size + bottom_margin
  svg: Html = """
    <svg xmlns="http://www.w3.org/2000/svg" width="760" height="{height}" viewBox="-380 -420 760 {height}" font-family="sans-serif" font-size="15" fill="{pole_color}">
    <title>Poles to bedding</title>
    <rect x="-380" y="-420" width="760" height="{height}" fill="white"/>
    <text y="-382" text-anchor="middle" font-size="22" font-weight="bold">Poles to bedding</text>
    <text y="-358" text-anchor="middle">Equal area, lower hemisphere</text>
    {net()}
    <g id="poles">
    {stations.map(station => pole_marker(plot(station.bedding.pole()), station.way_up))}</g>
    <g id="girdle">{girdle_line(pixels(great_circle(fitted.plane)))}</g>
    {axial_plane(fold)}<g id="true-axis">{ends(fold.axis).map(end => true_marker(end))}</g>
    <g id="recovered-axis">{ends(fitted.axis).map(end => recovered_marker(end))}</g>
    {legend(fold, seed, stations, fitted)}
    {remark_lines(legend_end, remarks)}</svg>

    """

  svg.xml()
}

// A place in the drawing, where y runs down the page.
data Pixel { x: F64, y: F64 }

fn Pixel.of(point: Point) -> Pixel {
  Pixel { x: F64(point.east) / units_per_pixel, y: F64(-point.north) / units_per_pixel }
}

fn pixels(points: [Point]) -> List<Pixel> { points.map(point => Pixel.of(point)) }

fn plot(line: Line) -> Pixel { Pixel.of(project(line.vector())) }

// A level axis meets the primitive circle twice, and is marked at both ends.
fn ends(axis: Line) -> List<Pixel> {
  if axis.plunge > 0 { return [plot(axis)] }
  [plot(axis), plot(Line { trend: opposite(axis.trend), plunge: 0 })]
}

fn number(value: F64) -> Text { value.to_fixed(2) }

fn coordinates(path: [Pixel]) -> Text { path.map(at => "{number(at.x)},{number(at.y)}").join(" ") }

fn polyline(path: [Pixel]) -> Html { "<polyline points=\"{coordinates(path)}\"/>\n" }

// Draws the grid, the primitive circle and a tick, all at every ten degrees.
fn net() -> Html {
  var grid = List<Html>(), ticks = List<Html>()
  grid.push(polyline(pixels(great_circle(Plane { strike: 0, dip: 90 }))))
  for dip in 10..90 by 10 {
    for strike in [0, 180] {
      grid.push(polyline(pixels(great_circle(Plane { strike, dip }))))
    }
  }

  for degrees in 10..180 by 10 { grid.push(polyline(pixels(small_circle(degrees)))) }
  for degrees in 0..360 by 10 {
    outward = space.direction_from_degrees(F64(degrees))
    length = if degrees % 90 == 0 { 12.0 } else { 6.0 }
    ticks.push(polyline([net_radius, net_radius + length].map(distance => {
      Pixel { x: outward.x * distance, y: outward.y * distance }
    })))
  }

  """
    <g fill="none" stroke="#d9dee3" stroke-width="0.8">
    {grid}</g>
    <g fill="none" stroke="{pole_color}">
    <circle id="primitive" r="{number(net_radius)}" stroke-width="1.6"/>
    {ticks}</g>
    <g text-anchor="middle" font-size="17">
    <text y="-319" font-weight="bold">N</text><text x="326" y="6">E</text>
    <text y="331">S</text><text x="-328" y="6">W</text>
    </g>
    """
}

fn pole_marker(at: Pixel, way_up: WayUp?) -> Html {
  // A hollow pole is larger, so that it still looks hollow where a filled one is in the same place.
  if way_up == :overturned {
    return """
      <circle cx="{number(at.x)}" cy="{number(at.y)}" r="4.8" fill="none" stroke="{pole_color}" stroke-width="1.2"/>

      """
  }

  """
    <circle cx="{number(at.x)}" cy="{number(at.y)}" r="3.2" fill-opacity="0.7"/>

    """
}

fn girdle_line(path: [Pixel]) -> Html {
  """
    <polyline points="{coordinates(path)}" fill="none" stroke="{fitted_color}" stroke-width="2"/>
    """
}

fn axial_plane(fold: Fold) -> Html {
  if fold.lean is none { return "" }
  "<g id=\"axial-plane\">{axial_line(pixels(great_circle(classify(fold).axial_plane)))}</g>\n"
}

// This is wider than the primitive circle and goes over it, so that a level plane shows.
fn axial_line(path: [Pixel]) -> Html {
  """
    <polyline points="{coordinates(path)}" fill="none" stroke="{axial_color}" stroke-width="3" stroke-dasharray="9 6"/>
    """
}

// This is hollow and the larger of the two, so that both show when the axes are the same.
fn true_marker(at: Pixel) -> Html {
  """
    <circle cx="{number(at.x)}" cy="{number(at.y)}" r="10" fill="none" stroke="{true_color}" stroke-width="2.5"/>
    """
}

fn recovered_marker(at: Pixel) -> Html {
  """
    <path transform="translate({number(at.x)} {number(at.y)})" d="M0 -7L7 0L0 7L-7 0Z" fill="{fitted_color}" stroke="white"/>
    """
}

// Where a marker or a line goes in its entry of the legend.
const symbol_place = Pixel { x: 0.0, y: 0.0 }
const symbol_path = [Pixel { x: -12.0, y: 0.0 }, Pixel { x: 12.0, y: 0.0 }]

fn legend(fold: Fold, seed: u64, stations: [Station], fitted: Girdle) -> Html {
  gap = fitted.gap_from(fold.axis)
  rest: Html = match fold.lean {
    some(lean) => leaning_legend(fold, lean, seed, stations, gap)
    none => "{sentence(438, verdict(gap))}\n{settings_line(462, settings(fold, seed))}"
  }

  """
    <g id="legend">
    {legend_entry(-335, 370, pole_marker(symbol_place, :normal), "Poles to bedding: {stations.size}")}
    {legend_entry(-335, 400, girdle_line(symbol_path), "Best-fit girdle: {fitted.plane}")}
    {legend_entry(30, 370, true_marker(symbol_place), "True axis: {fold.axis}")}
    {legend_entry(30, 400, recovered_marker(symbol_place), "Recovered axis: {fitted.axis}")}
    {rest}
    </g>
    """
}

// Returns what comes below the first four entries, for a fold that was given a lean.
fn leaning_legend(fold: Fold, lean: Lean, seed: u64, stations: [Station], gap: Gap) -> Html {
  overturned = stations.count(station => station.way_up == :overturned)
  answers = classify(fold)
  """
    {legend_entry(-335, 430, pole_marker(symbol_place, :overturned), "Overturned: {overturned}")}
    {legend_entry(30, 430, axial_line(symbol_path), "Axial plane: {answers.axial_plane}")}
    {sentence(468, verdict(gap))}
    {sentence(492, "Interlimb angle: {answers.interlimb_angle}°")}
    {sentence(516, "The fold is {answers}.")}
    {settings_line(540, settings(fold, seed))}
    {settings_line(558, "Axial dip {lean.dip}°, axial side {lean.side.name}")}
    """
}

fn sentence(y: Int, words: Html) -> Html { "<text y=\"{y}\" text-anchor=\"middle\">{words}</text>" }

fn verdict(gap: Gap) -> Html {
  if not gap.is_too_wide() { return "The two axes are {gap} apart." }
  "The two axes are {gap} apart, so these readings don't give back the fold."
}

fn settings(fold: Fold, seed: u64) -> Text {
  shape = "Wavelength {fold.wavelength} m, amplitude {fold.amplitude} m"
  "{shape}, roughness {fold.roughness}°, seed {seed}"
}

fn settings_line(y: Int, words: Str) -> Html {
  """
    <text y="{y}" text-anchor="middle" font-size="{size_to_fit(words, 13.0)}" fill="#5b6770">{words}</text>
    """
}

// Returns a line for each remark, below the baseline `above`.
fn remark_lines(above: Size, remarks: [Text]) -> List<Html> {
  var lines = List<Html>()
  for index, words in remarks {
    y = above + line_spacing * (index + 1)
    lines.push(
      "<text y=\"{y}\" text-anchor=\"middle\" font-size=\"{size_to_fit(words, 15.0)}\">{words}</text>\n"
    )
  }

  lines
}

// Every digit is needed, so a long line gets a smaller font than usual to fit the page.
fn size_to_fit(words: Str, usual: F64) -> F64 {
  min(usual, (text_room / (F64(words.char_count()) * digit_width)).floor())
}

fn legend_entry(x: Int, y: Int, symbol: Html, label: Str) -> Html {
  """
    <g transform="translate({x} {y})">{symbol}<text x="22" y="5">{label}</text></g>
    """
}
