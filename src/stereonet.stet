// Draws the stereonet, which is the exercise's answer key, as SVG. The origin is the net's center.
import markup
import extra/space
import ./girdle { Gap, Girdle }
import ./orientation { Line, Plane, opposite }
import ./projection { Point, great_circle, project, radius, small_circle }
import ./surface { Fold }

// The projection's units are hundredths of a pixel, so two decimals print a point exactly.
const units_per_pixel = 100.0
const net_radius = F64(radius) / units_per_pixel

// The width of the page inside its margins, and of a digit in a wide font whose size is 1.
const text_room = 740.0
const digit_width = 0.64

const pole_color = "#22303c"
const true_color = "#0072b2"
const fitted_color = "#d55e00"

pub fn draw(fold: Fold, seed: u64, readings: [Plane], fitted: Girdle) -> Text uses nothing {
  svg: Html = """
    <svg xmlns="http://www.w3.org/2000/svg" width="760" height="900" viewBox="-380 -420 760 900" font-family="sans-serif" font-size="15" fill="{pole_color}">
    <title>Poles to bedding</title>
    <rect x="-380" y="-420" width="760" height="900" fill="white"/>
    <text y="-382" text-anchor="middle" font-size="22" font-weight="bold">Poles to bedding</text>
    <text y="-358" text-anchor="middle">Equal area, lower hemisphere</text>
    {net()}
    <g id="poles">
    {readings.map(reading => pole_marker(plot(reading.pole())))}</g>
    <g id="girdle">{girdle_line(pixels(great_circle(fitted.plane)))}</g>
    <g id="true-axis">{ends(fold.axis).map(end => true_marker(end))}</g>
    <g id="recovered-axis">{ends(fitted.axis).map(end => recovered_marker(end))}</g>
    {legend(fold, seed, readings.size, fitted)}
    </svg>

    """

  svg.xml()
}

// A place in the drawing, where y runs down the page.
data Pixel { x: F64, y: F64 }

fn Pixel.of(point: Point) -> Pixel {
  Pixel { x: F64(point.east) / units_per_pixel, y: F64(-point.north) / units_per_pixel }
}

fn pixels(points: [Point]) -> List<Pixel> { points.map(point => Pixel.of(point)) }

fn plot(line: Line) -> Pixel { Pixel.of(project(line.vector())) }

// A level axis meets the primitive circle twice, and is marked at both ends.
fn ends(axis: Line) -> List<Pixel> {
  if axis.plunge > 0 { return [plot(axis)] }
  [plot(axis), plot(Line { trend: opposite(axis.trend), plunge: 0 })]
}

fn number(value: F64) -> Text { value.to_fixed(2) }

fn coordinates(path: [Pixel]) -> Text { path.map(at => "{number(at.x)},{number(at.y)}").join(" ") }

fn polyline(path: [Pixel]) -> Html { "<polyline points=\"{coordinates(path)}\"/>\n" }

// Draws the grid, the primitive circle and a tick, all at every ten degrees.
fn net() -> Html {
  var grid = List<Html>(), ticks = List<Html>()
  grid.push(polyline(pixels(great_circle(Plane { strike: 0, dip: 90 }))))
  for dip in 10..90 by 10 {
    for strike in [0, 180] {
      grid.push(polyline(pixels(great_circle(Plane { strike, dip }))))
    }
  }

  for degrees in 10..180 by 10 { grid.push(polyline(pixels(small_circle(degrees)))) }
  for degrees in 0..360 by 10 {
    outward = space.direction_from_degrees(F64(degrees))
    length = if degrees % 90 == 0 { 12.0 } else { 6.0 }
    ticks.push(polyline([net_radius, net_radius + length].map(distance => {
      Pixel { x: outward.x * distance, y: outward.y * distance }
    })))
  }

  """
    <g fill="none" stroke="#d9dee3" stroke-width="0.8">
    {grid}</g>
    <g fill="none" stroke="{pole_color}">
    <circle id="primitive" r="{number(net_radius)}" stroke-width="1.6"/>
    {ticks}</g>
    <g text-anchor="middle" font-size="17">
    <text y="-319" font-weight="bold">N</text><text x="326" y="6">E</text>
    <text y="331">S</text><text x="-328" y="6">W</text>
    </g>
    """
}

fn pole_marker(at: Pixel) -> Html {
  """
    <circle cx="{number(at.x)}" cy="{number(at.y)}" r="3.2" fill-opacity="0.7"/>

    """
}

fn girdle_line(path: [Pixel]) -> Html {
  """
    <polyline points="{coordinates(path)}" fill="none" stroke="{fitted_color}" stroke-width="2"/>
    """
}

// This is hollow and the larger of the two, so that both show when the axes are the same.
fn true_marker(at: Pixel) -> Html {
  """
    <circle cx="{number(at.x)}" cy="{number(at.y)}" r="10" fill="none" stroke="{true_color}" stroke-width="2.5"/>
    """
}

fn recovered_marker(at: Pixel) -> Html {
  """
    <path transform="translate({number(at.x)} {number(at.y)})" d="M0 -7L7 0L0 7L-7 0Z" fill="{fitted_color}" stroke="white"/>
    """
}

fn legend(fold: Fold, seed: u64, pole_count: Int, fitted: Girdle) -> Html {
  symbol = Pixel { x: 0.0, y: 0.0 }
  stroke = girdle_line([Pixel { x: -12.0, y: 0.0 }, Pixel { x: 12.0, y: 0.0 }])
  """
    <g id="legend">
    {legend_entry(-335, 370, pole_marker(symbol), "Poles to bedding: {pole_count}")}
    {legend_entry(-335, 400, stroke, "Best-fit girdle: {fitted.plane}")}
    {legend_entry(30, 370, true_marker(symbol), "True axis: {fold.axis}")}
    {legend_entry(30, 400, recovered_marker(symbol), "Recovered axis: {fitted.axis}")}
    <text y="438" text-anchor="middle">{verdict(fitted.gap_from(fold.axis))}</text>
    {settings_line(fold, seed)}
    </g>
    """
}

fn verdict(gap: Gap) -> Html {
  if not gap.is_too_wide() { return "The two axes are {gap} apart." }
  "The two axes are {gap} apart, so these readings don't give back the fold."
}

// Every digit is needed to make the exercise again, so a long line is made smaller to fit the page.
fn settings_line(fold: Fold, seed: u64) -> Html {
  shape = "Wavelength {fold.wavelength} m, amplitude {fold.amplitude} m"
  settings = "{shape}, roughness {fold.roughness}°, seed {seed}"
  font_size = min(13.0, (text_room / (F64(settings.char_count()) * digit_width)).floor())
  """
    <text y="462" text-anchor="middle" font-size="{font_size}" fill="#5b6770">{settings}</text>
    """
}

fn legend_entry(x: Int, y: Int, symbol: Html, label: Str) -> Html {
  """
    <g transform="translate({x} {y})">{symbol}<text x="22" y="5">{label}</text></g>
    """
}
