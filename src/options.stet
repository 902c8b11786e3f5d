// The command line, and what it asks for.
import cli
import ./notebook { Notation }
import ./orientation { Azimuth, Inclination, Line }
import ./saving/outputs { Outputs }
import ./surface { Fold, Lean, Meters, Roughness, Side, is_low_enough }
import ./survey

// Measures strike and dip on a synthetic fold. Prints a field notebook, and saves a stereonet.
pub data Options {
  trend: Azimuth = 40,  // the fold axis's trend, 0 to 359
  plunge: Inclination = 20,  // the fold axis's plunge, 0 to 90
  axial_dip: Inclination?,  // the axial plane's dip, from the plunge to 90. Adds the way up
  axial_side: Side?,  // where that plane dips, looking along the trend (right by default)
  wavelength: Meters = 100.0,  // from crest to crest
  amplitude: Meters = 20.0,  // half the height from trough to crest
  roughness: Roughness = 5.0,  // how far bumps typically tilt the bedding
  stations: StationCount = 50,  // how many readings to take
  seed: u64 = 1,  // chooses the bumps and the stations
  notation: Notation = :strike,  // how the notebook gives the bedding: strike or dip-direction
  notebook: cli.File?,  // save the notebook here instead of printing it
  stereonet: cli.File?,  // save the SVG here instead of in stereonet.svg
}
  where is_low_enough(amplitude, wavelength),
    "--amplitude must be at most ten million (10000000) wavelengths",
    if axial_dip is some(dip) { dip >= plunge },
    "--axial-dip can't be less than --plunge, since the axial plane holds the axis",
    axial_side is none or axial_dip is not none, "--axial-side needs --axial-dip"

pub Options is cli.Cli {
  trend as "--trend DEGREES",
  plunge as "--plunge DEGREES",
  axial_dip as "--axial-dip DEGREES",
  axial_side as "--axial-side SIDE",
  wavelength as "--wavelength METERS",
  amplitude as "--amplitude METERS",
  roughness as "--roughness DEGREES",
  stations as "--stations COUNT",
  notation as "--notation NAME"
}

pub type StationCount = Int
  where it >= 2, "must be at least 2, since a girdle takes two poles",
    it <= survey.max_stations, "must be at most 1000000"

// A count that doesn't fit in an Int is refused before StationCount's messages can apply.
pub fn with_station_limit(take refusal: cli.Error) -> cli.Error {
  if not "{refusal}".contains("--stations is out of range") { return refusal }
  cli.invalid("outcrop", "--stations: must be from 2 to {survey.max_stations}")
}

pub fn Options.fold(self) -> Fold {
  // allow(slow-guard): it reads two numbers, once in a run.
  Fold {
    axis: Line { trend: @trend, plunge: @plunge },
    wavelength: @wavelength,
    amplitude: @amplitude,
    roughness: @roughness,
    lean: @axial_dip.map(dip => Lean { dip, side: @axial_side else :right }),
  }
}

pub fn Options.outputs(self) -> Outputs {
  Outputs {
    notebook_path: @notebook?.path(),
    stereonet_path: @stereonet?.path() else "stereonet.svg",
  }
}
