// The command: reads the options, surveys the fold and saves what it made.
import cli
import io
import ./notebook
import ./orientation { Azimuth, Inclination, Line }
import ./surface { Fold, Meters, Roughness }
import ./survey

// Makes a field notebook of strikes and dips, measured on a synthetic fold whose axis you choose.
data Options {
  trend: Azimuth = 40,          // the fold axis's trend, 0 to 359
  plunge: Inclination = 20,     // the fold axis's plunge, 0 to 90
  wavelength: Meters = 100.0,   // from crest to crest
  amplitude: Meters = 20.0,     // half the height from trough to crest
  roughness: Roughness = 5.0,   // how far bumps typically tilt the bedding
  stations: StationCount = 50,  // how many readings to take
  seed: u64 = 1,                // chooses the bumps and the stations
  notebook: cli.File?,          // save the notebook here instead of printing it
}

Options is cli.Cli {
  trend as "--trend DEGREES",
  plunge as "--plunge DEGREES",
  wavelength as "--wavelength METERS",
  amplitude as "--amplitude METERS",
  roughness as "--roughness DEGREES",
  stations as "--stations COUNT"
}

type StationCount = Int where it >= 2, "must be at least 2, since a girdle takes two poles"

fn Options.fold(self) -> Fold {
  Fold {
    axis: Line { trend: @trend, plunge: @plunge },
    wavelength: @wavelength,
    amplitude: @amplitude,
    roughness: @roughness,
  }
}

fn main() -> u8 {
  options = cli.read<Options>("outcrop") catch e { return cli.report(e) }
  stations = survey.measure(options.fold(), options.stations, options.seed)
  text = notebook.write(stations, options.wavelength)
  io.save_or_print(options.notebook?.path(), add => add(text)) catch e {
    return io.report(3, "outcrop: couldn't write the notebook: {e}")
  }

  0
}
