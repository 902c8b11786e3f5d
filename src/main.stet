// The command: reads the options, surveys the fold and saves what it made.

// This covers every module. It makes the prover show that no strike or dip is ever out of range.
must only panic explicitly

import cli
import file_details
import io
import system
import ./girdle
import ./notebook { Notation }
import ./orientation { Azimuth, Inclination, Line }
import ./saving/outputs { Outputs, SaveFailure }
import ./stereonet
import ./surface { Fold, Lean, Meters, Roughness, Side, is_low_enough }
import ./survey
import ./warnings { Warning }

// Measures strike and dip on a synthetic fold. Prints a field notebook, and saves a stereonet.
data Options {
  trend: Azimuth = 40,  // the fold axis's trend, 0 to 359
  plunge: Inclination = 20,  // the fold axis's plunge, 0 to 90
  axial_dip: Inclination?,  // the axial plane's dip, from the plunge to 90. Adds the way up
  axial_side: Side?,  // where that plane dips, looking along the trend (right by default)
  wavelength: Meters = 100.0,  // from crest to crest
  amplitude: Meters = 20.0,  // half the height from trough to crest
  roughness: Roughness = 5.0,  // how far bumps typically tilt the bedding
  stations: StationCount = 50,  // how many readings to take
  seed: u64 = 1,  // chooses the bumps and the stations
  notation: Notation = :strike,  // how the notebook gives the bedding: strike or dip-direction
  notebook: cli.File?,  // save the notebook here instead of printing it
  stereonet: cli.File?,  // save the SVG here instead of in stereonet.svg
}
  where is_low_enough(amplitude, wavelength),
    "--amplitude must be at most ten million (10000000) wavelengths",
    if axial_dip is some(dip) { dip >= plunge },
    "--axial-dip can't be less than --plunge, since the axial plane holds the axis",
    axial_side is none or axial_dip is not none, "--axial-side needs --axial-dip"

Options is cli.Cli {
  trend as "--trend DEGREES",
  plunge as "--plunge DEGREES",
  axial_dip as "--axial-dip DEGREES",
  axial_side as "--axial-side SIDE",
  wavelength as "--wavelength METERS",
  amplitude as "--amplitude METERS",
  roughness as "--roughness DEGREES",
  stations as "--stations COUNT",
  notation as "--notation NAME"
}

type StationCount = Int
  where it >= 2, "must be at least 2, since a girdle takes two poles",
    it <= survey.max_stations, "must be at most 1000000"

// A count that doesn't fit in an Int is refused before StationCount's messages can apply.
fn with_station_limit(take refusal: cli.Error) -> cli.Error {
  if not "{refusal}".contains("--stations is out of range") { return refusal }
  cli.invalid("outcrop", "--stations: must be from 2 to {survey.max_stations}")
}

fn Options.fold(self) -> Fold {
  // allow(slow-guard): it reads two numbers, once in a run.
  Fold {
    axis: Line { trend: @trend, plunge: @plunge },
    wavelength: @wavelength,
    amplitude: @amplitude,
    roughness: @roughness,
    lean: @axial_dip.map(dip => Lean { dip, side: @axial_side else :right }),
  }
}

fn Options.outputs(self) -> Outputs {
  Outputs {
    notebook_path: @notebook?.path(),
    stereonet_path: @stereonet?.path() else "stereonet.svg",
  }
}

type NoGirdle {}

// Makes the exercise, and returns its warnings. With no clock and no unseeded random numbers, the
// same options give the same exercise.
fn run(options: Options) -> List<Warning> uses files, file_details.resolve_link, Stdout {
  // Nothing is saved or printed unless the readings have a girdle.
  claim before Outputs.save(_, _, _) { girdle.fit returned some(_) }
  claim never uses files except [Outputs.save, files.read]
  claim never uses Stdout except [Outputs.save]

  claim if succeeds { last warnings.find returned due and identical(due, result) }

  outputs = options.outputs()
  outputs.check_separate()

  fold = options.fold()
  stations = survey.measure(fold, options.stations, options.seed)
  best = girdle.fit(stations.map(station => station.bedding)) else fail NoGirdle {}
  fitted = best.toward(fold.axis.trend)
  due = warnings.find(fold, stations, fitted.gap_from(fold.axis))

  // The notebook takes the most memory to make, so the drawing isn't held meanwhile.
  notes = notebook.write(stations, fold.wavelength, options.notation)
  quote = notebook.quote_first(stations[0], fold.wavelength)
  remarks = [quote] + due.filter_map(warning => warning.remark())
  key = stereonet.draw(fold, options.seed, stations, fitted, remarks)
  outputs.save(notes, key)
  due
}

fn warn(warning: Warning) {
  Log.line(system.unquoted_line("outcrop: warning: {warning.message()}"))
}

fn main() -> u8 uses files, file_details.resolve_link, Stdout, settings, Console, Log, Exit.quit {
  // Apart from help, errors and warnings, all output is `run`'s, so its claims cover the
  // command.
  claim never uses files except [run]
  claim never uses Stdout except [run, cli.read, cli.report]

  // Once the exercise is made, each of its warnings is given, in order. There are no others.
  claim before warn(warning) {
    last run returned due
      and warn.calls.size < due.size
      and identical(due[warn.calls.size], warning)
  }

  claim every run(_) returned due { warn.calls.size == due.size }

  options = cli.read<Options>("outcrop") catch e { return cli.report(with_station_limit(e)) }
  due = run(options) catch e {
    return match e {
      NoGirdle(_) => io.report(
        1,
        "outcrop: these readings have no single best girdle. Try more stations, less roughness or an amplitude nearer the wavelength",
      )
      SaveFailure(:same_file) =>
        cli.report(cli.invalid("outcrop", "the notebook and the stereonet need separate files"))
      SaveFailure(:mixed_pair(cause)) => io.report(
        3,
        "outcrop: couldn't write {cause}. The notebook is new, and doesn't go with the old stereonet",
      )
      SaveFailure(:unknown_pair(cause)) => io.report(
        3,
        "outcrop: couldn't write {cause}. The notebook may be new, and not go with the stereonet",
      )
      io.Error(reason) => io.report(3, "outcrop: couldn't write {reason}")
    }
  }

  for warning in due { warn(warning) }
  0
}
