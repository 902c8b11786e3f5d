// The command: reads the options, surveys the fold and saves what it made.

// This covers every module. It makes the prover show that no strike or dip is ever out of range.
must only panic explicitly

import cli
import file_changes
import file_details
import io
import system
import ./backup { Backup }
import ./girdle
import ./notebook { Notation }
import ./orientation { Azimuth, Inclination, Line }
import ./permission
import ./stereonet
import ./surface { Fold, Lean, Meters, Roughness, Side, is_low_enough }
import ./survey
import ./warnings { Warning }

// Measures strike and dip on a synthetic fold. Prints a field notebook, and saves a stereonet.
data Options {
  trend: Azimuth = 40,  // the fold axis's trend, 0 to 359
  plunge: Inclination = 20,  // the fold axis's plunge, 0 to 90
  axial_dip: Inclination?,  // the axial plane's dip, from the plunge to 90. Adds the way up
  axial_side: Side?,  // where that plane dips, looking along the trend (right by default)
  wavelength: Meters = 100.0,  // from crest to crest
  amplitude: Meters = 20.0,  // half the height from trough to crest
  roughness: Roughness = 5.0,  // how far bumps typically tilt the bedding
  stations: StationCount = 50,  // how many readings to take
  seed: u64 = 1,  // chooses the bumps and the stations
  notation: Notation = :strike,  // how the notebook gives the bedding: strike or dip-direction
  notebook: cli.File?,  // save the notebook here instead of printing it
  stereonet: cli.File?,  // save the SVG here instead of in stereonet.svg
}
  where is_low_enough(amplitude, wavelength),
    "--amplitude must be at most ten million (10000000) wavelengths",
    if axial_dip is some(dip) { dip >= plunge },
    "--axial-dip can't be less than --plunge, since the axial plane holds the axis",
    axial_side is none or axial_dip is not none, "--axial-side needs --axial-dip"

Options is cli.Cli {
  trend as "--trend DEGREES",
  plunge as "--plunge DEGREES",
  axial_dip as "--axial-dip DEGREES",
  axial_side as "--axial-side SIDE",
  wavelength as "--wavelength METERS",
  amplitude as "--amplitude METERS",
  roughness as "--roughness DEGREES",
  stations as "--stations COUNT",
  notation as "--notation NAME"
}

type StationCount = Int
  where it >= 2, "must be at least 2, since a girdle takes two poles",
    it <= survey.max_stations, "must be at most 1000000"

// A count that doesn't fit in an Int is refused before StationCount's messages can apply.
fn with_station_limit(take refusal: cli.Error) -> cli.Error {
  if not "{refusal}".contains("--stations is out of range") { return refusal }
  cli.invalid("outcrop", "--stations: must be from 2 to {survey.max_stations}")
}

fn Options.fold(self) -> Fold {
  // allow(slow-guard): it reads two numbers, once in a run.
  Fold {
    axis: Line { trend: @trend, plunge: @plunge },
    wavelength: @wavelength,
    amplitude: @amplitude,
    roughness: @roughness,
    lean: @axial_dip.map(dip => Lean { dip, side: @axial_side else :right }),
  }
}

// The ways that a run can fail, apart from its options and a plain io.Error.
type Failure =
  | no_girdle
  | same_file
  | mixed_pair(cause: io.Error)    // A new notebook is left beside the old key.
  | unknown_pair(cause: io.Error)  // That may be so, but the disk won't say.

// Returns true if both names lead to one file or pipe, which may not exist yet.
fn is_one_place(first: Path, second: Path) -> Bool {
  // Full paths are only compared as a last resort, since a pipe such as >(command) has none.
  if io.exists(first) or io.exists(second) { return io.is_same_file(first, second) }
  io.is_within(first, second) and io.is_within(second, first)
}

// Returns true if standard output is redirected to this file. Saving the file would then lose
// what's printed, which can't happen with a pipe or a terminal.
fn is_printing_to(path: Path) -> Bool {
  io.is_same_file("/dev/stdout", path) and io.stat(path)?.kind == :file
}

// Returns true if a write to `path` replaces or creates an ordinary file, perhaps through a link.
fn is_replaceable(path: Path) -> Bool {
  // A link to a standard stream is denied here, and a descriptor such as /dev/fd/3 stays a link.
  target = file_details.resolve_link(path) catch io.Error { reason: :denied | :invalid, .. } {
    return false
  }

  io.stat_no_follow(target)?.kind is none | some(:file)
}

fn is_pipe_or_device(path: Path) -> Bool {
  io.stat(path)?.kind is some(:pipe | :socket | :char_device)
}

// Saves both files, or leaves both as they were if either can't be written. If it can do neither,
// its failure says so.
fn save_both(key_path: Path, key: Str, notes_path: Path, notes: Str) {
  claim never uses files except [save_in_turn, Backup.of, Backup.put_back, files.read]
  claim before Backup.put_back(_, _) { save_in_turn failed }

  (old_key, old_notes) = (io.stat(key_path), Backup.of(notes_path))
  save_in_turn(key_path, key, notes_path, notes) catch io.Error(cause) {
    // Either save may have failed after its file was in place, though not for a lack of permission.
    // So look at what's there, and put the notebook back if it alone has changed.
    is_mixed = (not old_notes.is_unchanged(notes_path)
        and (cause.reason == :denied or io.stat(key_path) == old_key)
        and not old_notes.put_back(notes_path)) catch _ {
      fail Failure.unknown_pair(cause)
    }

    if is_mixed { fail Failure.mixed_pair(cause) }
    fail cause
  }
}

// Saves the notebook and then the key, once both have been written out.
fn save_in_turn(key_path: Path, key: Str, notes_path: Path, notes: Str) {
  // The notebook isn't touched until the key's draft is on the disk.
  claim before io.save_or_print(_, _) { file_changes.Writer.sync returned _ }
  claim before file_changes.Writer.sync(_) { file_changes.Writer.add returned _ }
  claim never uses files except [
    file_changes.save_by_writer,
    file_changes.Writer.add,
    file_changes.Writer.sync,
    io.save_or_print,
    io.remove,
    files.read,
  ]

  // A file is only removed if it's the one that has just been saved under both names.
  claim before io.remove(_, _) { io.save_or_print returned _ and is_one_place returned true }

  // The key is written out under a hidden name, and only takes its own once this closure returns.
  file_changes.save_by_writer(key_path, draft => {
    draft.add(key)
    draft.sync()  // Otherwise a full disk might only show after the notebook has been replaced.
    io.save_or_print(notes_path, add => add(notes))

    // Some second names for a file, such as a link to it, only show once the file exists.
    if is_one_place(notes_path, key_path) {
      io.remove(file_details.resolve_link(notes_path))
      fail Failure.same_file
    }
  })
}

// Makes the exercise, and returns its warnings. With no clock and no unseeded random numbers, the
// same options give the same exercise.
fn run(options: Options) -> List<Warning> uses files, file_details.resolve_link, Stdout {
  // Nothing is saved or printed unless the readings have a girdle.
  claim before io.save_or_print(_, _) { girdle.fit returned some(_) }
  claim before save_both(_, _, _, _) { girdle.fit returned some(_) }
  claim before permission.check(_) { girdle.fit returned some(_) }
  claim never uses files except [io.save_or_print, save_both, permission.check, files.read]
  claim never uses Stdout except [io.save_or_print]

  // Two files are only saved together once each has passed the check of its permission.
  claim before save_both(key_path, _, notes_path, _) {
    permission.check(key_path) returned _ and permission.check(notes_path) returned _
  }

  claim if succeeds { last warnings.find returned due and identical(due, result) }

  notebook_path = options.notebook?.path()
  stereonet_path = options.stereonet?.path() else "stereonet.svg"
  if notebook_path is some(path) and is_one_place(path, stereonet_path) { fail Failure.same_file }
  if notebook_path is none and is_printing_to(stereonet_path) { fail Failure.same_file }

  fold = options.fold()
  stations = survey.measure(fold, options.stations, options.seed)
  best = girdle.fit(stations.map(station => station.bedding)) else fail Failure.no_girdle
  fitted = best.toward(fold.axis.trend)
  due = warnings.find(fold, stations, fitted.gap_from(fold.axis))

  // The notebook takes the most memory to make, so the drawing isn't held meanwhile.
  notes = notebook.write(stations, fold.wavelength, options.notation)
  quote = notebook.quote_first(stations[0], fold.wavelength)
  remarks = [quote] + due.filter_map(warning => warning.remark())
  key = stereonet.draw(fold, options.seed, stations, fitted, remarks)
  if notebook_path is some(path) {
    permission.check(stereonet_path)
    permission.check(path)
  }

  if notebook_path is some(path)
      and is_replaceable(stereonet_path)
      and not is_pipe_or_device(path) {
    save_both(stereonet_path, key, path, notes)
  } else {
    // The stereonet goes first, so that it's saved even if the notebook is piped to `head`.
    io.save_or_print(stereonet_path, add => add(key))
    io.save_or_print(notebook_path, add => add(notes))
  }

  due
}

fn warn(warning: Warning) {
  Log.line(system.unquoted_line("outcrop: warning: {warning.message()}"))
}

fn main() -> u8 uses files, file_details.resolve_link, Stdout, settings, Console, Log, Exit.quit {
  // Apart from help, errors and warnings, all output is `run`'s, so its claims cover the
  // command.
  claim never uses files except [run]
  claim never uses Stdout except [run, cli.read, cli.report]

  // Once the exercise is made, each of its warnings is given, in order. There are no others.
  claim before warn(warning) {
    last run returned due
      and warn.calls.size < due.size
      and identical(due[warn.calls.size], warning)
  }

  claim every run(_) returned due { warn.calls.size == due.size }

  options = cli.read<Options>("outcrop") catch e { return cli.report(with_station_limit(e)) }
  due = run(options) catch e {
    return match e {
      Failure(:no_girdle) => io.report(
        1,
        "outcrop: these readings have no single best girdle. Try more stations, less roughness or an amplitude nearer the wavelength",
      )
      Failure(:same_file) =>
        cli.report(cli.invalid("outcrop", "the notebook and the stereonet need separate files"))
      Failure(:mixed_pair(cause)) => io.report(
        3,
        "outcrop: couldn't write {cause}. The notebook is new, and doesn't go with the old stereonet",
      )
      Failure(:unknown_pair(cause)) => io.report(
        3,
        "outcrop: couldn't write {cause}. The notebook may be new, and not go with the stereonet",
      )
      io.Error(reason) => io.report(3, "outcrop: couldn't write {reason}")
    }
  }

  for warning in due { warn(warning) }
  0
}
