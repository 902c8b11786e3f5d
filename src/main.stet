// The command: reads the options, makes the exercise, saves it and reports how that went.

// This covers every module. It makes the prover show that no strike or dip is ever out of range.
must only panic explicitly

import cli
import file_details
import io
import system
import ./exercise { NoGirdle }
import ./girdle
import ./options { Options, with_station_limit }
import ./saving/outputs { Outputs, SaveFailure }
import ./warnings { Warning }

// Makes and saves the exercise, and returns its warnings.
fn run(options: Options) -> List<Warning> uses files, file_details.resolve_link, Stdout {
  // Nothing is saved or printed unless the readings have a girdle.
  claim before Outputs.save(_, _, _) { girdle.fit returned some(_) }
  claim never uses files except [Outputs.save, files.read]
  claim never uses Stdout except [Outputs.save]

  claim if succeeds { last warnings.find returned due and identical(due, result) }

  outputs = options.outputs()
  outputs.check_separate()
  made = exercise.make(options.fold(), options.stations, options.seed, options.notation)
  outputs.save(made.notebook, made.stereonet)
  made.warnings
}

fn warn(warning: Warning) {
  Log.line(system.unquoted_line("outcrop: warning: {warning.message()}"))
}

pub fn main() -> u8
    uses files, file_details.resolve_link, Stdout, settings, Console, Log, Exit.quit {
  // Apart from help, errors and warnings, all output is `run`'s, so its claims cover the
  // command.
  claim never uses files except [run]
  claim never uses Stdout except [run, cli.read, cli.report]

  // Once the exercise is made, each of its warnings is given, in order. There are no others.
  claim before warn(warning) {
    last run returned due
      and warn.calls.size < due.size
      and identical(due[warn.calls.size], warning)
  }

  claim every run(_) returned due { warn.calls.size == due.size }

  options = cli.read<Options>("outcrop") catch e { return cli.report(with_station_limit(e)) }
  due = run(options) catch e {
    return match e {
      NoGirdle(problem) => io.report(1, "outcrop: {problem}")
      SaveFailure(failure) if failure is :same_file =>
        cli.report(cli.invalid("outcrop", "{failure}"))
      SaveFailure(failure) => io.report(3, "outcrop: {failure}")
      io.Error(cause) => io.report(3, "outcrop: couldn't write {cause}")
    }
  }

  for warning in due { warn(warning) }
  0
}
