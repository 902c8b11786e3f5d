// Makes an exercise from a fold: the notebook, the stereonet and any warnings. It saves nothing.
import ./girdle
import ./notebook { Notation }
import ./stereonet { AnswerKey }
import ./surface { Fold }
import ./survey
import ./warnings { Warning }

pub data Exercise { notebook: Text, stereonet: Text, warnings: List<Warning> }

pub type NoGirdle {}

pub NoGirdle is Shown {
  fn text(self) -> LogLine {
    "these readings have no single best girdle. Try more stations, less roughness or an amplitude nearer the wavelength"
  }
}

// With no clock and no unseeded random numbers, the same arguments give the same exercise.
pub fn make(fold: Fold, count: Int, seed: u64, notation: Notation) -> Exercise uses nothing {
  require 1 <= count <= survey.max_stations

  claim if succeeds { girdle.fit returned some(_) }
  claim if succeeds {
    last warnings.find returned due and identical(due, result.warnings)
  }

  stations = survey.measure(fold, count, seed)
  best = girdle.fit(stations.map(station => station.bedding)) else fail NoGirdle {}
  fitted = best.toward(fold.axis.trend)
  gap = fitted.gap_from(fold.axis)
  due = warnings.find(fold, stations, gap)
  first_row = notebook.quote_first(stations[0], fold.wavelength)
  key = AnswerKey { fold, seed, stations, first_row, fitted, gap, warnings: due }

  // The notebook takes the most memory to make, so it's made first, with no drawing held meanwhile.
  Exercise {
    notebook: notebook.write(stations, fold.wavelength, notation),
    stereonet: stereonet.draw(key),
    warnings: due,
  }
}
