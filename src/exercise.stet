// Makes an exercise from a fold: the notebook, the stereonet and any warnings. It saves nothing.
import ./girdle
import ./notebook { Notation }
import ./stereonet
import ./surface { Fold }
import ./survey
import ./warnings { Warning }

pub data Exercise { notebook: Text, stereonet: Text, warnings: List<Warning> }

pub type NoGirdle {}

pub NoGirdle is Shown {
  fn text(self) -> LogLine {
    "these readings have no single best girdle. Try more stations, less roughness or an amplitude nearer the wavelength"
  }
}

// With no clock and no unseeded random numbers, the same arguments give the same exercise.
pub fn make(fold: Fold, count: Int, seed: u64, notation: Notation) -> Exercise uses nothing {
  require 1 <= count <= survey.max_stations

  claim if succeeds { girdle.fit returned some(_) }
  claim if succeeds {
    last warnings.find returned due and identical(due, result.warnings)
  }

  stations = survey.measure(fold, count, seed)
  best = girdle.fit(stations.map(station => station.bedding)) else fail NoGirdle {}
  fitted = best.toward(fold.axis.trend)
  due = warnings.find(fold, stations, fitted.gap_from(fold.axis))
  quote = notebook.quote_first(stations[0], fold.wavelength)
  remarks = [quote] + due.filter_map(warning => warning.remark())

  // The notebook takes the most memory to make, so it's made first, with no drawing held meanwhile.
  Exercise {
    notebook: notebook.write(stations, fold.wavelength, notation),
    stereonet: stereonet.draw(fold, seed, stations, fitted, remarks),
    warnings: due,
  }
}
