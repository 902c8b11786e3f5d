// The ways in which an exercise can mislead, though it's still made. Each one's limit and words
// are here, for both the key and standard error.
import markup
import ./classification { classify, readings_interlimb_angle }
import ./girdle { Gap }
import ./orientation { Degrees }
import ./surface { Fold }
import ./survey { Station }

pub type Warning =
  | poor_axis(gap: Gap)
  | missed_limb(found: Degrees, on_key: Degrees)  // These are interlimb angles.
  | looped_layer(station: Int)                    // Stations count from 1.

// Returns true if the gap is shown as over 10.0°. A student's correct work would then look wrong.
fn is_too_wide(gap: Gap) -> Bool { gap.degrees >= 10.05 }

// How many degrees the readings' interlimb angle may exceed the key's by.
const max_excess = 20

// Returns the warnings that are due, in the order that they're given.
pub fn find(fold: Fold, stations: [Station], gap: Gap) -> List<Warning> uses nothing {
  claim result.count(warning => warning is :poor_axis(_)) == if is_too_wide(gap) { 1 } else { 0 }
  claim if is_too_wide(gap) { identical(result[0], :poor_axis(gap)) }

  // Only a fold with an axial dip gets any other warning.
  claim if fold.lean is none { result.all(warning => warning is :poor_axis(_)) }
  claim if fold.lean is not none {
    result.any(warning => warning is :missed_limb(_, _))
      == (readings_interlimb_angle(stations, fold) - classify(fold).interlimb_angle > 20)
  }

  // A loop is named at its first station.
  claim if fold.lean is not none {
    result.any(warning => warning is :looped_layer(_))
      == stations.any(station => station.is_in_loop)
  }

  claim every warning in result {
    if warning is :looped_layer(number) {
      1 <= number <= stations.size
        and stations[number - 1].is_in_loop
        and not stations[..number - 1].any(station => station.is_in_loop)
    }
  }

  var warnings = List<Warning>()
  if is_too_wide(gap) { warnings.push(:poor_axis(gap)) }
  if fold.lean is none { return warnings }

  (found, on_key) = (readings_interlimb_angle(stations, fold), classify(fold).interlimb_angle)
  if found - on_key > max_excess { warnings.push(:missed_limb(found, on_key)) }
  if stations.find_where(station => station.is_in_loop) is some(index) {
    warnings.push(:looped_layer(index + 1))
  }

  warnings
}

// Returns the line for standard error, with its advice.
pub fn Warning.message(self) -> Text { "the {@problem()}. Try {@remedy()}" }

// Returns its sentence on the key.
pub fn Warning.remark(self) -> Html {
  match self {
    :poor_axis(gap) => "The two axes are {gap} apart, so these readings don't give back the fold."
    :missed_limb(_, _) | :looped_layer(_) => "The {@problem()}."
  }
}

fn Warning.problem(self) -> Text {
  match self {
    :poor_axis(gap) => "recovered axis is {gap} from the true one"
    :missed_limb(found, on_key) => "readings give an interlimb angle of {found}°, not {on_key}°"
    :looped_layer(station) => "layer loops through itself at station {station}"
  }
}

fn Warning.remedy(self) -> Str {
  match self {
    :poor_axis(_) =>
      "more stations, less roughness or an amplitude nearer a quarter of the wavelength"
    :missed_limb(_, _) => "more stations"
    :looped_layer(_) => "less roughness or a smaller amplitude"
  }
}
