// The terms in which the package's promises are claimed. None of them runs.

import ./snapshot { Settings }

// Whether a phone may end up with `value` for a reading. None is offline.
pub spec fn is_faithful(value: i32?, reading: i32?, settings: Settings) -> Bool {
  exact = reading else return value is none
  near = value else return false
  -Int(settings.tolerance) <= near - exact <= settings.tolerance
    and every threshold in settings.thresholds { (near >= threshold) == (exact >= threshold) }
}

// Whether a value, if there is one, is from the round's lowest reading to its highest.
pub spec fn is_among(value: i32?, readings: [i32?]) -> Bool {
  number = value else return true
  (any reading in readings { reading is some(low) and low <= number })
    and any reading in readings { reading is some(high) and high >= number }
}
