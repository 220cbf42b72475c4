// The terms in which the package's promises are claimed. None of them runs.

import ./details { is_predicted }
import ./network { Network }
import ./snapshot { Estimate, Settings }

// Whether a phone may end up with `value` for a reading. None is offline.
pub spec fn is_faithful(value: i32?, reading: i32?, settings: Settings) -> Bool {
  exact = reading else return value is none
  near = value else return false
  -Int(settings.tolerance) <= near - exact <= settings.tolerance
    and every threshold in settings.thresholds { (near >= threshold) == (exact >= threshold) }
}

// Whether a value, if there is one, is from the round's lowest reading to its highest.
pub spec fn is_among(value: i32?, readings: [i32?]) -> Bool {
  number = value else return true
  (any reading in readings { reading is some(low) and low <= number })
    and any reading in readings { reading is some(high) and high >= number }
}

// What a phone may predict from, in the order of the slots.
pub spec fn usable(net: Network, estimates: [Estimate]) -> List<i32?> {
  require estimates.size == net.monitor_count()

  net.layout.monitors.map(monitor => {
    if estimates[monitor] is :guess(value) | :settled(value) { some(value) } else { none }
  })
}

// Whether each guess is predicted from what else is shown, leaving out offline monitors and spikes.
pub spec fn guesses_are_predicted(net: Network, estimates: [Estimate]) -> Bool {
  estimates.size == net.monitor_count() and every slot, monitor in net.layout.monitors {
    if estimates[monitor] is :guess(guess) {
      is_predicted(net.layout.links[slot], usable(net, estimates)[..slot], guess)
    }
  }
}
