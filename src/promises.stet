// The terms in which the package's promises are claimed. None of them runs.

import ./contents { Settings }
import ./details { is_predicted }
import ./estimates { Estimate, Preview }
import ./framing { Framed }
import ./network { Network }
import ./round { Round }
import ./spikes { has_slot }

// Whether a phone may end up with `value` for a reading. None is offline.
pub spec fn is_faithful(value: i32?, reading: i32?, settings: Settings) -> Bool {
  exact = reading else return value is none
  near = value else return false
  -Int(settings.tolerance) <= near - exact <= settings.tolerance
    and every threshold in settings.thresholds { (near >= threshold) == (exact >= threshold) }
}

// Whether a value, if there is one, is from the round's lowest reading to its highest.
pub spec fn is_among(value: i32?, readings: [i32?]) -> Bool {
  number = value else return true
  (any reading in readings { reading is some(low) and low <= number })
    and any reading in readings { reading is some(high) and high >= number }
}

// Whether each estimate is true to its reading, and to the value that's `decoded` for it in the
// end.
pub spec fn is_true(preview: Preview?, decoded: [i32?], readings: [i32?]) -> Bool {
  is_true_within(preview, decoded, readings, readings)
}

// The same, for a round whose range is that of the numbers in `reach`.
pub spec fn is_true_within(
  preview: Preview?,
  decoded: [i32?],
  readings: [i32?],
  reach: [i32?],
) -> Bool {
  opaque
  shown = preview else return true
  shown.estimates.size == readings.size
    and decoded.size == readings.size
    and every monitor, reading in readings {
      match shown.estimates[monitor] {
        :offline => reading is none
        :guess(value) => reading is not none and not shown.is_final and is_among(value, reach)
        :settled(value) =>
          reading is not none and decoded[monitor] == value and is_among(value, reach)
        :spike(value) => reading == value and decoded[monitor] == value
      }
    }
}

// Whether a later preview shows all that an earlier one does, apart from its guesses.
pub spec fn changes_only_guesses(earlier: Preview?, later: Preview?) -> Bool {
  opaque
  early = earlier else return true
  late = later else return false
  late.estimates.size == early.estimates.size and every monitor, estimate in early.estimates {
    estimate is :guess(_) or late.estimates[monitor] == estimate
  }
}

// Whether a preview is of just the layers that end within the first `size` bytes.
pub spec fn has_whole_layers(shown: Preview?, sent: Framed, size: Int) -> Bool {
  opaque
  ends = sent.layer_ends
  some_layers = shown else return ends.size > 0 and size < ends[0]
  0 < some_layers.layers <= ends.size
    and ends[some_layers.layers - 1] <= size
    and (some_layers.layers == ends.size or size < ends[some_layers.layers])
    and some_layers.is_final == (some_layers.layers == ends.size)
    and some_layers.is_final == (size == sent.bytes.size)
}

// What a phone may predict from, in the order of the slots.
pub spec fn usable(net: Network, estimates: [Estimate]) -> List<i32?> {
  require estimates.size == net.monitor_count()

  net.layout.monitors.map(monitor => {
    if estimates[monitor] is :guess(value) | :settled(value) { some(value) } else { none }
  })
}

// Whether each guess is predicted from what else is shown, and so from no offline monitor, spike
// or dip.
pub spec fn guesses_are_predicted(net: Network, estimates: [Estimate]) -> Bool {
  estimates.size == net.monitor_count() and every slot, monitor in net.layout.monitors {
    if estimates[monitor] is :guess(guess) {
      is_predicted(net.layout.links[slot], usable(net, estimates)[..slot], guess)
    }
  }
}

// Whether a phone holds a round of this network whose number is as high or higher.
pub spec fn is_stale(net: Network, held: Round?, number: u64) -> Bool {
  held is some(round) and round.is_of(net) and number <= round.number
}

// A monitor's value in the round that a phone holds, if that's of this network.
pub spec fn held_value(net: Network, held: Round?, monitor: Size) -> i32? {
  if held is some(round) and round.is_of(net) and monitor < round.values.size {
    round.values[monitor]
  } else {
    none
  }
}

// Whether a message with this number is meant for a phone that holds `held`. With no base, it's a
// full message.
pub spec fn is_meant_for(net: Network, held: Round?, base: Round?, number: u64) -> Bool {
  if base is none { not is_stale(net, held, number) } else { held == base }
}

// Whether a phone's round can't be told from an update's base, as it has the same number, network
// and digest.
pub spec fn may_be(held: Round?, base: Round) -> Bool {
  round = held else return false
  round.number == base.number
    and round.fingerprint == base.fingerprint
    and round.values.size == base.values.size
    and round.digest == base.digest
}

pub spec fn is_round_of(round: Round, net: Network) -> Bool { round.is_of(net) }

// Whether a round has a monitor as a spike or a dip.
pub spec fn is_spike_or_dip(round: Round, net: Network, monitor: Size) -> Bool {
  monitor < net.slots.size and has_slot(round.contents.outline.spikes, net.slots[monitor])
}
