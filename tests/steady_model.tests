// Compares steady rounds with the rules in plain words, over runs of rounds.

import airwave { Estimate, Message, Network, Round, Settings }
import random
import ./phone { last_look, message_previews }
import ./scenes { Monitor, network_of, readings_of, settings_of, street_grid }

fn is_true_to(value: i32?, reading: i32?, settings: Settings) -> Bool {
  (near, exact) = (value else return false, reading else return false)
  (Int(near) - exact).abs() <= settings.tolerance
    and settings.thresholds.all(threshold => (near >= threshold) == (exact >= threshold))
}

// Checks a steady round's values, and all that a phone shows as it arrives in full or from `base`.
fn checked(
  network: Network,
  readings: [i32?],
  settings: Settings,
  previous: Round,
  base: Round,
) -> Round {
  round = Round.steady(network, readings, settings, previous.number + 1, previous)
  halved =
    Round.new(network, readings, Settings { ..settings, tolerance: settings.tolerance / 2 }, 0)
  in_snapshot = last_look(network, readings, settings)

  // This is what the round's range has to take in, apart from its spikes and dips.
  var reach = List<i32>()
  for monitor, value in round.values {
    reading = readings[monitor]
    if reading is none or in_snapshot[monitor] is :spike(_) {
      expect value == reading
      continue
    }

    expect is_true_to(value, reading, settings)
    is_kept = is_true_to(previous.values[monitor], reading, settings)
    expect value == if is_kept { previous.values[monitor] } else { halved.values[monitor] }
    reach.extend([reading, value].filter_map(number => number))
  }

  full = airwave.encode_full(network, round)
  update = airwave.encode_update(network, base, round)
  expect_layers(network, none, full, round, in_snapshot, reach)
  expect_layers(network, base, update, round, in_snapshot, reach)
  expect Round.from_bytes(network, round.to_bytes(network)) == round
  round
}

fn expect_layers(
  network: Network,
  held: Round?,
  message: Message,
  round: Round,
  in_snapshot: [Estimate],
  reach: [i32],
) {
  expect airwave.receive(network, held, message.bytes) == round
  (lowest, highest) = (reach.min() else 0, reach.max() else 0)
  placements = network.placements()
  for layer, preview in message_previews(network, held, message) {
    for monitor, estimate in preview.shown.estimates {
      if in_snapshot[monitor] is :offline | :spike(_) {
        expect estimate == in_snapshot[monitor]
      } else if placements[monitor].layer <= layer {
        expect estimate is :settled(value) and round.values[monitor] == value
      } else {
        expect estimate is :guess(value) and lowest <= value <= highest
      }
    }
  }
}

test "a steady round follows the rules for any readings and settings" (
  monitors: List<Monitor>,
  former: Settings,
  settings: Settings,
) {
  network = network_of(monitors)
  previous = Round.new(network, monitors.map(monitor => monitor.past), former, 0)
  _ = checked(network, readings_of(monitors), settings, previous, previous)
}

data Turn { tolerance: u8, spike_height: u8, thresholds: [i8; 3], is_steady: Bool, rounds_back: u8 }

test "steady rounds follow the rules as readings and settings change, whichever a phone holds" (
  turns: [Turn; 8],
  seed: u32,
) {
  network = street_grid()
  var rng = random.new(seed)
  var levels = List.filled_by(300, _ => rng.between(-40, 40))
  first = levels.map(level => some(i32(level)))
  var rounds = [Round.new(network, first, settings_of(10, []), 0)].list()
  for turn in turns {
    for edit level in levels { level += rng.between(-6, 6) }
    readings = levels.map(level => if rng.chance(0.1) { none } else { some(i32(level)) })
    settings = Settings {
      tolerance: turn.tolerance % 32,
      thresholds: turn.thresholds.map(threshold => i32(threshold)),
      spike_height: turn.spike_height,
    }

    previous = rounds[rounds.size - 1]
    base = rounds[rounds.size - 1 - turn.rounds_back % rounds.size]
    rounds.push(
      if turn.is_steady {
        checked(network, readings, settings, previous, base)
      } else {
        Round.new(network, readings, settings, previous.number + 1)
      }
    )
  }
}

test "a steady round follows the rules for the most extreme readings, side by side" {
  network = street_grid()
  (low, high) = (i32.min_value(), i32.max_value())
  extremes: List<i32> = [low, high, low + 1, high - 1, 0, low + 2, high - 2]
  tolerance = u32(each(0, 1, 2, 1_000, 1 << 31, (1 << 32) - 1))
  settings = Settings { tolerance, thresholds: [], spike_height: u32.max_value() }
  before = List.filled_by(300, i => some(extremes[i % 7]))
  previous = Round.new(network, before, Settings { ..settings, tolerance: each(0, 10) }, 0)
  readings = List.filled_by(300, i => some(extremes[i % 5]))
  _ = checked(network, readings, settings, previous, previous)
}
