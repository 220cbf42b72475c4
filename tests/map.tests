// What an app's map shows while a message downloads.

import airwave { Message, Network, Round, WrongCount }
import ../demo/city { City }
import ./phone { message_for, message_previews }
import ./scenes {
  all_but_one, campaign, campaign_settings, settings_of, small_city, street_grid, wavering_readings,
  with_faults,
}

// The map after each layer.
fn maps(network: Network, held: Round?, message: Message) -> List<List<i32?>> {
  message_previews(network, held, message)
    .map(preview => airwave.map_values(network, held, preview))
}

test "one monitor's rise raises warnings in the preview, but only its own on the map" {
  network = street_grid()
  held = Round.new(network, all_but_one(80, 0, 80), campaign_settings, 0)
  readings = all_but_one(80, 149, 380)
  round = Round.steady(network, readings, campaign_settings, 1, held)
  update = airwave.encode_update(network, held, round)
  first = message_previews(network, held, update)[0].shown.estimates
  expect first.count(estimate => estimate is :guess(value) and value >= 91) == 116
  expect maps(network, held, update) == List.filled(5, readings)
}

test "the first layer shows an outage, a spike and a guess for a monitor that's back" {
  network = street_grid()
  var before = all_but_one(80, 0, 80), after = all_but_one(80, 149, 900)
  before[2] = none
  after[0] = none
  held = Round.new(network, before, campaign_settings, 0)
  round = Round.steady(network, after, campaign_settings, 1, held)
  update = airwave.encode_update(network, held, round)
  expect message_previews(network, held, update)[0].shown.estimates[2] == :guess(80)
  expect maps(network, held, update)[0] == after
}

test "through a day of steady rounds, the map changes just as often as the values do" {
  set_time_limit(120s)
  network = campaign()
  var held = Round.new(network, wavering_readings(0), campaign_settings, 0), changes = 0
  for number in 1..=288 {
    round = Round.steady(network, wavering_readings(number), campaign_settings, u64(number), held)
    var shown = copy held.values
    for map in maps(network, held, airwave.encode_update(network, held, round)) {
      for monitor, value in map {
        is_in_both = held.values[monitor] is not none and round.values[monitor] is not none
        if is_in_both and value != shown[monitor] { changes += 1 }
      }

      shown = map
    }

    held = round
  }

  expect changes == 29_600
}

data Scene { round: u8, tolerance: u8, faults: List<(u8, i32?)> }

fn Scene.readings(self) -> List<i32?> { with_faults(City.new(100).readings(@round), @faults) }

test "in any download, a monitor goes straight from its old value to its new one" (
  before: Scene,
  after: Scene,
  is_steady: Bool,
  is_update: Bool,
) {
  (network, _) = small_city(100)
  held = Round.new(network, before.readings(), settings_of(before.tolerance, city.thresholds), 0)
  settings = settings_of(after.tolerance, city.thresholds)
  round = if is_steady {
    Round.steady(network, after.readings(), settings, 1, held)
  } else {
    Round.new(network, after.readings(), settings, 1)
  }

  all = maps(network, held, message_for(network, if is_update { held } else { none }, round))
  for monitor, value in round.values {
    former = held.values[monitor]
    if former is none { continue }
    var shown = [former] + all.map(map => map[monitor])
    shown.dedup()
    expect shown == if value == former { [value] } else { [former, value].list() }
  }
}

test "a new warning waits for its layer, while the old value may be outside the new range" {
  network = street_grid()
  held = Round.new(network, all_but_one(84, 0, 84), campaign_settings, 0)
  round = Round.new(network, all_but_one(600, 0, 600), campaign_settings, 1)
  placements = network.placements()
  for layer, map in maps(network, held, airwave.encode_update(network, held, round)) {
    expect map == placements.map(own => some(i32(if own.layer <= layer { 600 } else { 84 })))
  }
}

test "an abandoned download takes the map back to the held round, settled warnings and all" {
  network = street_grid()
  held = Round.new(network, all_but_one(84, 0, 84), campaign_settings, 0)
  smoke = all_but_one(600, 0, 600)
  update = airwave.encode_update(network, held, Round.new(network, smoke, campaign_settings, 1))
  expect update.layer_ends.size == 5
  partial = maps(network, held, update)[3]
  expect partial.count(value => value == 600) == 143 and partial.count(value => value == 84) == 157
  expect airwave.map_values(network, held, none) == all_but_one(84, 0, 84)

  next = airwave.encode_update(network, held, Round.new(network, smoke, campaign_settings, 2))
  again = maps(network, held, next)
  expect again[0].count(value => value == 600) == 17 and again[4] == smoke
}

test "until the first layer is whole, the map shows the held round" {
  (network, readings) = small_city(100)
  held = Round.new(network, readings, campaign_settings, 0)
  expect airwave.map_values(network, held, none) == held.values
}

test "with no round, or another network's, the map shows just the preview" {
  (network, readings) = small_city(100)
  (former, old_readings) = small_city(each(99, 100, 101), seed: 2)
  held = each(none, some(Round.new(former, old_readings, campaign_settings, 9)))
  expect airwave.map_values(network, held, none) == List<i32?>.filled(100, none)

  full = airwave.encode_full(network, Round.new(network, readings, campaign_settings, 1))
  for preview in message_previews(network, held, full) {
    for monitor, value in airwave.map_values(network, held, preview) {
      match preview.shown.estimates[monitor] {
        :offline => expect value is none
        :guess(shown) | :settled(shown) | :spike(shown) => expect value == shown
      }
    }
  }
}

test "a preview has to match the monitors" {
  (network, readings) = small_city(100)
  full = airwave.encode_full(network, Round.new(network, readings, campaign_settings, 1))
  preview = airwave.preview_message(network, none, full.bytes)
  expect airwave.map_values(street_grid(), none, preview) fails WrongCount {
    expected: 300,
    actual: 100,
  }
}
