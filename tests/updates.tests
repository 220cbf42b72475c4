import airwave { Estimate, Message, Network, Round, Settings }
import ../demo/city { City }
import ./phone { delivered, estimates_by_layer }
import ./scenes {
  Monitor, campaign, campaign_readings, campaign_round, campaign_settings, expect_promises,
  network_of, readings_of, settings_of, shifted, small_city, street, with_faults,
}

const lossless = Settings { ..campaign_settings, tolerance: 0 }

fn shows(estimate: Estimate, reading: i32?) -> Bool {
  if estimate is :guess(value) | :settled(value) {
    reading == value
  } else {
    estimate is :offline and reading is none
  }
}

test "an update gives a phone the sender's very round, whatever the two rounds are" (
  monitors: List<Monitor>,
  former: Settings,
  settings: Settings,
) {
  network = network_of(monitors)
  base = Round.new(network, monitors.map(monitor => monitor.past), former, 0)
  round = Round.new(network, readings_of(monitors), settings, 1)
  expect delivered(network, base, round) == round
}

data Turn { tolerance: u8, spike_height: u8, faults: List<(u8, i32?)>, rounds_back: u8 }

test "however a phone reaches a round, it holds the sender's, and no error has built up" (
  turns: [Turn; 6],
) {
  (network, first) = small_city(100)
  town = City.new(100)
  var held = [Round.new(network, first, settings_of(10, city.thresholds), 0)].list()
  for turn in turns {
    readings = with_faults(town.readings(16 + held.size), turn.faults)
    settings = Settings {
      tolerance: turn.tolerance,
      thresholds: city.thresholds,
      spike_height: turn.spike_height,
    }

    round = Round.new(network, readings, settings, u64(held.size))

    // The phone's own rounds serve as the bases.
    received = delivered(network, held[held.size - 1 - turn.rounds_back % held.size], round)
    expect received == round
    expect received == delivered(network, none, round)
    expect_promises(received.values, readings, settings)
    held.push(received)
  }
}

test "a phone that holds round 5 takes only what's newer, in full or from that very round" {
  network = campaign()
  rounds = List.filled_by(8, number => campaign_round(network, number))
  held = rounds[5]
  for stale in [
    airwave.encode_full(network, rounds[4]),
    airwave.encode_full(network, rounds[5]),
    airwave.encode_update(network, rounds[4], rounds[5]),
  ] {
    expect airwave.receive(network, held, stale.bytes) fails :stale
  }

  expect airwave.receive(
    network,
    held,
    airwave.encode_update(network, rounds[6], rounds[7]).bytes,
  ) fails :wrong_base
  expect airwave.receive(network, held, airwave.encode_full(network, rounds[7]).bytes) == rounds[7]
  update = airwave.encode_update(network, rounds[5], rounds[7]).bytes
  expect airwave.receive(network, held, update) == rounds[7]
  expect airwave.receive(network, none, update) fails :wrong_base
  other_five = Round.new(network, campaign_readings(6), campaign_settings, 5)
  expect airwave.receive(network, other_five, update) fails :wrong_base

  expect airwave.encode_update(network, rounds[7], rounds[5]) fails :base_not_earlier
  expect airwave.encode_update(network, rounds[5], rounds[5]) fails :base_not_earlier
}

test "a round that differs from the base in any one way is the wrong base, from the first layer on" {
  (network, in_city) = small_city(60)
  var readings = copy in_city
  readings[0] = 0
  readings[1] = 5_000
  settings = settings_of(0, [])
  base = Round.new(network, readings, settings, 5)
  Message { bytes, layer_ends } =
    airwave.encode_update(network, base, Round.new(network, in_city, settings, 7))

  var others = [
    Round.new(network, readings, settings, 4),
    Round.new(network, readings, settings, 6),
    Round.new(network, readings, Settings { ..settings, spike_height: u32.max_value() }, 5),
    Round.new(small_city(60, seed: 2).0, readings, settings, 5),
    Round.new(small_city(59).0, readings[..59], settings, 5),
  ].list()
  for monitor, reading in readings {
    var nudged = copy readings, toggled = copy readings
    nudged[monitor] = (reading else 0) + 1
    toggled[monitor] = if reading is none { 0 } else { none }
    others.push(Round.new(network, nudged, settings, 5))
    others.push(Round.new(network, toggled, settings, 5))
  }

  end = layer_ends[0]
  for other in others {
    expect airwave.preview_message(network, other, bytes[..end - 1]) is none
    for arrived in [bytes[..end].list(), copy bytes, bytes + [1]] {
      expect airwave.receive(network, other, arrived) fails :wrong_base
      expect airwave.preview_message(network, other, arrived) fails :wrong_base
    }
  }
}

test "a round with the base's values, but from other readings, may be the wrong base" {
  network = street()
  base = Round.new(network, [300, 150, 150, 150, 100], campaign_settings, 0)
  held = Round.new(network, [300, 150, 150, 151, 100], campaign_settings, 0)
  expect base.values == [294, 147, 147, 147, 105] and held.values == base.values and held != base

  round = Round.new(network, [80, 80, 80, 80, 80], campaign_settings, 1)
  update = airwave.encode_update(network, base, round)
  expect airwave.receive(network, held, update.bytes) fails :wrong_base
  expect airwave.receive(network, held, airwave.encode_full(network, round).bytes) == round
}

test "an update from a coarse round to a lossless one gives the exact readings" {
  network = campaign()
  base =
    Round.new(network, campaign_readings(0), Settings { ..campaign_settings, tolerance: 100 }, 0)
  round = Round.new(network, campaign_readings(1), lossless, 1)
  expect delivered(network, base, round).values == campaign_readings(1)
}

test "a barbecue that ends, a monitor that fails and one that sticks at 0 leave the rest alone" {
  network = campaign()
  var before = campaign_readings(0), after = campaign_readings(0)
  before[3691] = 5_000
  after[3828] = none
  after[3503] = 0
  shown = estimates_by_layer(
    network,
    Round.new(network, before, lossless, 0),
    Round.new(network, after, lossless, 1),
  )[0]
  expect shown[3828] == :offline and shown[3503] == :spike(0) and shown[3691] == :settled(440)
  for monitor, estimate in shown { expect monitor == 3503 or shows(estimate, after[monitor]) }
}

test "updates go from an outage to the most extreme readings, and to the last number" {
  network = campaign()
  extremes = [i32.min_value(), i32.max_value()]
  var held = Round.new(network, List<i32?>.filled(5_000, none), lossless, 0)
  for turn, number in [1, u64.max_value()] {
    readings = List.filled_by(5_000, i => some(extremes[(i + turn) % 2]))
    held = delivered(network, held, Round.new(network, readings, lossless, number))
    expect held.number == number and held.values == readings
  }
}

test "through a day of rounds, every phone holds the same, and updates are a fraction of the size" {
  set_time_limit(120s)
  network = campaign()
  first = campaign_round(network, 0)
  at_first = delivered(network, none, first)
  var sent = copy first, following = copy at_first, snapshots = 0, updates = 0, fulls = 0
  for number in 1..=288 {
    readings = campaign_readings(number)
    round = Round.new(network, readings, campaign_settings, u64(number))
    update = airwave.encode_update(network, sent, round).bytes
    full = airwave.encode_full(network, round).bytes
    following = airwave.receive(network, following, update)
    expect following == round
    expect airwave.receive(network, none, full) == round
    expect airwave.receive(network, at_first, airwave.encode_update(network, first, round).bytes)
      == round
    expect_promises(following.values, readings, campaign_settings)

    snapshots += airwave.encode(network, readings, campaign_settings).bytes.size
    updates += update.size
    fulls += full.size
    sent = round
  }

  expect snapshots == 712_302
  expect updates <= 200_000
  expect fulls <= 820_000
}

test "a rise across the whole city is a small update, and shows after its first layer" {
  network = campaign()
  risen = shifted(campaign_readings(0), 40)
  base = Round.new(network, campaign_readings(0), lossless, 0)
  round = Round.new(network, risen, lossless, 1)
  expect airwave.encode(network, risen, lossless).bytes.size == 4_892
  expect airwave.encode_update(network, base, round).bytes.size <= 250
  expect delivered(network, base, round).values == risen
  for monitor, estimate in estimates_by_layer(network, base, round)[0] {
    expect shows(estimate, risen[monitor])
  }
}

test "an update doesn't list the monitors that are back, if those that are offline are fewer" {
  network = campaign()
  still = List.filled(5_000, some(i32(80)))
  patchy = campaign_readings(0).map(reading => reading.map(_ => i32(80)))
  base = Round.new(network, patchy, lossless, 0)
  round = Round.new(network, still, lossless, 1)
  expect delivered(network, base, round) == round
  expect airwave.encode_update(network, base, round).bytes.size <= 150
}
