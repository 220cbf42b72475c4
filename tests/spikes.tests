import airwave { Network, Position, Settings }
import random
import ../demo/city
import ./phone { first_look, round_trip, snapshot_previews }
import ./scenes { all_but_one, campaign_settings, settings_of, small_city, street_grid }

const settings = settings_of(10, city.thresholds)
const in_smoke = campaign_settings

test "a spike at any monitor is exact in the first layer, and doesn't spread" {
  (network, _) = small_city(150)
  for monitor in 0..150 {
    var readings = List.filled(150, some(i32(80)))
    readings[monitor] = 3_001
    for other, estimate in first_look(network, readings, settings) {
      expect if other == monitor {
        estimate is :spike(3_001)
      } else {
        estimate is :guess(80) | :settled(80)
      }
    }
  }
}

test "the other monitors come out as if a spike's monitor were offline" {
  (network, readings) = small_city()
  monitor = network.placements().find_where(placement => placement.links.is_empty())
    else panic("one monitor is the coarsest")
  var spiked = copy readings, without = copy readings
  spiked[monitor] = 9_000
  without[monitor] = none

  var expected = round_trip(network, without, settings)
  expected[monitor] = 9_000
  expect round_trip(network, spiked, settings) == expected
}

test "a broad plume isn't a spike, however high" {
  positions = List.filled_by(400, i => Position { east: i32(i % 20), north: i32(i / 20) })
  readings =
    positions.map(at => some(i32(1_000 - 40 * ((at.east - 10).abs() + (at.north - 10).abs()))))
  expect not first_look(Network.new(positions, []), readings, settings)
    .any(estimate => estimate is :spike(_))
}

test "leaving spikes out of the transform makes a snapshot smaller" {
  (network, readings) = small_city()
  spiked = List.filled_by(300, i => if i % 30 == 0 { some(i32(2_000)) } else { readings[i] })
  smeared = airwave.encode(network, spiked, Settings { ..settings, spike_height: u32.max_value() })
  expect airwave.encode(network, spiked, settings).bytes.size < smeared.bytes.size
}

test "a monitor that's stuck at 0 doesn't make smoke look safe" {
  network = street_grid()

  // Monitor 218 is in the first layer, and many others are predicted from it.
  for stuck in [218].list() + List.filled_by(300, i => i) {
    readings = all_but_one(900, stuck, 0)
    shown = first_look(network, readings, in_smoke)
    expect shown.count(estimate => estimate is :guess(900) | :settled(900)) == 299
    expect shown[stuck] == :spike(0)
    expect round_trip(network, readings, in_smoke) == readings
  }
}

test "stuck monitors side by side can hide one of them, though the final values are right" {
  network = street_grid()
  var readings = all_but_one(900, 218, 0)
  readings[219] = 0
  readings[238] = 0
  shown = first_look(network, readings, in_smoke)
  expect shown[219] == :spike(0) and shown[238] == :spike(0) and shown[218] == :settled(0)
  expect shown.count(estimate => estimate is :guess(value) and value < 555) == 17

  for monitor, value in round_trip(network, readings, in_smoke) {
    expect if readings[monitor] == 0 { value == 0 } else { value is some(890..=900) }
  }
}

test "a dip has to be more than the spike height below its peers" {
  network = street_grid()
  expect first_look(network, all_but_one(900, 2, 600), in_smoke)[2] == :guess(900)
  expect first_look(network, all_but_one(900, 2, 599), in_smoke)[2] == :spike(599)
}

test "a broad valley isn't a dip" {
  readings =
    List.filled_by(300, i => some(i32(200 + 40 * ((i % 20 - 10).abs() + (i / 20 - 7).abs()))))
  expect not first_look(street_grid(), readings, in_smoke).any(estimate => estimate is :spike(_))
}

test "the lowest and highest possible readings are a dip and a spike, beside an offline monitor" {
  var readings = all_but_one(900, 0, i32.min_value())
  readings[1] = none
  readings[299] = i32.max_value()
  shown = first_look(street_grid(), readings, in_smoke)
  expect shown[0] == :spike(i32.min_value()) and shown[299] == :spike(i32.max_value())
  expect shown[1] == :offline
  expect shown[2..299].all(estimate => estimate is :guess(900) | :settled(900))
}

test "one broken monitor never makes another look safer or worse than the air is" (
  seed: u8,
  fault: i32,
) {
  // Every working monitor is in the third category, and the broken one is far outside it.
  (network, _) = small_city(150, seed)
  var rng = random.new(seed)
  working = List.filled_by(150, _ => some(i32(rng.between(355, 554))))
  reading = if 55 <= fault <= 854 { i32(0) } else { fault }
  for broken in 0..150 {
    var readings = copy working
    readings[broken] = reading
    for monitor, estimate in first_look(network, readings, in_smoke) {
      expect if monitor == broken {
        estimate == :spike(reading)
      } else {
        estimate is :guess(355..=554) | :settled(355..=554)
      }
    }
  }
}

test "after every layer, the other monitors come out as if the spikes and dips were offline" (
  faults: List<(u8, i32)>,
  tolerance: u8,
  spike_height: u8,
) {
  (network, in_city) = small_city(256)
  var readings = copy in_city
  for (monitor, reading) in faults { readings[monitor] = reading }
  chosen = Settings { tolerance, thresholds: city.thresholds, spike_height }
  is_spike = first_look(network, readings, chosen).map(estimate => estimate is :spike(_))
  without = List.filled_by(256, i => if is_spike[i] { none } else { readings[i] })

  sent = airwave.encode(network, readings, chosen)
  plain = airwave.encode(network, without, Settings { ..chosen, spike_height: u32.max_value() })
  expected = snapshot_previews(network, plain)
  for layer, shown in snapshot_previews(network, sent) {
    for monitor, estimate in shown.estimates {
      expect if is_spike[monitor] {
        estimate is :spike(value) and readings[monitor] == value
      } else {
        estimate == expected[layer].estimates[monitor]
      }
    }
  }
}
