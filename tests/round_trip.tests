import airwave { Network, Round, Settings, WrongCount }
import random
import ../demo/city
import ./phone { round_trip }
import ./scenes {
  Monitor, campaign_settings, expect_promises, network_of, readings_of, settings_of, shifted,
  small_city, street, with_outages,
}

fn expect_faithful(network: Network, readings: [i32?], settings: Settings) {
  expect_promises(round_trip(network, readings, settings), readings, settings)
}

test "any readings come back within tolerance and in their categories" (
  monitors: List<Monitor>,
  settings: Settings,
) {
  expect_faithful(network_of(monitors), readings_of(monitors), settings)
}

test "a city's readings come back true, at any tolerance and through any outage" {
  (network, readings) = small_city()
  var rng = random.new(5)
  for offline_chance in [0.0, 0.3, 0.95, 1.0] {
    thinned = with_outages(readings, offline_chance, edit rng)
    for tolerance in [0, 1, 10, 500, 4_294_967_295] {
      expect_faithful(network, thinned, settings_of(u32(tolerance), city.thresholds))
    }
  }
}

test "noise comes back true, among categories that are narrower than the tolerance" (
  seed: u8,
  tolerance: u8,
) {
  (network, _) = small_city(100)
  var rng = random.new(seed)
  readings = List.filled_by(100, _ => some(i32(rng.between(-40, 40))))
  thresholds = List.filled_by(20, _ => i32(rng.between(-45, 45)))
  expect_faithful(network, readings, settings_of(tolerance % 16, thresholds))
}

test "the most extreme readings come back true, side by side" {
  (network, _) = small_city(100)
  extremes: List<i32> = [i32.min_value(), i32.max_value(), 0, i32.max_value() - 1]
  readings = List.filled_by(100, i => some(extremes[i % 4]))
  tolerance = each(0, 1, 1 << 31, (1 << 32) - 1)
  expect_faithful(network, readings, settings_of(u32(tolerance), extremes))
}

test "no monitors, or just one, make a snapshot too" {
  (network, readings) = small_city(each(0, 1, 2))
  expect round_trip(network, readings, settings_of(0, [])) == readings
}

test "the rounded details ignore a shift, if the thresholds move with it" {
  (network, readings) = small_city()
  plain = settings_of(10, city.thresholds)
  moved = settings_of(10, city.thresholds.map(threshold => threshold - 1_003))
  expect round_trip(network, shifted(readings, -1_003), moved)
    == shifted(round_trip(network, readings, plain), -1_003)
}

test "a snapshot's readings have to match the monitors" {
  (network, _) = small_city(3)
  expect airwave.encode(network, [1], settings_of(0, [])) fails WrongCount {
    expected: 3,
    actual: 1,
  }
}

test "a threshold begins its category" {
  categories = [90, 91, 354, 355, 9_999].map(value => airwave.category(city.thresholds, i32(value)))
  expect categories == [0, 1, 1, 2, 5]
}

test "a repeated threshold counts twice in a category, but changes nothing that's sent" {
  repeated = Settings { ..campaign_settings, thresholds: [355, 91, 91] }
  expect [90, 91, 355].map(value => airwave.category(repeated.thresholds, i32(value))) == [0, 2, 3]

  (network, plain) = (street(), Settings { ..repeated, thresholds: [91, 355] })
  readings: List<i32?> = [85, 92, 100, 350, 356]
  expect airwave.encode(network, readings, repeated) == airwave.encode(network, readings, plain)
  expect airwave.encode_full(network, Round.new(network, readings, repeated, 0))
    == airwave.encode_full(network, Round.new(network, readings, plain, 0))
}

test "a city's readings come back true when anything at all counts as a spike or a dip" {
  (network, readings) = small_city()
  expect_faithful(network, readings, Settings {
    ..settings_of(10, city.thresholds),
    spike_height: 0,
  })
}
