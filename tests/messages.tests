import airwave { Network, Round, Settings }
import ../demo/city
import ./scenes { Monitor, network_of, readings_of, settings_of, small_city }

fn expect_arrives(network: Network, round: Round) {
  expect airwave.receive(network, airwave.encode_full(network, round).bytes) == round
}

test "a full message gives a phone the sender's very round" (
  monitors: List<Monitor>,
  settings: Settings,
  number: u64,
) {
  network = network_of(monitors)
  expect_arrives(network, Round.new(network, readings_of(monitors), settings, number))
}

test "it does for a city of any size, at any tolerance" {
  (network, readings) = small_city(each(0, 1, 2, 300))
  settings = settings_of(each(0, 1, 10, 500, 4_294_967_295), city.thresholds)
  expect_arrives(network, Round.new(network, readings, settings, 1))
}

// The multiple of the step that's nearest to such a reading may not fit in 32 bits.
test "it does for the most extreme readings, side by side" {
  (network, _) = small_city(100)
  extremes: List<i32> = [i32.min_value(), i32.max_value(), 0, i32.max_value() - 1]
  readings = List.filled_by(100, i => some(extremes[i % 4]))
  tolerance = u32(each(0, 1, 1_000, 1 << 30, 1 << 31, (1 << 32) - 1))
  settings = Settings { tolerance, thresholds: extremes, spike_height: u32.max_value() }
  expect_arrives(network, Round.new(network, readings, settings, 1))
}

test "a snapshot isn't read as a message, or a message as a snapshot" {
  (network, readings) = small_city()
  settings = settings_of(10, city.thresholds)
  message = airwave.encode_full(network, Round.new(network, readings, settings, 1))
  expect airwave.decode(network, message.bytes) fails :unknown_format
  expect airwave.preview(network, message.bytes[..1]) fails :unknown_format

  snapshot = airwave.encode(network, readings, settings)
  expect airwave.receive(network, snapshot.bytes) fails :unknown_format
}

test "a round is neither sent nor received with another network" {
  (network, readings) = small_city(100)
  (other, _) = small_city(each(100, 101), seed: 2)
  round = Round.new(network, readings, settings_of(10, []), 1)
  expect airwave.encode_full(other, round) fails :wrong_network
  expect airwave.receive(other, airwave.encode_full(network, round).bytes) fails :wrong_network
}
