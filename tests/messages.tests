import airwave { Message, MessagePreview, Network, Round, Settings }
import ../demo/city
import ./phone { delivered }
import ./scenes { Monitor, network_of, readings_of, settings_of, small_city }

fn expect_arrives(network: Network, round: Round) {
  expect delivered(network, none, round) == round
}

test "a full message gives a phone the sender's very round" (
  monitors: List<Monitor>,
  settings: Settings,
  number: u64,
) {
  network = network_of(monitors)
  expect_arrives(network, Round.new(network, readings_of(monitors), settings, number))
}

test "a full message gives the sender's round for a city of any size, at any tolerance" {
  (network, readings) = small_city(each(0, 1, 2, 300))
  settings = settings_of(each(0, 1, 10, 500, 4_294_967_295), city.thresholds)
  expect_arrives(network, Round.new(network, readings, settings, 1))
}

// The multiple of the step that's nearest to such a reading may not fit in 32 bits.
test "a full message gives the sender's round for the most extreme readings, side by side" {
  (network, _) = small_city(100)
  extremes: List<i32> = [i32.min_value(), i32.max_value(), 0, i32.max_value() - 1]
  readings = List.filled_by(100, i => some(extremes[i % 4]))
  tolerance = u32(each(0, 1, 1_000, 1 << 30, 1 << 31, (1 << 32) - 1))
  settings = Settings { tolerance, thresholds: extremes, spike_height: u32.max_value() }
  expect_arrives(network, Round.new(network, readings, settings, 1))
}

test "a snapshot isn't read as a message, or a message as a snapshot" {
  (network, readings) = small_city()
  settings = settings_of(10, city.thresholds)
  message = airwave.encode_full(network, Round.new(network, readings, settings, 1))
  expect airwave.decode(network, message.bytes) fails :unknown_format
  expect airwave.preview(network, message.bytes[..1]) fails :unknown_format

  snapshot = airwave.encode(network, readings, settings)
  expect airwave.receive(network, none, snapshot.bytes) fails :unknown_format
  expect airwave.preview_message(network, none, snapshot.bytes[..1]) fails :unknown_format
}

test "at a tolerance of 0, a full message that's cut anywhere shows its number and what a snapshot would" {
  (network, readings) = small_city(100)
  settings = settings_of(0, city.thresholds)
  snapshot = airwave.encode(network, readings, settings)
  message = airwave.encode_full(network, Round.new(network, readings, settings, 7))
  for size in 0..=message.bytes.size {
    cut = message.bytes[..size]
    whole = message.layer_ends.count(end => end <= size)
    expected = airwave.preview(network, snapshot.bytes[..snapshot.layer_ends.get(whole - 1) else 0])
    expect airwave.preview_message(network, none, cut)
      == expected.map(shown => MessagePreview { number: 7, shown })
    if size < message.bytes.size { expect airwave.receive(network, none, cut) fails :incomplete }
  }
}

test "a message is accepted just if its number is above the held round's" (
  held_number: u64,
  drawn: u64,
) {
  (network, readings) = small_city(40)
  held = Round.new(network, readings, settings_of(10, []), held_number)
  for number in [drawn, held_number, held_number +% 1, held_number -% 1] {
    round = Round.new(network, readings, settings_of(5, []), number)
    bytes = airwave.encode_full(network, round).bytes
    if number > held_number {
      expect airwave.receive(network, held, bytes) == round
    } else {
      expect airwave.receive(network, held, bytes) fails :stale
      expect airwave.preview_message(network, held, bytes) fails :stale
    }
  }
}

test "a message is stale as soon as its first layer is whole, whatever follows" {
  (network, readings) = small_city(100)
  held = Round.new(network, readings, settings_of(10, []), 5)
  Message { bytes, layer_ends } = airwave.encode_full(network, held)
  end = layer_ends[0]
  expect airwave.receive(network, held, bytes[..end - 1]) fails :incomplete
  expect airwave.preview_message(network, held, bytes[..end - 1]) is none
  for arrived in [bytes[..end].list(), bytes[..end] + bytes[layer_ends[1]..], bytes + [1]] {
    expect airwave.receive(network, held, arrived) fails :stale
    expect airwave.preview_message(network, held, arrived) fails :stale
  }
}
