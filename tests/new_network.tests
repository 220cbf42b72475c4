// A phone or a sender that opens a new network while it still holds a round of the old one.

import airwave { BadMessage, MessagePreview, Network, Position, Round }
import ./scenes { campaign_settings, settings_of, small_city, street }

fn all_reading(network: Network, reading: i32, number: u64) -> Round {
  Round.new(network, List.filled(network.monitor_count(), some(reading)), campaign_settings, number)
}

test "the old network's round doesn't make the new one's full messages stale" {
  held = all_reading(street(5), 80, 1_800_000_000_000)
  network = street(6)
  round = all_reading(network, 600, each(1_800_000_300, 0, 1_800_000_000_000))
  bytes = airwave.encode_full(network, round).bytes
  received = airwave.receive(network, held, bytes)
  expect received == round and received.values == [600, 600, 600, 600, 600, 600]
  expect airwave.preview_message(network, held, bytes)
    == airwave.preview_message(network, none, bytes)
}

test "a phone that still holds a round of its old network can join by any full message" {
  (former, old_readings) = small_city(50)
  held = Round.new(former, old_readings, settings_of(10, []), 5)
  (network, readings) = small_city(100)
  round = Round.new(network, readings, settings_of(10, []), each(4, 5, 6))
  expect airwave.receive(network, held, airwave.encode_full(network, round).bytes) == round
}

test "the old network's round is the wrong base for the new one's updates" {
  held = all_reading(street(5), 80, 1_800_000_000_000)
  network = street(6)
  update = airwave.encode_update(network, all_reading(network, 80, 1), all_reading(network, 600, 2))
  expect airwave.receive(network, held, update.bytes) fails :wrong_base
  expect airwave.preview_message(network, held, update.bytes) fails :wrong_base
}

test "within one network, a lower number is stale until the phone drops its round" {
  network = street(6)
  held = all_reading(network, 600, 1_800_000_300)
  earlier = all_reading(network, 80, 1_800_000_299)
  bytes = airwave.encode_full(network, earlier).bytes
  expect airwave.receive(network, held, bytes) fails :stale
  expect airwave.receive(network, none, bytes) == earlier
}

test "the old network's messages are refused, however high their numbers" {
  (former, network) = (street(5), street(6))
  held = all_reading(network, 600, 1_800_000_300)
  late = airwave.encode_full(former, all_reading(former, 80, 1_800_000_000_001))
  expect airwave.receive(network, held, late.bytes) fails :wrong_network
}

test "a round is neither sent nor received with another network" {
  (network, readings) = small_city(100)
  (other, _) = small_city(each(100, 101), seed: 2)
  round = Round.new(network, readings, settings_of(10, []), 1)
  expect airwave.encode_full(other, round) fails :wrong_network
  expect airwave.receive(
    other,
    none,
    airwave.encode_full(network, round).bytes,
  ) fails :wrong_network
}

test "no update is made across networks" {
  (network, readings) = small_city(100)
  (other, _) = small_city(100, seed: 2)
  base = Round.new(other, readings, settings_of(10, []), 0)
  round = Round.new(network, readings, settings_of(10, []), 1)
  expect airwave.encode_update(network, base, round) fails :wrong_network
  expect airwave.encode_update(other, base, round) fails :wrong_network
}

test "a street that has moved is the same network, so its numbers can't start afresh" {
  former = street()
  moved = Network.new(List.filled_by(5, i => Position { east: i32(100 * i + 100), north: 0 }), [])
  expect moved.to_bytes() == former.to_bytes()

  full = airwave.encode_full(moved, all_reading(moved, 80, 0))
  expect airwave.receive(moved, all_reading(former, 80, 9), full.bytes) fails :stale
}

type Outcome = received(Round) | previewed(MessagePreview?) | refused(BadMessage)

fn outcomes(network: Network, held: Round?, bytes: [u8]) -> List<Outcome> {
  [
    Outcome.received(airwave.receive(network, held, bytes)) catch e { :refused(e) },
    Outcome.previewed(airwave.preview_message(network, held, bytes)) catch e { :refused(e) },
  ]
}

test "a round of another network counts as no round, whatever arrives" (
  held_number: u64,
  base_number: u32,
  gap: u8,
  missing: u8,
) {
  // One of the old networks has as many monitors as the new one.
  (network, readings) = small_city(40)
  (former, old_readings) = small_city(each(39, 40), seed: 2)
  base = Round.new(network, readings, campaign_settings, base_number)
  round = all_reading(network, 600, base.number + 1 + gap)
  for number in [held_number, base.number, round.number] {
    held = Round.new(former, old_readings, campaign_settings, number)
    for sent in [airwave.encode_full(network, round), airwave.encode_update(network, base, round)] {
      for size in [sent.bytes.size, max(0, sent.bytes.size - missing)] {
        bytes = sent.bytes[..size]
        expect outcomes(network, held, bytes) == outcomes(network, none, bytes)
      }
    }
  }
}
