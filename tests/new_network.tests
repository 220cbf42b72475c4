// A phone that opens a new network while it still holds a round of the old one.

import airwave { Network, Round }
import ./scenes { campaign_settings, street }

fn all_reading(network: Network, reading: i32, number: u64) -> Round {
  Round.new(network, List.filled(network.monitor_count(), some(reading)), campaign_settings, number)
}

test "the old network's round doesn't make the new one's full messages stale" {
  held = all_reading(street(5), 80, 1_800_000_000_000)
  network = street(6)
  round = all_reading(network, 600, each(1_800_000_300, 0, 1_800_000_000_000))
  bytes = airwave.encode_full(network, round).bytes
  received = airwave.receive(network, held, bytes)
  expect received == round and received.values == [600, 600, 600, 600, 600, 600]
  expect airwave.preview_message(network, held, bytes)
    == airwave.preview_message(network, none, bytes)
}

test "the old network's round is the wrong base for the new one's updates" {
  held = all_reading(street(5), 80, 1_800_000_000_000)
  network = street(6)
  update = airwave.encode_update(network, all_reading(network, 80, 1), all_reading(network, 600, 2))
  expect airwave.receive(network, held, update.bytes) fails :wrong_base
  expect airwave.preview_message(network, held, update.bytes) fails :wrong_base
}

test "within one network, a lower number is stale until the phone drops its round" {
  network = street(6)
  held = all_reading(network, 600, 1_800_000_300)
  earlier = all_reading(network, 80, 1_800_000_299)
  bytes = airwave.encode_full(network, earlier).bytes
  expect airwave.receive(network, held, bytes) fails :stale
  expect airwave.receive(network, none, bytes) == earlier
}

test "the old network's messages are refused, however high their numbers" {
  (former, network) = (street(5), street(6))
  held = all_reading(network, 600, 1_800_000_300)
  late = airwave.encode_full(former, all_reading(former, 80, 1_800_000_000_001))
  expect airwave.receive(network, held, late.bytes) fails :wrong_network
}
