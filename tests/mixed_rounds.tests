// A caller may send the layers separately, and then one can arrive during a later round.

import airwave { Network, Settings }
import ./scenes { all_but_one, street_grid }

fn expect_damaged(network: Network, bytes: [u8]) {
  expect airwave.decode(network, bytes) fails :damaged
  expect airwave.preview(network, bytes) fails :damaged
}

test "a late layer of another round doesn't move a warning to the wrong monitor" {
  network = street_grid()
  expect network.layer_count() == 5
  settings = Settings { tolerance: 0, thresholds: [91], spike_height: 300 }
  (warned, warned_in_other) = each((2, 0), (0, 2))
  current = airwave.encode(network, all_but_one(80, warned, 120), settings)
  other = airwave.encode(network, all_but_one(80, warned_in_other, 120), settings)
  expect airwave.decode(network, current.bytes) == all_but_one(80, warned, 120)

  last = each(3, 2, 1, 0)
  expect_damaged(
    network,
    current.bytes[..current.layer_ends[last]] + other.bytes[other.layer_ends[last]..],
  )
}
