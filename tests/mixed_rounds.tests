// A caller may send the layers separately, and then one can arrive during a later round.

import airwave { Network, Settings }
import ../demo/city
import ./scenes { all_but_one, settings_of, small_city, street_grid }

fn expect_damaged(network: Network, bytes: [u8]) {
  expect airwave.decode(network, bytes) fails :damaged
  expect airwave.preview(network, bytes) fails :damaged
}

test "a late layer of another round doesn't move a warning to the wrong monitor" {
  network = street_grid()
  expect network.layer_count() == 5
  settings = Settings { tolerance: 0, thresholds: [91], spike_height: 300 }
  (warned, warned_in_other) = each((2, 0), (0, 2))
  current = airwave.encode(network, all_but_one(80, warned, 120), settings)
  other = airwave.encode(network, all_but_one(80, warned_in_other, 120), settings)
  expect airwave.decode(network, current.bytes) == all_but_one(80, warned, 120)

  last = each(3, 2, 1, 0)
  expect_damaged(
    network,
    current.bytes[..current.layer_ends[last]] + other.bytes[other.layer_ends[last]..],
  )
}

// After any of the current round's layers, the phone gets any run of the other round's.
fn expect_no_mixing(network: Network, readings: [i32?], others: [i32?], settings: Settings) {
  current = airwave.encode(network, readings, settings)
  other = airwave.encode(network, others, settings)

  // Rounds that are within the tolerance of each other may make the very same snapshot.
  if current.bytes == other.bytes { return }

  // The first layer follows the format byte and the fingerprint.
  starts = [5].list() + other.layer_ends
  for arrived in current.layer_ends {
    for first, start in starts {
      for end in other.layer_ends[first..] {
        expect_damaged(network, current.bytes[..arrived] + other.bytes[start..end])
      }
    }
  }
}

test "no layer of another snapshot is accepted, however alike the rounds are" (
  changes: List<(u8, i8)>,
  tolerance: u8,
  is_still: Bool,
) {
  (network, in_city) = small_city(256)
  readings = if is_still { List.filled(256, some(i32(80))) } else { in_city }
  var others = copy readings
  for (monitor, change) in changes.first_items(4) {
    others[monitor] = others[monitor].map(reading => reading + change)
  }

  expect_no_mixing(network, readings, others, settings_of(tolerance % 16, city.thresholds))
}

test "no layer of another snapshot is accepted if one reading differs by 1, or two are swapped" {
  (network, readings) = small_city(150)
  for monitor in 0..149 {
    var nudged = copy readings, swapped = copy readings
    nudged[monitor] = nudged[monitor].map(reading => reading + 1)
    swapped.swap(monitor, monitor + 1)
    expect_no_mixing(network, readings, nudged, settings_of(0, []))
    expect_no_mixing(network, readings, swapped, settings_of(0, []))
  }
}

// Its format byte is read as the start of a size, so it may look like a layer that's on its way.
test "another snapshot that starts from its very first byte adds nothing to what a phone shows" {
  (network, readings) = small_city(150, seed: each(1..=8))
  current = airwave.encode(network, readings, settings_of(10, []))
  other = airwave.encode(network, List.filled(150, some(i32(80))), settings_of(10, []))
  for arrived in current.layer_ends {
    for end in other.layer_ends {
      bytes = current.bytes[..arrived] + other.bytes[..end]
      expect airwave.decode(network, bytes) fails :damaged | :incomplete
      shown = airwave.preview(network, bytes) catch :damaged { continue }
      expect shown == airwave.preview(network, current.bytes[..arrived])
    }
  }
}
