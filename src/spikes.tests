import ./contents { Settings }
import ../tests/phone { first_look }
import ../tests/scenes { small_city }

// Slot 0 is compared with all the others.
fn first_is_spike(readings: [i32?], height: u32) -> Bool {
  var peers = Peers {}
  for slot in 1..readings.size { peers.add(u32(slot)) }
  is_spike(readings[0] else panic("it's online"), peers, readings, height)
}

test first_is_spike {
  [111, 10, 10], 100                   => true
  [110, 10, 10], 100                   => false
  [-91, 10, 10], 100                   => true
  [-90, 10, 10], 100                   => false
  [-500, 10, none, none], 100          => false
  [-500, 10, 10, -490], 100            => false
  [-500, 10, 10, 10, -490], 100        => true
  [10, 500, 500, -500, -500], 100      => false
  [500, 10, none, none], 100           => false
  [500, 10, 10, 490], 100              => false
  [500, 10, 10, 10, 490], 100          => true
  [500, 10, 10, 10, 10, 490, 490], 100 => false
}

fn stands_out(reading: i32, others: [i32?], height: u32) -> Bool {
  online = others.filter_map(other => other)
  below = online.count(other => Int(reading) - other > height)
  above = online.count(other => Int(other) - reading > height)
  [below, above].any(count => count >= 2 and 4 * count >= 3 * online.size)
}

test "the test for a spike or a dip agrees with the rule as it's written" (
  reading: i32,
  others: [i32?; max_peers],
  height: u32,
) {
  expect first_is_spike([some(reading)].list() + others.list(), height)
    == stands_out(reading, others, height)
}

test "the first layer has just the measured readings that stand out from their peers" (
  readings: [i32?; 80],
  spike_height: u32,
) {
  (net, _) = small_city(80)
  settings = Settings { tolerance: 10, thresholds: [], spike_height }
  for monitor, estimate in first_look(net, readings, settings) {
    reading = readings[monitor] else continue
    peers = net.peers[net.slots[monitor]]
    others = peers.slots[..peers.size].map(slot => readings[net.layout.monitors[slot]])
    expect (estimate == :spike(reading)) == stands_out(reading, others, spike_height)
  }
}

test "a coarse monitor's peers are the finest that are predicted from it" {
  links = List.filled_by(10, slot => if slot == 0 { Links.of([]) } else { Links.of([(0, 1)]) })
  peers = peers_of(links)
  expect peers[0].slots == [9, 8, 7, 6, 5, 4]
  expect peers[9].size == 1 and peers[9].slots[0] == 0
}
