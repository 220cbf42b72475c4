// Finds spikes and dips, which are isolated readings far above or far below their peers. Left in
// the transform, one would be smeared over every monitor that's predicted from it, and each of
// those would then need a large detail to undo that.
//
// The two are sent and shown alike. So in every name, as in the public `:spike` and `spike_height`,
// "spike" stands for both.

part proofs/spikes

import ./wavelet { Links }

const max_peers = 6

// The slots that a monitor is compared with.
pub type Peers { size: u8 = 0, slots: [u32; max_peers] = [0; max_peers] } where size <= max_peers

// A spike or a dip.
pub data Spike { slot: Size, reading: i32 }

// A monitor's peers are the finest ones that it's linked with, in either direction. A coarse
// monitor's own links are far away, and would make the top of a broad plume look like a spike.
pub fn peers_of(links: [Links]) -> List<Peers> {
  require links.size <= u32.max_value()
  require links.all(own => own.slots.all(target => target < links.size))

  claim never panics
  claim result.size == links.size and result.all(own => own.are_below(links.size))

  var peers = List.filled(links.size, Peers {})
  for slot, own in reverse links {
    for target in own.slots[..own.count()] {
      peers[slot].add(target)
      peers[target].add(u32(slot))
    }
  }

  peers
}

pub fn Peers.are_below(self, end: Size) -> Bool { @slots.all(slot => slot < end) }

fn Peers.add(edit self, slot: u32) {
  if @size == max_peers { return }
  @slots[@size] = slot
  @size += 1
}

// Returns the spikes and dips, in the order of their slots.
pub fn find_spikes(peers: [Peers], readings: [i32?], height: u32) -> List<Spike> {
  proved require peers.size == readings.size, peers.all(own => own.are_below(readings.size))
  claim never panics
  claim terminates
  claim are_in_order(result, readings.size)
  claim every spike in result { readings[spike.slot] == spike.reading }

  var spikes = List<Spike>()
  for slot, value in readings {
    if value is some(reading) and is_spike(reading, peers[slot], readings, height) {
      spikes.push(Spike { slot, reading })
    }
  }

  spikes
}

// A spike is more than `height` above at least two of its online peers, and three quarters of them,
// and a dip is that far below them. It needn't be all, or two that happen to be peers would hide
// each other.
inline fn is_spike(reading: i32, peers: Peers, readings: [i32?], height: u32) -> Bool {
  var below = 0, above = 0, level = 0
  for slot in peers.slots[..peers.size] {
    other = readings[slot] else continue
    rise = Int(reading) - other
    if rise > height { below += 1 } else if -rise > height { above += 1 } else { level += 1 }

    // Nearly every monitor is ruled out here, by its first two peers.
    if 4 * level > max_peers { return false }
  }

  far = max(below, above)
  far >= 2 and 4 * far >= 3 * (below + above + level)
}
