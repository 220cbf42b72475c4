// A city's monitors, arranged into layers and linked. The sender and the phones share one.

part proofs/network

import ./layering { Layout }
import ./layout_file { BadNetwork }
import ./nearest { Position }
import ./spikes { Peers }
import ./wavelet { Coefficient, Links }

// A monitor is known by its index in the positions that the network was built from. Each
// snapshot names its network by the fingerprint.
pub type Network {
  internal layout: Layout,
  internal slots: List<u32>,  // Each monitor's slot.
  internal peers: List<Peers>,
  pub readonly fingerprint: u32,
}
  where slots.all(slot => slot < slots.size),
    is_inverse(layout.monitors, slots),
    peers.size == slots.size,
    peers.all(own => own.are_below(slots.size))

// Every monitor has a slot of its own.
fn is_inverse(monitors: [u32], slots: [u32]) -> Bool {
  count = slots.size
  monitors.size == count and count.all_below(i => {
    monitors[i] < count and slots[i] < count and monitors[slots[i]] == i and slots[monitors[i]] == i
  })
}

// A round of readings didn't have one entry for each monitor.
pub data WrongCount { expected: Size, actual: Size }

WrongCount is Shown {
  fn text(self) -> Text {
    "expected {@expected} readings, one for each monitor, but got {@actual}"
  }
}

// A monitor's number has to fit in 32 bits.
pub data TooManyMonitors {}

// One monitor's place in the network. Layer 0 is the coarsest, and the strongest link is first.
pub data Placement { layer: Size, links: List<Link> }

// A monitor that another is predicted from. Its share is its part of the online links' weights.
pub data Link { monitor: Size, weight: u8 }

// Links monitors that are near each other and have behaved alike. `history` has past rounds of
// readings, in any order, with none for a monitor that was offline. With no history, it goes by
// distance alone.
pub fn Network.new(positions: [Position], history: [List<i32?>]) -> Network
    fails TooManyMonitors | WrongCount {
  if positions.size > u32.max_value() { fail TooManyMonitors {} }
  for readings in history { check_count(positions.size, readings) }

  Network.of(layering.lay_out(positions, history))
}

// Reads what `to_bytes` wrote.
pub fn Network.from_bytes(bytes: [u8]) -> Network fails BadNetwork {
  claim never panics
  claim terminates

  layout = layout_file.decode(bytes)
  proof pigeonhole_in_range(layout.monitors, monitor => Int(monitor), 0, layout.monitors.size)
  Network.of(layout)
}

fn Network.of(take layout: Layout) -> Network {
  fingerprint = layout_file.fingerprint(layout)
  peers = spikes.peers_of(layout.links)
  slots = layering.slots_of(layout.monitors)
  Network { layout, slots, peers, fingerprint }
}

// What a phone needs before it can read snapshots. It has no positions and no history.
pub fn Network.to_bytes(self) -> List<u8> { layout_file.encode(@layout) }

pub fn Network.monitor_count(self) -> Size { @layout.monitors.size }

pub fn Network.layer_count(self) -> Size { @layout.layer_ends.size }

// Returns each monitor's layer and links.
pub fn Network.placements(self) -> List<Placement> {
  @slots.map(slot => {
    links = @layout.links[slot]
    Placement {
      layer: @layout.layer_ends.partition_point(end => end <= slot),
      links: List.filled_by(links.count(), k => {
        Link { monitor: @layout.monitors[links.slots[k]], weight: links.weights[k] }
      }),
    }
  })
}

// Returns each monitor's unrounded wavelet coefficient. None marks a monitor that's offline.
pub fn Network.transform(self, readings: [i32?]) -> List<Coefficient> fails WrongCount {
  claim fails == (readings.size != @monitor_count())
  claim if succeeds {
    result.size == readings.size and every monitor in 0..readings.size {
      (result[monitor] is :offline) == (readings[monitor] is none)
    }
  }

  claim if succeeds {
    in_order = @layout.monitors.map(monitor => readings[monitor])
    every monitor, slot in @slots {
      wavelet.is_coefficient(
        result[monitor],
        readings[monitor],
        @layout.links[slot],
        in_order[..slot],
      )
    }
  }

  values = @by_slot(readings)
  @slots.map(slot => wavelet.coefficient(@layout.links[slot], values, slot))
}

// Puts a caller's readings in the order of the slots.
internal fn Network.by_slot(self, readings: [i32?]) -> List<i32?> {
  check_count(@layout.monitors.size, readings)
  @layout.monitors.map(monitor => readings[monitor])
}

fn check_count(expected: Size, readings: [i32?]) {
  if readings.size != expected { fail WrongCount { expected, actual: readings.size } }
}
