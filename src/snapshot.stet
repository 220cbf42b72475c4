// Writes and reads a snapshot's layers.
//
// The first layer begins with the header, and each is then one range-coded stream. The first stream
// starts with the monitors that are left out of the transform (see left_out.stet). Every other slot
// has its rounded detail in its own layer (see details.stet).

import cursor
import ./details { Models, add_guesses, models_after, read_layer, write_layer }
import ./framing { BadSnapshot, Snapshot }
import ./header { Header }
import ./left_out {
  offline_slots, read_slots, read_spikes, skipped_slots, write_slots, write_spikes,
}
import ./network { Network, WrongCount }
import ./range_coder { Reader, Writer }
import ./spikes { Spike }

pub data Settings {
  // How far a reading may move. At 0, nothing is lost.
  tolerance: u32,

  // The lowest reading of each warning category but the first, in any order.
  thresholds: List<i32>,

  // A reading that's more than this above its neighbors is a spike. It's sent exactly, in the first
  // layer, and isn't used to predict others. Set it well above their everyday differences.
  spike_height: u32,
}

// What a phone knows of a monitor.
pub type Estimate =
  | offline
  | guess(i32)    // It's only predicted from coarser layers, so it may be far off.
  | settled(i32)  // It's within the tolerance and in the right category, and won't change.
  | spike(i32)    // It's the exact reading, which stands out from those around it.

// The city as it looks after the first `layers` layers. With `is_final`, there are no guesses.
pub data Preview { layers: Size, is_final: Bool, estimates: List<Estimate> }

pub fn encode(net: Network, readings: [i32?], settings: Settings) -> Snapshot fails WrongCount {
  // Each reading is replaced by what the phone will have, as it's written.
  var values = net.by_slot(readings)
  offline = offline_slots(values)
  corrections = spikes.find(net.peers, values, settings.spike_height)
  for spike in corrections { values[spike.slot] = none }
  header = Header.new(values, settings.tolerance, settings.thresholds)

  var layers = List<List<u8>>(), models = Models.new(), start = 0
  for layer, end in net.layout.layer_ends {
    invariant values.size == net.monitor_count() and header.spans(values)
    invariant start == if layer == 0 { 0 } else { net.layout.layer_ends[layer - 1] }
    invariant models == models_after(header, net.layout, values[..start])

    var writer = Writer.new()
    if layer == 0 {
      write_slots(edit writer, offline)
      write_spikes(edit writer, corrections, header.grid.lowest)
    }

    bytes = write_layer(writer, edit models, header, net.layout, edit values, start, end)
    layers.push(if layer == 0 { header.bytes() + bytes } else { bytes })
    start = end
  }

  framing.wrap(net.fingerprint, layers)
}

pub fn decode(net: Network, bytes: [u8]) -> List<i32?> fails BadSnapshot {
  claim never panics
  claim terminates

  layers = framing.unwrap(bytes, net.fingerprint, net.layer_count())
  if layers.size < net.layer_count() { fail BadSnapshot.incomplete }
  received = read_layers(net, layers) catch _ { fail BadSnapshot.damaged }
  var readings = net.slots.map(slot => received.values[slot])
  for spike in received.corrections { readings[net.layout.monitors[spike.slot]] = spike.reading }
  readings
}

pub fn preview(net: Network, bytes: [u8]) -> Preview? fails BadSnapshot {
  claim never panics
  claim terminates

  layers = framing.unwrap(bytes, net.fingerprint, net.layer_count())
  if layers.is_empty() { return none }
  received = read_layers(net, layers) catch _ { fail BadSnapshot.damaged }
  settled_end = net.layout.layer_ends[layers.size - 1]
  var estimates = net.slots.map(slot => {
    value = received.values[slot] else return Estimate.offline
    if slot < settled_end { Estimate.settled(value) } else { Estimate.guess(value) }
  })

  for spike in received.corrections {
    estimates[net.layout.monitors[spike.slot]] = :spike(spike.reading)
  }

  Preview { layers: layers.size, is_final: layers.size == net.layer_count(), estimates }
}

// The value of each slot that's in the transform, and the spikes that go on top of those.
type Received { values: List<i32?>, corrections: List<Spike> }

// Slots whose layers are missing get their predictions.
fn read_layers(net: Network, layers: [[u8]]) -> Received {
  proved require 0 < layers.size <= net.layer_count()
  claim never panics
  claim terminates
  claim if succeeds {
    result.values.size == net.monitor_count()
      and every spike in result.corrections { spike.slot < net.monitor_count() }
  }

  var input = cursor.new(layers[0])
  header = Header.parse(edit input)
  var reader = Reader.new(input.rest)
  offline = read_slots(edit reader, net.monitor_count())
  corrections = read_spikes(edit reader, net.monitor_count(), header.grid.lowest)
  is_skipped = skipped_slots(net.monitor_count(), offline, corrections)

  var values = List<i32?>.filled(net.monitor_count(), none), models = Models.new(), start = 0
  for layer, bytes in layers {
    invariant values.size == net.monitor_count() and header.spans(values)
    invariant start == if layer == 0 { 0 } else { net.layout.layer_ends[layer - 1] }
    invariant every slot in start..values.size { values[slot] is none }

    if layer > 0 { reader = Reader.new(bytes) }
    end = net.layout.layer_ends[layer]
    read_layer(reader, edit models, header, net.layout, is_skipped, edit values, start, end)
    start = end
  }

  add_guesses(header, net.layout, is_skipped, edit values, start)
  Received { values, corrections }
}
