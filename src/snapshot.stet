// Writes and reads a snapshot's layers. A message has the same ones (see message.stet).
//
// The first layer begins with the header, and each is then one range-coded stream. The first stream
// starts with the monitors that are left out of the transform (see left_out.stet). Every other slot
// has its rounded detail in its own layer (see details.stet).
//
// The first stream ends with a stamp, which is a hash of the later layers. A phone never reads it,
// but every checksum covers it (see framing.stet). So even where two rounds begin alike, neither's
// layers can follow the other's.

part proofs/snapshot

import cursor
import xxh
import ./details {
  Models, Scheme, add_guesses, is_predicted, is_sent, models_after, past_values, read_layer,
  write_layer,
}
import ./framing { BadBytes, Framed }
import ./header { Header }
import ./left_out {
  are_slots, past_slots, past_spikes, offline_slots, read_offline, read_spikes, skipped_slots,
  toggled, write_slots, write_spikes,
}
import ./layering { Layout }
import ./network { Network, WrongCount }
import ./promises {
  changes_only_guesses, guesses_are_predicted, has_whole_layers, is_among, is_faithful, is_true,
}
import ./range_coder { Reader, Stream, Writer }
import ./spikes { Spike, are_in_order, has_slot }

pub data Settings {
  // How far a reading may move. At 0, nothing is lost.
  tolerance: u32,

  // The lowest reading of each warning category but the first, in any order.
  thresholds: List<i32>,

  // A reading that's more than this above its neighbors is a spike, and one that far below them is
  // a dip. Either is sent exactly, in the first layer, and isn't used to predict others. Set it
  // well above their everyday differences.
  spike_height: u32,
}

pub type Snapshot = Framed

pub type BadSnapshot = unknown_format | wrong_network | damaged | incomplete

BadSnapshot is Shown {
  fn text(self) -> Text {
    match self {
      :unknown_format => "these bytes aren't a snapshot in a format that this version knows"
      :wrong_network => "the snapshot was made for another network"
      :damaged => "the snapshot is damaged"
      :incomplete => "the snapshot's final layer hasn't arrived"
    }
  }
}

// What a phone knows of a monitor.
pub type Estimate =
  | offline
  | guess(i32)    // It's only predicted from coarser layers, so it may be far off.
  | settled(i32)  // It's within the tolerance and in the right category, and won't change.
  | spike(i32)    // It's the exact reading, which is far above or far below those around it.

// The city as it looks after the first `layers` layers. With `is_final`, there are no guesses.
pub data Preview { layers: Size, is_final: Bool, estimates: List<Estimate> }

// What the first layer says before any details.
pub data Outline { header: Header, offline: List<Size>, corrections: List<Spike> }

// All that a snapshot says. A slot's value is none if it's offline or a spike.
pub data Contents { outline: Outline, values: List<i32?> }

pub simd fn encode(net: Network, readings: [i32?], settings: Settings) -> Snapshot
    fails WrongCount {
  claim never panics
  claim terminates
  claim fails == (readings.size != net.monitor_count())
  claim if succeeds {
    final = decode(net, result.bytes)
    final.size == readings.size and every monitor, value in final {
      is_faithful(value, readings[monitor], settings) and is_among(value, readings)
    }
  }

  claim if succeeds {
    every size in 0..result.bytes.size { decode(net, result.bytes[..size]) fails :incomplete }
  }

  claim if succeeds {
    every size in 0..=result.bytes.size {
      has_whole_layers(preview(net, result.bytes[..size]), result, size)
    }
  }

  claim if succeeds {
    every size in 0..=result.bytes.size {
      is_true(preview(net, result.bytes[..size]), decode(net, result.bytes), readings)
    }
  }

  claim if succeeds {
    every more in 0..=result.bytes.size {
      every fewer in 0..=more {
        changes_only_guesses(
          preview(net, result.bytes[..fewer]),
          preview(net, result.bytes[..more]),
        )
      }
    }
  }

  var contents = sort_out(net, net.by_slot(readings), settings)
  layers = write_layers(net.layout, :snapshot, contents.outline, edit contents.values)
  written = framing.wrap(net.fingerprint, layers, :snapshot)
  proof reads_back(Trip { net, readings, settings, contents, layers, written })
  written
}

// Takes the readings in the order of the slots, and sets the spikes apart. Nothing is rounded yet.
pub fn sort_out(net: Network, take readings: List<i32?>, settings: Settings) -> Contents {
  proved require readings.size == net.monitor_count()
  claim never panics
  claim terminates
  claim result.outline.can_be_written()
    and result.is_sound(readings.size)
    and result.outline.suits(readings, settings)
  claim every slot, value in result.values { value is none or value == readings[slot] }
  claim result.has_range_of(readings)

  offline = offline_slots(readings)
  corrections = spikes.find(net.peers, readings, settings.spike_height)
  var values = readings
  for spike in corrections { values[spike.slot] = none }

  apart = corrections.map(spike => spike.reading)
  header = Header.new(values, settings.tolerance, settings.thresholds, apart)
  Contents { outline: Outline { header, offline, corrections }, values }
}

// Each reading is replaced by what the phone will have, as it's written.
pub inline fn write_layers(
  layout: Layout,
  scheme: Scheme,
  outline: Outline,
  edit values: [i32?],
) -> List<List<u8>> {
  proved require values.size == layout.links.size, outline.header.spans(values)
  proved require outline.is_in_order(values.size), outline.can_be_written()
  proved require are_slots(scheme.offline(), values.size)
  claim never panics
  claim terminates
  claim outline.header.spans(values)
  claim every slot, value in values {
    is_sent(outline.header.grid, scheme, (old values)[slot], value)
  }

  claim result.size == layout.layer_ends.size
    and are_layers(result, layout, scheme, outline, values)
  claim every bytes in result { bytes.last() is some(byte) and byte != 0 }

  // The first layer's stream is left open until the others are known.
  var first = Writer.new(), models = Models.new(), start = layout.layer_ends[0]
  write_slots(edit first, toggled(outline.offline, scheme.offline(), values.size))
  write_spikes(edit first, outline.corrections, outline.header.grid.lowest)
  write_layer(edit first, edit models, outline.header, layout, scheme, edit values, 0, start)
  spec coarsest = values[..start]

  var later = List<List<u8>>()
  for layer in 1..layout.layer_ends.size {
    invariant start == start_of(layout, layer) and later.size == layer - 1
    invariant outline.header.spans(values) and values[start..] == (old values)[start..]
    invariant values[..layout.layer_ends[0]] == coarsest

    // The values so far are what the phone will have, and the models have learned from just those.
    invariant models == models_after(outline.header, layout, scheme, values[..start])

    // Each of those values stands for its own reading.
    invariant every slot in 0..start {
      is_sent(outline.header.grid, scheme, (old values)[slot], values[slot])
    }

    invariant every k, bytes in later {
      is_layer(bytes, layout, scheme, outline, values[..layout.layer_ends[k + 1]], k + 1)
    }

    end = layout.layer_ends[layer]
    var writer = Writer.new()
    spec before = values
    write_layer(edit writer, edit models, outline.header, layout, scheme, edit values, start, end)
    later.push(writer.finish())
    prove every k in 0..layer {
      values[..layout.layer_ends[k]] == before[..layout.layer_ends[k]]
    }

    start = end
  }

  stream = first.finish_with(stamp_of(later))
  var layers: List<List<u8>> = [outline.header.bytes() + stream]
  prove is_layer(layers[0], layout, scheme, outline, coarsest, 0)
  layers.append(later)
  layers
}

// It mustn't be a CRC, which the frames' own checksums could cancel out.
fn stamp_of(layers: [List<u8>]) -> u64 {
  var stamp = u64(0)
  for layer in layers { stamp = xxh.xxh64(layer, stamp) }
  stamp
}

pub fn decode(net: Network, bytes: [u8]) -> List<i32?> fails BadSnapshot {
  claim never panics
  claim terminates

  layers = whole_layers(net, bytes)
  if layers.size < net.layer_count() { fail BadSnapshot.incomplete }
  received = read_layers(net.layout, :snapshot, layers) catch _ { fail BadSnapshot.damaged }
  readings_of(net, received)
}

// Puts the values in the order of the monitors, with the spikes on top.
pub fn readings_of(net: Network, contents: Contents) -> List<i32?> {
  proved require contents.is_sound(net.monitor_count())
  claim never panics
  claim terminates
  claim result.size == net.monitor_count()
  claim every monitor, reading in result { reading == contents.reading_at(net.slots[monitor]) }

  var readings = net.slots.map(slot => contents.values[slot])
  for at, spike in contents.outline.corrections {
    invariant readings.size == net.monitor_count()
    invariant every monitor, slot in net.slots {
      readings[monitor]
        == (spikes.reading_at(contents.outline.corrections[..at], slot) else contents.values[slot])
    }

    readings[net.layout.monitors[spike.slot]] = spike.reading
  }

  readings
}

pub fn preview(net: Network, bytes: [u8]) -> Preview? fails BadSnapshot {
  claim never panics
  claim terminates
  claim if succeeds and result is some(shown) { guesses_are_predicted(net, shown.estimates) }

  layers = whole_layers(net, bytes)
  if layers.is_empty() { return none }
  received = read_layers(net.layout, :snapshot, layers) catch _ { fail BadSnapshot.damaged }
  shown = preview_of(net, received, layers.size)
  proof usable_are_the_values(
    net,
    received,
    shown.estimates,
    net.layout.layer_ends[layers.size - 1],
  )
  shown
}

fn whole_layers(net: Network, bytes: [u8]) -> List<[u8]> fails BadSnapshot {
  from bytes

  framing.unwrap(bytes, net.fingerprint, net.layer_count(), :snapshot) catch e { fail refusal(e) }
}

table refusal(error: BadBytes) -> BadSnapshot {
  :unknown_format => :unknown_format
  :wrong_network  => :wrong_network
  :damaged        => :damaged
}

pub fn preview_of(net: Network, contents: Contents, layers: Size) -> Preview {
  proved require contents.is_sound(net.monitor_count()), 0 < layers <= net.layer_count()

  estimates = estimates_of(net, contents, net.layout.layer_ends[layers - 1])
  Preview { layers, is_final: layers == net.layer_count(), estimates }
}

// The slots from `settled_end` on have only been predicted.
fn estimates_of(net: Network, contents: Contents, settled_end: Size) -> List<Estimate> {
  proved require contents.is_sound(net.monitor_count())
  claim never panics
  claim terminates
  claim result.size == net.monitor_count()
  claim every monitor, estimate in result {
    estimate == contents.estimate_at(net.slots[monitor], settled_end)
  }

  var estimates = net.slots.map(slot => estimate_of(contents.values[slot], slot < settled_end))
  for at, spike in contents.outline.corrections {
    invariant estimates.size == net.monitor_count()
    invariant every monitor, slot in net.slots {
      if spikes.reading_at(contents.outline.corrections[..at], slot) is some(reading) {
        estimates[monitor] == :spike(reading)
      } else {
        estimates[monitor] == estimate_of(contents.values[slot], slot < settled_end)
      }
    }

    estimates[net.layout.monitors[spike.slot]] = :spike(spike.reading)
  }

  estimates
}

fn estimate_of(value: i32?, is_settled: Bool) -> Estimate {
  number = value else return :offline
  if is_settled { :settled(number) } else { :guess(number) }
}

// Slots whose layers are missing get their predictions.
pub inline fn read_layers(layout: Layout, scheme: Scheme, layers: [[u8]]) -> Contents {
  proved require 0 < layers.size <= layout.layer_ends.size,
    are_slots(scheme.offline(), layout.links.size)
  spec count = layout.links.size
  spec settled_end = layout.layer_ends[layers.size - 1]
  claim never panics
  claim terminates
  claim if succeeds { result.outline.has_spikes_in_reach() }
  claim if succeeds {
    result.is_sound(count) and every slot in settled_end..count {
      scheme is :update(_)
        or is_predicted(layout.links[slot], result.values[..slot], result.values[slot])
    }
  }

  // Layers that were written are read back.
  claim every sent: Contents {
    if sent.is_sound(count) and are_layers(layers, layout, scheme, sent.outline, sent.values) {
      succeeds
        and result.outline == sent.outline
        and result.values[..settled_end] == sent.values[..settled_end]
    }
  }

  prove every sent: Contents {
    if are_layers(layers, layout, scheme, sent.outline, sent.values) {
      begins_with(layers[0], scheme, sent.outline, count)
    }
  } by {
    first_layer_has_outline(
      layers[0],
      layout,
      scheme,
      sent.outline,
      sent.values[..layout.layer_ends[0]],
    )
  }

  var (outline, reader) = read_outline(layers[0], scheme, layout.links.size)
  is_skipped = skipped_slots(layout.links.size, outline.offline, outline.corrections)
  var values = List<i32?>.filled(layout.links.size, none), models = Models.new(), start = 0
  for layer, bytes in layers {
    invariant start == start_of(layout, layer) and values.size == count
    invariant every slot in 0..start { (values[slot] is none) == is_skipped[slot] }

    // The reader has the same values and models that the writer had at this layer.
    invariant every sent: Contents {
      if sent.is_sound(count) and are_layers(layers, layout, scheme, sent.outline, sent.values) {
        values[..start] == sent.values[..start]
          and models == models_after(outline.header, layout, scheme, sent.values[..start])
          and (layer > 0 or reader.place() == first_detail(layers[0], scheme, outline, count))
      }
    }

    if layer > 0 { reader = Reader.new(bytes) }
    end = layout.layer_ends[layer]
    spec known = values[..start]
    spec opening = details.Opening { stream: reader.place(), models, known, is_skipped, end }
    prove every sent: Contents {
      if sent.is_sound(count) and are_layers(layers, layout, scheme, sent.outline, sent.values) {
        opening.leads_to(sent.values[..end], outline.header, layout, scheme)
      }
    }

    read_layer(
      reader,
      edit models,
      outline.header,
      layout,
      scheme,
      is_skipped,
      edit values,
      start,
      end,
    )
    start = end
  }

  add_guesses(outline.header, layout, scheme, is_skipped, edit values, start)
  Contents { outline, values }
}

// Also returns a reader that's at the first layer's details.
fn read_outline(bytes: [u8], scheme: Scheme, slot_count: Size) -> (Outline, Reader) {
  proved require slot_count <= u32.max_value(), are_slots(scheme.offline(), slot_count)
  claim never panics
  claim terminates
  claim if succeeds {
    result.0.is_in_order(slot_count) and result.0.has_spikes_in_reach()
  }

  claim every sent: Outline {
    if sent.is_in_order(slot_count) and begins_with(bytes, scheme, sent, slot_count) {
      succeeds
        and result.0 == sent
        and result.1.place() == first_detail(bytes, scheme, sent, slot_count)
    }
  }

  var input = cursor.new(bytes)
  header = Header.parse(edit input)
  var reader = Reader.new(input.rest)
  offline = read_offline(edit reader, scheme.offline(), slot_count)
  corrections = read_spikes(edit reader, slot_count, header.grid.lowest)
  (Outline { header, offline, corrections }, reader)
}
