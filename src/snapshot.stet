// Writes and reads a snapshot's layers.
//
// The first layer begins with the header, and each is then one range-coded stream. The first stream
// starts with the monitors that are left out of the transform:
//
//   the offline slots   a count, and the gaps between them
//   the spikes          their slots in the same way, and then each reading less the header's lowest
//
// Every other slot has its rounded detail in its own layer, as a count of steps in zigzag form, and
// then its count of crossings if a threshold splits its bin (see rounding.stet).
//
// The writer predicts from the values that the phone will have, and not from the true readings. So
// one monitor's rounding never adds to another's, and the tolerance holds however many layers there
// are.

part proofs/snapshot

import cursor
import leb128
import ./framing { BadSnapshot, Snapshot }
import ./header { Header }
import ./layering { Layout }
import ./network { Network, WrongCount }
import ./range_coder { Invalid, Model, Reader, Stream, Writer }
import ./rounding { Bin, Grid }
import ./spikes { Spike, are_in_order }
import ./wavelet { Links }

pub data Settings {
  // How far a reading may move. At 0, nothing is lost.
  tolerance: u32,

  // The lowest reading of each warning category but the first, in any order.
  thresholds: List<i32>,

  // A reading that's more than this above its neighbors is a spike. It's sent exactly, in the first
  // layer, and isn't used to predict others. Set it well above their everyday differences.
  spike_height: u32,
}

// What a phone knows of a monitor.
pub type Estimate =
  | offline
  | guess(i32)    // It's only predicted from coarser layers, so it may be far off.
  | settled(i32)  // It's within the tolerance and in the right category, and won't change.
  | spike(i32)    // It's the exact reading, which stands out from those around it.

// The city as it looks after the first `layers` layers. With `is_final`, there are no guesses.
pub data Preview { layers: Size, is_final: Bool, estimates: List<Estimate> }

const spread_classes = 12

// What the writer and the reader both learn as they go. It carries over from layer to layer.
type Models {
  steps: [Model; spread_classes] = [Model.new(); spread_classes],
  crossings: [Model; 2] = [Model.new(); 2],
}

// A predicted value, and which model suits its detail.
type Forecast { value: i32, class: Size } where class < spread_classes

inline fn forecast(header: Header, links: Links, earlier: [i32?]) -> Forecast {
  require links.is_before(earlier.size)
  claim never panics
  claim terminates
  claim if header.spans(earlier) { header.grid.lowest <= result.value <= header.grid.highest }

  proof {
    wavelet.prediction_is_within(links, earlier, i32.min_value(), i32.max_value())
    if header.spans(earlier) {
      wavelet.prediction_is_within(links, earlier, header.grid.lowest, header.grid.highest)
    }
  }

  prediction = wavelet.predict(links, earlier) else return Forecast { value: header.base, class: 0 }

  // This is roughly the logarithm of the spread in steps, without a division.
  class = (prediction.spread >> (header.grid.step().bit_width() - 1)).bit_width()
  Forecast { value: prediction.rounded(), class: min(class, spread_classes - 1) }
}

// A reading is likelier to be on the same side of a threshold as its bin's center.
fn crossing_class(bin: Bin, threshold: i32) -> Size { Int(threshold <= bin.center) }

pub fn encode(net: Network, readings: [i32?], settings: Settings) -> Snapshot fails WrongCount {
  // Each reading is replaced by what the phone will have, as it's written.
  var values = net.by_slot(readings)
  offline = offline_slots(values)
  corrections = spikes.find(net.peers, values, settings.spike_height)
  for spike in corrections { values[spike.slot] = none }
  header = Header.new(values, settings.tolerance, settings.thresholds)

  var layers = List<List<u8>>(), models = Models {}, start = 0
  for layer, end in net.layout.layer_ends {
    invariant values.size == net.monitor_count() and header.spans(values)
    invariant start == if layer == 0 { 0 } else { net.layout.layer_ends[layer - 1] }
    invariant models == models_after(header, net.layout, values[..start])

    var writer = Writer.new()
    if layer == 0 {
      write_slots(edit writer, offline)
      write_spikes(edit writer, corrections, header.grid.lowest)
    }

    bytes = write_layer(writer, edit models, header, net.layout, edit values, start, end)
    layers.push(if layer == 0 { header.bytes() + bytes } else { bytes })
    start = end
  }

  framing.wrap(net.fingerprint, layers)
}

// Finishes a stream with the slots in start..end, and replaces their readings with what the phone
// will have.
simd fn write_layer(
  take writer: Writer,
  edit models: Models,
  header: Header,
  layout: Layout,
  edit values: [i32?],
  start: Size,
  end: Size,
) -> List<u8> {
  require start <= end <= values.size, values.size == layout.links.size
  proved require header.spans(values), models == models_after(header, layout, values[..start])
  claim header.spans(values) and models == models_after(header, layout, values[..end])
  claim values[..start] == (old values)[..start] and values[end..] == (old values)[end..]
  claim every slot in start..end { is_rounded(header.grid, (old values)[slot], values[slot]) }
  claim result.size > 0
  claim past_values(writer.place_in(result), header, layout, values[..end], start).fits()

  spec first = writer
  for slot in start..end {
    invariant header.spans(values) and models == models_after(header, layout, values[..slot])
    invariant values[..start] == (old values)[..start] and values[slot..] == (old values)[slot..]
    invariant every i in start..slot { is_rounded(header.grid, (old values)[i], values[i]) }
    invariant every bytes: List<u8> {
      writer.place_in(bytes)
        == past_values(first.place_in(bytes), header, layout, values[..slot], start)
    }

    spec earlier = values[..slot]
    reading = values[slot] else continue
    expected = forecast(header, layout.links[slot], values[..slot])
    values[slot] = write_reading(edit writer, edit models, header.grid, expected, reading)
    prove values[..slot + 1][..slot] == earlier
  }

  writer.finish()
}

pub fn decode(net: Network, bytes: [u8]) -> List<i32?> fails BadSnapshot {
  claim never panics
  claim terminates

  layers = framing.unwrap(bytes, net.fingerprint, net.layer_count())
  if layers.size < net.layer_count() { fail BadSnapshot.incomplete }
  received = read_layers(net, layers) catch _ { fail BadSnapshot.damaged }
  var readings = net.slots.map(slot => received.values[slot])
  for spike in received.corrections { readings[net.layout.monitors[spike.slot]] = spike.reading }
  readings
}

pub fn preview(net: Network, bytes: [u8]) -> Preview? fails BadSnapshot {
  claim never panics
  claim terminates

  layers = framing.unwrap(bytes, net.fingerprint, net.layer_count())
  if layers.is_empty() { return none }
  received = read_layers(net, layers) catch _ { fail BadSnapshot.damaged }
  settled_end = net.layout.layer_ends[layers.size - 1]
  var estimates = net.slots.map(slot => {
    value = received.values[slot] else return Estimate.offline
    if slot < settled_end { Estimate.settled(value) } else { Estimate.guess(value) }
  })

  for spike in received.corrections {
    estimates[net.layout.monitors[spike.slot]] = :spike(spike.reading)
  }

  Preview { layers: layers.size, is_final: layers.size == net.layer_count(), estimates }
}

// The value of each slot that's in the transform, and the spikes that go on top of those.
type Received { values: List<i32?>, corrections: List<Spike> }

// Slots whose layers are missing get their predictions.
fn read_layers(net: Network, layers: [[u8]]) -> Received {
  proved require 0 < layers.size <= net.layer_count()
  claim never panics
  claim terminates
  claim if succeeds {
    result.values.size == net.monitor_count()
      and every spike in result.corrections { spike.slot < net.monitor_count() }
  }

  var input = cursor.new(layers[0])
  header = Header.parse(edit input)
  var reader = Reader.new(input.rest)
  offline = read_slots(edit reader, net.monitor_count())
  corrections = read_spikes(edit reader, net.monitor_count(), header.grid.lowest)
  is_skipped = skipped_slots(net.monitor_count(), offline, corrections)

  var values = List<i32?>.filled(net.monitor_count(), none), models = Models {}, start = 0
  for layer, bytes in layers {
    invariant values.size == net.monitor_count() and header.spans(values)
    invariant start == if layer == 0 { 0 } else { net.layout.layer_ends[layer - 1] }
    invariant every slot in start..values.size { values[slot] is none }

    if layer > 0 { reader = Reader.new(bytes) }
    end = net.layout.layer_ends[layer]
    read_layer(reader, edit models, header, net.layout, is_skipped, edit values, start, end)
    start = end
  }

  add_guesses(header, net.layout, is_skipped, edit values, start)
  Received { values, corrections }
}

// Fills in the values of the slots in start..end.
simd fn read_layer(
  take reader: Reader,
  edit models: Models,
  header: Header,
  layout: Layout,
  is_skipped: [Bool],
  edit values: [i32?],
  start: Size,
  end: Size,
) {
  require start <= end <= values.size,
    values.size == is_skipped.size,
    values.size == layout.links.size
  proved require header.spans(values), every slot in start..values.size { values[slot] is none }
  claim never panics
  claim terminates
  claim header.spans(values)
  claim values[..start] == (old values)[..start] and values[end..] == (old values)[end..]
  claim if succeeds {
    every slot in start..end { (values[slot] is none) == is_skipped[slot] }
  }

  // If some values come next, they're the ones that are read.
  claim every sent: List<i32?> {
    if sent.size == end
        and come_next(reader, old models, header, layout, is_skipped, (old values)[..start], sent) {
      succeeds and values[..end] == sent and models == models_after(header, layout, sent)
    }
  }

  spec first = reader
  for slot in start..end {
    invariant header.spans(values)
    invariant values[..start] == (old values)[..start] and values[slot..] == (old values)[slot..]
    invariant every i in start..slot { (values[i] is none) == is_skipped[i] }
    invariant every sent: List<i32?> {
      if sent.size == end
          and come_next(
            first,
            old models,
            header,
            layout,
            is_skipped,
            (old values)[..start],
            sent,
          ) {
        values[..slot] == sent[..slot]
          and models == models_after(header, layout, sent[..slot])
          and reader.place() == past_values(first.place(), header, layout, sent[..slot], start)
      }
    }

    prove every sent: List<i32?> {
      if sent.size == end
          and come_next(
            first,
            old models,
            header,
            layout,
            is_skipped,
            (old values)[..start],
            sent,
          ) {
        sent[..slot + 1][..slot] == sent[..slot]
          and past_values(first.place(), header, layout, sent[..slot + 1], start).fits()
      }
    } by {
      earlier_values_fit(first.place(), header, layout, sent, start, slot + 1)
    }

    if is_skipped[slot] { continue }
    expected = forecast(header, layout.links[slot], values[..slot])
    values[slot] = read_reading(edit reader, edit models, header.grid, expected)
  }
}

// Fills in a prediction for each slot from `start` on, whose layers haven't arrived.
fn add_guesses(
  header: Header,
  layout: Layout,
  is_skipped: [Bool],
  edit values: [i32?],
  start: Size,
) {
  require start <= values.size, values.size == is_skipped.size, values.size == layout.links.size
  proved require header.spans(values)
  claim never panics
  claim terminates
  claim header.spans(values)

  for slot in start..values.size {
    invariant header.spans(values)

    if is_skipped[slot] { continue }
    values[slot] = forecast(header, layout.links[slot], values[..slot]).value
  }
}

// Marks the slots that are left out of the transform.
fn skipped_slots(slot_count: Size, offline: [Size], corrections: [Spike]) -> List<Bool> {
  proved require every slot in offline { slot < slot_count }
  proved require every spike in corrections { spike.slot < slot_count }
  claim never panics
  claim terminates
  claim if succeeds { result.size == slot_count }

  var is_skipped = List.filled(slot_count, false)
  for slot in offline { is_skipped[slot] = true }
  for spike in corrections {
    if is_skipped[spike.slot] { fail Invalid {} }
    is_skipped[spike.slot] = true
  }

  is_skipped
}

// Returns the value that `read_reading` will.
fn write_reading(
  edit writer: Writer,
  edit models: Models,
  grid: Grid,
  expected: Forecast,
  reading: i32,
) -> i32 {
  proved require grid.lowest <= reading <= grid.highest
  claim result == grid.round_trip(reading, expected.value)
  claim models == (old models).after(grid, expected, result)
  claim every bytes: List<u8> {
    writer.place_in(bytes)
      == past_value((old writer).place_in(bytes), old models, grid, expected, result)
  }

  proof rounding.rounds_to_itself(grid, reading, expected.value)
  steps = grid.steps_to(reading, expected.value)
  writer.number(edit models.steps[expected.class], Int(leb128.zigzag(steps)))
  bin = grid.bin(expected.value, steps) else panic("a reading is in the bin that it rounds to")

  var crossings = 0
  if grid.split(bin) is some(threshold) {
    crossings = grid.crossings(bin, reading)
    writer.number(edit models.crossings[crossing_class(bin, threshold)], crossings)
  }

  grid.restore(bin, crossings) else panic("a reading's bin has a value in its category")
}

fn read_reading(edit reader: Reader, edit models: Models, grid: Grid, expected: Forecast) -> i32 {
  claim never panics
  claim terminates
  claim if succeeds { grid.lowest <= result <= grid.highest }
  claim every value: i32 {
    if past_value((old reader).place(), old models, grid, expected, value).fits() {
      succeeds
        and result == value
        and models == (old models).after(grid, expected, value)
        and reader.place() == past_value((old reader).place(), old models, grid, expected, value)
    }
  }

  steps = leb128.from_zigzag(u64(reader.number(edit models.steps[expected.class])))
  bin = grid.bin(expected.value, steps) else fail Invalid {}

  var crossings = 0
  if grid.split(bin) is some(threshold) {
    crossings = reader.number(edit models.crossings[crossing_class(bin, threshold)])
  }

  grid.restore(bin, crossings) else fail Invalid {}
}

fn offline_slots(readings: [i32?]) -> List<Size> {
  claim are_slots(result, readings.size)
  claim every slot, reading in readings { result.has(slot) == (reading is none) }

  var slots = List<Size>()
  for slot, reading in readings {
    invariant are_slots(slots, slot)
    invariant every i in 0..slot { slots.has(i) == (readings[i] is none) }

    if reading is none { slots.push(slot) }
  }

  slots
}

// Writes slots that are in rising order.
fn write_slots(edit writer: Writer, slots: [Size]) {
  claim every bytes: List<u8> {
    writer.place_in(bytes) == past_slots((old writer).place_in(bytes), slots)
  }

  var model = Model.new(), next = 0
  writer.number(edit model, slots.size)
  for at, slot in slots {
    invariant every bytes: List<u8> {
      past_gaps(writer.place_in(bytes), model, next, slots[at..])
        == past_slots((old writer).place_in(bytes), slots)
    }

    writer.number(edit model, slot - next)
    next = slot + 1
  }
}

fn read_slots(edit reader: Reader, slot_count: Size) -> List<Size> {
  proved require slot_count <= u32.max_value()
  claim never panics
  claim terminates
  claim if succeeds { are_slots(result, slot_count) }
  claim every sent: List<Size> {
    if are_slots(sent, slot_count) and past_slots((old reader).place(), sent).fits() {
      succeeds and result == sent and reader.place() == past_slots((old reader).place(), sent)
    }
  }

  var slots = List<Size>(), model = Model.new(), next = 0
  count = reader.number(edit model)
  for at in 0..count {
    invariant slots.size == at and 0 <= next <= slot_count and are_slots(slots, next)
    invariant every sent: List<Size> {
      if are_slots(sent, slot_count) and past_slots((old reader).place(), sent).fits() {
        count == sent.size
          and slots == sent[..at]
          and past_gaps(reader.place(), model, next, sent[at..])
            == past_slots((old reader).place(), sent)
      }
    }

    slot = next + reader.number(edit model)
    if slot >= slot_count { fail Invalid {} }
    slots.push(slot)
    next = slot + 1
  }

  slots
}

// The lowest reading is never a spike, so every spike is above it.
fn write_spikes(edit writer: Writer, corrections: [Spike], lowest: i32) {
  claim every bytes: List<u8> {
    writer.place_in(bytes) == past_spikes((old writer).place_in(bytes), corrections, lowest)
  }

  write_slots(edit writer, corrections.map(spike => spike.slot))
  var model = Model.new()
  for at, spike in corrections {
    invariant every bytes: List<u8> {
      past_heights(writer.place_in(bytes), model, corrections[at..], lowest)
        == past_spikes((old writer).place_in(bytes), corrections, lowest)
    }

    writer.number(edit model, Int(spike.reading) - lowest)
  }
}

fn read_spikes(edit reader: Reader, slot_count: Size, lowest: i32) -> List<Spike> {
  proved require slot_count <= u32.max_value()
  claim never panics
  claim terminates
  claim if succeeds { are_in_order(result, slot_count) }
  claim every sent: List<Spike> {
    if are_in_order(sent, slot_count) and past_spikes((old reader).place(), sent, lowest).fits() {
      succeeds
        and result == sent
        and reader.place() == past_spikes((old reader).place(), sent, lowest)
    }
  }

  prove every sent: List<Spike> {
    if are_in_order(sent, slot_count) { are_slots(slots_of(sent), slot_count) }
  }

  slots = read_slots(edit reader, slot_count)
  var corrections = List<Spike>(), model = Model.new()
  for at, slot in slots {
    invariant corrections.size == at and every i in 0..at { corrections[i].slot == slots[i] }
    invariant every sent: List<Spike> {
      if are_in_order(sent, slot_count) and past_spikes((old reader).place(), sent, lowest).fits() {
        slots == slots_of(sent)
          and corrections == sent[..at]
          and past_heights(reader.place(), model, sent[at..], lowest)
            == past_spikes((old reader).place(), sent, lowest)
      }
    }

    reading = i32.of(reader.number(edit model) + lowest) else fail Invalid {}
    corrections.push(Spike { slot, reading })
  }

  corrections
}
