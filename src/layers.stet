// Writes and reads the layers, which are alike in a snapshot and a message.
//
// The first layer begins with its format's preamble, if that has one, and then the header. Each
// layer is then one range-coded stream. The first stream starts with the monitors that are left out
// of the transform (see left_out.stet). Every other slot has its rounded detail in its own layer
// (see details.stet).
//
// The first stream ends with a stamp, which is a hash of the later layers. A phone never reads it,
// but every checksum covers it (see framing.stet). So even where two rounds begin alike, neither's
// layers can follow the other's.

part proofs/layers

import cursor
import xxh
import ./contents { Contents, Outline }
import ./details {
  Models, Scheme, add_guesses, is_predicted, is_sent, models_after, past_values, read_layer,
  write_layer,
}
import ./header { Header }
import ./left_out {
  are_slots, left_out_slots, past_slots, past_spikes, read_offline, read_spikes, toggled,
  write_slots, write_spikes,
}
import ./layering { Layout }
import ./range_coder { Reader, Stream, Writer }

// Each reading is replaced by what the phone will have, as it's written.
pub inline fn write_layers(
  layout: Layout,
  scheme: Scheme,
  take preamble: List<u8>,
  outline: Outline,
  edit values: [i32?],
) -> List<List<u8>> {
  proved require values.size == layout.links.size, outline.header.spans(values)
  proved require outline.is_in_order(values.size), outline.can_be_written()
  proved require are_slots(scheme.offline(), values.size)
  claim never panics
  claim terminates
  claim outline.header.spans(values)
  claim every slot, value in values {
    is_sent(outline.header.grid, scheme, (old values)[slot], value)
  }

  claim result.size == layout.layer_ends.size
    and result[0].starts_with(preamble)
    and are_layers(result, preamble.size, layout, scheme, outline, values)
  claim every bytes in result { bytes.last() is some(byte) and byte != 0 }

  // The first layer's stream is left open until the others are known.
  var first = Writer.new(), models = Models.new(), start = layout.layer_ends[0]
  write_slots(edit first, toggled(outline.offline, scheme.offline(), values.size))
  write_spikes(edit first, outline.spikes, outline.header.grid.lowest)
  write_layer(edit first, edit models, outline.header, layout, scheme, edit values, 0, start)
  spec coarsest = values[..start]

  var later = List<List<u8>>()
  for layer in 1..layout.layer_ends.size {
    invariant start == start_of(layout, layer) and later.size == layer - 1
    invariant outline.header.spans(values) and values[start..] == (old values)[start..]
    invariant values[..layout.layer_ends[0]] == coarsest

    // The values so far are what the phone will have, and the models have learned from just those.
    invariant models == models_after(outline.header, layout, scheme, values[..start])

    // Each of those values stands for its own reading.
    invariant every slot in 0..start {
      is_sent(outline.header.grid, scheme, (old values)[slot], values[slot])
    }

    invariant every k, bytes in later {
      is_layer(bytes, layout, scheme, outline, values[..layout.layer_ends[k + 1]], k + 1)
    }

    end = layout.layer_ends[layer]
    var writer = Writer.new()
    spec before = values
    write_layer(edit writer, edit models, outline.header, layout, scheme, edit values, start, end)
    later.push(writer.finish())
    prove every k in 0..layer {
      values[..layout.layer_ends[k]] == before[..layout.layer_ends[k]]
    }

    start = end
  }

  stream = first.finish_with(stamp_of(later))
  var layers: List<List<u8>> = [outline.header.bytes(before: preamble) + stream]
  prove is_layer(layers[0][(old preamble).size..], layout, scheme, outline, coarsest, 0)
  layers.append(later)
  layers
}

// It mustn't be a CRC, which the frames' own checksums could cancel out.
fn stamp_of(layers: [List<u8>]) -> u64 {
  var stamp = u64(0)
  for layer in layers { stamp = xxh.xxh64(layer, stamp) }
  stamp
}

// Passes over the preamble, which is for its format to read. Slots whose layers are missing get
// their predictions.
pub inline fn read_layers(
  layout: Layout,
  scheme: Scheme,
  layers: [[u8]],
  preamble_size: Size,
) -> Contents {
  proved require 0 < layers.size <= layout.layer_ends.size, preamble_size <= layers[0].size
  proved require are_slots(scheme.offline(), layout.links.size)
  spec count = layout.links.size
  spec settled_end = layout.layer_ends[layers.size - 1]
  claim never panics
  claim terminates
  claim if succeeds { result.outline.has_spikes_in_reach() }
  claim if succeeds {
    result.is_sound(count) and every slot in settled_end..count {
      scheme is :update(_)
        or is_predicted(layout.links[slot], result.values[..slot], result.values[slot])
    }
  }

  // Layers that were written are read back.
  claim every sent: Contents {
    if sent.is_sound(count)
        and are_layers(layers, preamble_size, layout, scheme, sent.outline, sent.values) {
      succeeds
        and result.outline == sent.outline
        and result.values[..settled_end] == sent.values[..settled_end]
    }
  }

  first = layers[0][preamble_size..]
  prove every sent: Contents {
    if are_layers(layers, preamble_size, layout, scheme, sent.outline, sent.values) {
      begins_with(first, scheme, sent.outline, count)
    }
  } by {
    first_layer_has_outline(
      first,
      layout,
      scheme,
      sent.outline,
      sent.values[..layout.layer_ends[0]],
    )
  }

  var (outline, reader) = read_outline(first, scheme, layout.links.size)
  is_left_out = left_out_slots(layout.links.size, outline.offline, outline.spikes)
  var values = List<i32?>.filled(layout.links.size, none), models = Models.new(), start = 0
  for layer, bytes in layers {
    invariant start == start_of(layout, layer) and values.size == count
    invariant every slot in 0..start { (values[slot] is none) == is_left_out[slot] }

    // The reader has the same values and models that the writer had at this layer.
    invariant every sent: Contents {
      if sent.is_sound(count)
          and are_layers(layers, preamble_size, layout, scheme, sent.outline, sent.values) {
        values[..start] == sent.values[..start]
          and models == models_after(outline.header, layout, scheme, sent.values[..start])
          and (layer > 0 or reader.place() == first_detail(first, scheme, outline, count))
      }
    }

    if layer > 0 { reader = Reader.new(bytes) }
    end = layout.layer_ends[layer]
    spec known = values[..start]
    spec opening = details.Opening { stream: reader.place(), models, known, is_left_out, end }
    prove every sent: Contents {
      if sent.is_sound(count)
          and are_layers(layers, preamble_size, layout, scheme, sent.outline, sent.values) {
        opening.leads_to(sent.values[..end], outline.header, layout, scheme)
      }
    }

    read_layer(
      reader,
      edit models,
      outline.header,
      layout,
      scheme,
      is_left_out,
      edit values,
      start,
      end,
    )
    start = end
  }

  add_guesses(outline.header, layout, scheme, is_left_out, edit values, start)
  Contents { outline, values }
}

// Also returns a reader that's at the first layer's details.
fn read_outline(bytes: [u8], scheme: Scheme, slot_count: Size) -> (Outline, Reader) {
  proved require slot_count <= u32.max_value(), are_slots(scheme.offline(), slot_count)
  claim never panics
  claim terminates
  claim if succeeds {
    result.0.is_in_order(slot_count) and result.0.has_spikes_in_reach()
  }

  claim every sent: Outline {
    if sent.is_in_order(slot_count) and begins_with(bytes, scheme, sent, slot_count) {
      succeeds
        and result.0 == sent
        and result.1.place() == first_detail(bytes, scheme, sent, slot_count)
    }
  }

  var input = cursor.new(bytes)
  header = Header.parse(edit input)
  var reader = Reader.new(input.rest)
  offline = read_offline(edit reader, scheme.offline(), slot_count)
  spikes = read_spikes(edit reader, slot_count, header.grid.lowest)
  (Outline { header, offline, spikes }, reader)
}
