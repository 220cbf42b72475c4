// What the layers' bytes mean.

part of layers

spec fn start_of(layout: Layout, layer: Int) -> Int { layout.layer_ends.get(layer - 1) else 0 }

// Where a reader of the first layer is, once it's past the outline.
spec fn first_detail(bytes: [u8], scheme: Scheme, outline: Outline, slot_count: Size) -> Stream {
  stream = Stream.of(bytes[min(outline.header.encoding().size, bytes.size)..])
  listed = left_out.in_just_one(outline.offline, scheme.offline(), slot_count)
  past_spikes(past_slots(stream, listed), outline.spikes, outline.header.grid.lowest)
}

spec fn begins_with(bytes: [u8], scheme: Scheme, outline: Outline, slot_count: Size) -> Bool {
  bytes.starts_with(outline.header.encoding())
    and first_detail(bytes, scheme, outline, slot_count).fits()
}

// Whether the bytes are a layer that ends with the last of these values.
spec fn is_layer(
  bytes: [u8],
  layout: Layout,
  scheme: Scheme,
  outline: Outline,
  values: [i32?],
  layer: Int,
) -> Bool {
  opaque
  stream = if layer == 0 {
    first_detail(bytes, scheme, outline, layout.links.size)
  } else {
    Stream.of(bytes)
  }

  (layer > 0 or bytes.starts_with(outline.header.encoding()))
    and past_values(stream, outline.header, layout, scheme, values, start_of(layout, layer)).fits()
}

// Whether these are the first layers that are written for this outline and these values, after a
// preamble of this size.
pub spec fn are_layers(
  layers: [[u8]],
  preamble_size: Size,
  layout: Layout,
  scheme: Scheme,
  outline: Outline,
  values: [i32?],
) -> Bool {
  layers.size <= layout.layer_ends.size
    and values.size == layout.links.size
    and every layer, bytes in layers {
      known = values[..layout.layer_ends[layer]]
      if layer == 0 {
        preamble_size <= bytes.size
          and is_layer(bytes[preamble_size..], layout, scheme, outline, known, 0)
      } else {
        is_layer(bytes, layout, scheme, outline, known, layer)
      }
    }
}

proof fn first_layer_has_outline(
  bytes: [u8],
  layout: Layout,
  scheme: Scheme,
  outline: Outline,
  values: [i32?],
) {
  require values.size <= layout.links.size, is_layer(bytes, layout, scheme, outline, values, 0)

  claim begins_with(bytes, scheme, outline, layout.links.size)

  unfold is_layer(bytes, layout, scheme, outline, values, 0)
}
