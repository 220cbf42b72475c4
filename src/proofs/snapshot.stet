// What a snapshot's layers mean, and the lemmas that carry that up to `encode`.

part of snapshot

// ## The layers

spec fn Outline.is_in_order(self, slot_count: Int) -> Bool {
  are_slots(@offline, slot_count) and are_in_order(@corrections, slot_count)
}

// Each slot is just one of offline, a spike, and a value that's within the header's range.
spec fn Contents.is_sound(self, slot_count: Int) -> Bool {
  @values.size == slot_count
    and @outline.is_in_order(slot_count)
    and @outline.header.spans(@values)
    and (every spike in @outline.corrections { not @outline.offline.has(spike.slot) })
    and every slot, value in @values {
      (value is none) == (@outline.offline.has(slot) or has_slot(@outline.corrections, slot))
    }
}

spec fn start_of(layout: Layout, layer: Int) -> Int { layout.layer_ends.get(layer - 1) else 0 }

// Where a reader of the first layer is, once it's past the outline.
spec fn first_detail(bytes: [u8], outline: Outline) -> Stream {
  stream = Stream.of(bytes[min(outline.header.encoding().size, bytes.size)..])
  past_spikes(past_slots(stream, outline.offline), outline.corrections, outline.header.grid.lowest)
}

spec fn begins_with(bytes: [u8], outline: Outline) -> Bool {
  bytes.starts_with(outline.header.encoding()) and first_detail(bytes, outline).fits()
}

// Whether the bytes are a layer that ends with the last of these values.
spec fn is_layer(
  bytes: [u8],
  layout: Layout,
  outline: Outline,
  values: [i32?],
  layer: Int,
) -> Bool {
  opaque
  stream = if layer == 0 { first_detail(bytes, outline) } else { Stream.of(bytes) }
  (layer > 0 or bytes.starts_with(outline.header.encoding()))
    and past_values(stream, outline.header, layout, values, start_of(layout, layer)).fits()
}

// Whether these are the first layers of a snapshot that has this outline and these values.
spec fn are_layers(layers: [[u8]], layout: Layout, outline: Outline, values: [i32?]) -> Bool {
  layers.size <= layout.layer_ends.size
    and values.size == layout.links.size
    and every layer, bytes in layers {
      is_layer(bytes, layout, outline, values[..layout.layer_ends[layer]], layer)
    }
}

proof fn first_layer_has_outline(bytes: [u8], layout: Layout, outline: Outline, values: [i32?]) {
  require values.size <= layout.links.size, is_layer(bytes, layout, outline, values, 0)

  claim begins_with(bytes, outline)

  unfold is_layer(bytes, layout, outline, values, 0)
  details.earlier_values_fit(first_detail(bytes, outline), outline.header, layout, values, 0, 0)
}
