// What a snapshot's layers mean, and the lemmas that carry that up to `encode`.

part of snapshot

// ## The layers

spec fn Outline.is_in_order(self, slot_count: Int) -> Bool {
  are_slots(@offline, slot_count) and are_in_order(@corrections, slot_count)
}

// Every number in it is one that the range coder can take.
pub spec fn Outline.can_be_written(self) -> Bool {
  @header.grid.thresholds.size <= 1 << 32 and @has_spikes_in_reach()
}

spec fn Outline.has_spikes_in_reach(self) -> Bool {
  every spike in @corrections { spike.reading >= @header.grid.lowest }
}

// Each slot is just one of offline, a spike, and a value that's within the header's range.
pub spec fn Contents.is_sound(self, slot_count: Int) -> Bool {
  @values.size == slot_count
    and @outline.is_in_order(slot_count)
    and @outline.header.spans(@values)
    and (every spike in @outline.corrections { not @outline.offline.has(spike.slot) })
    and every slot, value in @values {
      (value is none) == (@outline.offline.has(slot) or has_slot(@outline.corrections, slot))
    }
}

// Whether the values are ones that a message carries exactly.
pub spec fn Contents.is_fixed(self) -> Bool {
  every value in @values { @outline.header.grid.is_fixed(value) }
}

spec fn start_of(layout: Layout, layer: Int) -> Int { layout.layer_ends.get(layer - 1) else 0 }

// Where a reader of the first layer is, once it's past the outline.
spec fn first_detail(bytes: [u8], scheme: Scheme, outline: Outline, slot_count: Size) -> Stream {
  stream = Stream.of(bytes[min(outline.header.encoding().size, bytes.size)..])
  listed = left_out.in_just_one(outline.offline, scheme.offline(), slot_count)
  past_spikes(past_slots(stream, listed), outline.corrections, outline.header.grid.lowest)
}

spec fn begins_with(bytes: [u8], scheme: Scheme, outline: Outline, slot_count: Size) -> Bool {
  bytes.starts_with(outline.header.encoding())
    and first_detail(bytes, scheme, outline, slot_count).fits()
}

// Whether the bytes are a layer that ends with the last of these values.
spec fn is_layer(
  bytes: [u8],
  layout: Layout,
  scheme: Scheme,
  outline: Outline,
  values: [i32?],
  layer: Int,
) -> Bool {
  opaque
  stream = if layer == 0 {
    first_detail(bytes, scheme, outline, layout.links.size)
  } else {
    Stream.of(bytes)
  }

  (layer > 0 or bytes.starts_with(outline.header.encoding()))
    and past_values(stream, outline.header, layout, scheme, values, start_of(layout, layer)).fits()
}

// Whether these are the first layers of a snapshot that has this outline and these values.
pub spec fn are_layers(
  layers: [[u8]],
  layout: Layout,
  scheme: Scheme,
  outline: Outline,
  values: [i32?],
) -> Bool {
  layers.size <= layout.layer_ends.size
    and values.size == layout.links.size
    and every layer, bytes in layers {
      is_layer(bytes, layout, scheme, outline, values[..layout.layer_ends[layer]], layer)
    }
}

proof fn first_layer_has_outline(
  bytes: [u8],
  layout: Layout,
  scheme: Scheme,
  outline: Outline,
  values: [i32?],
) {
  require values.size <= layout.links.size, is_layer(bytes, layout, scheme, outline, values, 0)

  claim begins_with(bytes, scheme, outline, layout.links.size)

  unfold is_layer(bytes, layout, scheme, outline, values, 0)
}

// ## From the readings to the phone

pub spec fn Contents.reading_at(self, slot: Int) -> i32? {
  require 0 <= slot < @values.size

  spikes.reading_at(@outline.corrections, slot) else @values[slot]
}

pub spec fn Contents.estimate_at(self, slot: Int, settled_end: Int) -> Estimate {
  require 0 <= slot < @values.size

  if spikes.reading_at(@outline.corrections, slot) is some(reading) { return :spike(reading) }
  estimate_of(@values[slot], slot < settled_end)
}

proof fn usable_are_the_values(
  net: Network,
  contents: Contents,
  estimates: [Estimate],
  settled_end: Size,
) {
  require contents.is_sound(net.monitor_count()), estimates.size == net.monitor_count()
  require every monitor, estimate in estimates {
    estimate == contents.estimate_at(net.slots[monitor], settled_end)
  }

  claim promises.usable(net, estimates) == contents.values
}

// Whether an outline was made for these readings, which are in the order of the slots.
spec fn Outline.suits(self, readings: [i32?], settings: Settings) -> Bool {
  grid = @header.grid
  grid.tolerance == settings.tolerance
    and (every threshold in settings.thresholds {
      grid.thresholds.has(threshold) or threshold <= grid.lowest or threshold > grid.highest
    })
    and @sets_apart(readings)
}

// Whether it lists just the slots that have no reading, and each of its spikes is exact.
pub spec fn Outline.sets_apart(self, readings: [i32?]) -> Bool {
  (every slot, reading in readings { @offline.has(slot) == (reading is none) })
    and every spike in @corrections {
      spike.slot < readings.size and readings[spike.slot] == spike.reading
    }
}

pub spec fn Contents.has_range_of(self, readings: [i32?]) -> Bool {
  (every value in @values { value is none })
    or (readings.has(@outline.header.grid.lowest) and readings.has(@outline.header.grid.highest))
}

// Whether the header's range takes in the reading of each slot that has a value.
pub spec fn Contents.has_in_range(self, readings: [i32?]) -> Bool {
  grid = @outline.header.grid
  readings.size == @values.size and every slot, value in @values {
    value is none or (readings[slot] is some(reading) and grid.lowest <= reading <= grid.highest)
  }
}

// Whether the contents are these readings, once they've been rounded.
pub spec fn Contents.stands_for(self, readings: [i32?], settings: Settings) -> Bool {
  @is_sound(readings.size)
    and @outline.suits(readings, settings)
    and @has_range_of(readings)
    and every slot, value in @values {
      value is none or is_faithful(value, readings[slot], settings)
    }
}

// All that `encode` had in hand for one snapshot.
spec data Trip {
  net: Network,
  readings: List<i32?>,
  settings: Settings,
  contents: Contents,
  layers: List<List<u8>>,
  written: Snapshot,
}

spec fn Trip.is_sound(self) -> Bool {
  @readings.size == @net.monitor_count()
    and @contents.stands_for(@net.layout.monitors.map(monitor => @readings[monitor]), @settings)
    and @layers.size == @net.layer_count()
    and (every layer in @layers { 0 < layer.size <= 1 << 48 })
    and are_layers(@layers, @net.layout, :snapshot, @contents.outline, @contents.values)
    and @written.bytes == framing.framed(:snapshot, @net.fingerprint, @layers, @layers.size)
    and @written.layer_ends.size == @layers.size
    and every k, end in @written.layer_ends {
      end == framing.framed(:snapshot, @net.fingerprint, @layers, k + 1).size
    }
}

// Whether a preview has what was sent, but for a guess in place of each value whose layer is
// missing.
spec fn Trip.is_shown_by(self, shown: Preview) -> Bool {
  require @is_sound()

  0 < shown.layers <= @net.layer_count()
    and shown.estimates.size == @readings.size
    and every monitor, estimate in shown.estimates {
      sent = @contents.estimate_at(@net.slots[monitor], @net.layout.layer_ends[shown.layers - 1])
      if sent is :guess(_) {
        estimate is :guess(guess) and is_among(guess, @readings)
      } else {
        estimate == sent
      }
    }
}

// These are the claims of `encode`.
proof fn reads_back(trip: Trip) {
  require trip.is_sound()

  spec (net, bytes, readings) = (trip.net, trip.written.bytes, trip.readings)
  claim decode(net, bytes).size == readings.size and every monitor, value in decode(net, bytes) {
    is_faithful(value, readings[monitor], trip.settings) and is_among(value, readings)
  } by {
    decodes_whole(trip)
  }

  claim every size in 0..bytes.size { decode(net, bytes[..size]) fails :incomplete }

  claim every size in 0..=bytes.size {
    has_whole_layers(preview(net, bytes[..size]), trip.written, size)
  }

  claim every size in 0..=bytes.size {
    is_true(preview(net, bytes[..size]), decode(net, bytes), readings)
  } by {
    previews_truly(trip, size)
  }

  claim every more in 0..=bytes.size {
    every fewer in 0..=more {
      changes_only_guesses(preview(net, bytes[..fewer]), preview(net, bytes[..more]))
    }
  } by {
    previews_add_up(trip, fewer, more)
  }
}

proof fn unwraps(trip: Trip, size: Size) {
  require trip.is_sound(), size <= trip.written.bytes.size

  spec arrived =
    framing.unwrap(trip.written.bytes[..size], trip.net.fingerprint, trip.layers.size, :snapshot)
  claim are_layers(arrived, trip.net.layout, :snapshot, trip.contents.outline, trip.contents.values)
  claim framing.are_all_that_fit(:snapshot, trip.net.fingerprint, trip.layers, arrived.size, size)
  claim (arrived.size == trip.layers.size) == (size == trip.written.bytes.size)

  if arrived.size < trip.layers.size {
    framing.frames_grow(
      :snapshot,
      trip.net.fingerprint,
      trip.layers,
      arrived.size + 1,
      trip.layers.size,
    )
  }
}

proof fn decodes_whole(trip: Trip) {
  require trip.is_sound()

  spec decoded = decode(trip.net, trip.written.bytes)
  claim decoded.size == trip.readings.size and every monitor, value in decoded {
    value == trip.contents.reading_at(trip.net.slots[monitor])
      and is_faithful(value, trip.readings[monitor], trip.settings)
      and is_among(value, trip.readings)
  }

  unwraps(trip, trip.written.bytes.size)
  spec arrived =
    framing.unwrap(trip.written.bytes, trip.net.fingerprint, trip.layers.size, :snapshot)
  prove read_layers(trip.net.layout, :snapshot, arrived) == trip.contents
}

proof fn previews(trip: Trip, size: Size) {
  require trip.is_sound(), size <= trip.written.bytes.size

  spec shown = preview(trip.net, trip.written.bytes[..size])
  claim has_whole_layers(shown, trip.written, size)
  claim if shown is some(early) { trip.is_shown_by(early) }

  unwraps(trip, size)
  spec arrived =
    framing.unwrap(trip.written.bytes[..size], trip.net.fingerprint, trip.layers.size, :snapshot)
  if arrived.size > 0 {
    spec received = read_layers(trip.net.layout, :snapshot, arrived)
    prove received.outline == trip.contents.outline
    prove every slot, value in received.values {
      (value is none) == (trip.contents.values[slot] is none)
    }

    prove every value in received.values { is_among(value, trip.readings) }
  }
}

proof fn previews_truly(trip: Trip, size: Size) {
  require trip.is_sound(), size <= trip.written.bytes.size

  spec bytes = trip.written.bytes
  claim is_true(preview(trip.net, bytes[..size]), decode(trip.net, bytes), trip.readings)

  previews(trip, size)
  decodes_whole(trip)
}

proof fn previews_add_up(trip: Trip, fewer: Size, more: Size) {
  require trip.is_sound(), fewer <= more <= trip.written.bytes.size

  spec earlier = preview(trip.net, trip.written.bytes[..fewer])
  spec later = preview(trip.net, trip.written.bytes[..more])
  claim changes_only_guesses(earlier, later)

  previews(trip, fewer)
  previews(trip, more)
  if earlier is some(early) {
    spec arrived = if later is some(late) { late.layers } else { 0 }
    if arrived < early.layers {
      framing.frames_grow(:snapshot, trip.net.fingerprint, trip.layers, arrived + 1, early.layers)
    }
  }
}
