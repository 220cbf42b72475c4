// The lemmas that carry what the layers mean up to `encode`.

part of snapshot

// All that `encode` had in hand for one snapshot.
spec data Trip {
  net: Network,
  readings: List<i32?>,
  settings: Settings,
  contents: Contents,
  layers: List<List<u8>>,
  written: Snapshot,
}

spec fn Trip.is_sound(self) -> Bool {
  @readings.size == @net.monitor_count()
    and @contents.stands_for(@net.layout.monitors.map(monitor => @readings[monitor]), @settings)
    and @layers.size == @net.layer_count()
    and (every layer in @layers { 0 < layer.size <= 1 << 48 })
    and are_layers(@layers, 0, @net.layout, :snapshot, @contents.outline, @contents.values)
    and @written.bytes == framing.framed(:snapshot, @net.fingerprint, @layers, @layers.size)
    and @written.layer_ends.size == @layers.size
    and every k, end in @written.layer_ends {
      end == framing.framed(:snapshot, @net.fingerprint, @layers, k + 1).size
    }
}

// Whether a preview has what was sent, but for a guess in place of each value whose layer is
// missing.
spec fn Trip.is_shown_by(self, shown: Preview) -> Bool {
  require @is_sound()

  0 < shown.layers <= @net.layer_count()
    and shown.estimates.size == @readings.size
    and every monitor, estimate in shown.estimates {
      sent = estimate_at(@contents, @net.slots[monitor], @net.layout.layer_ends[shown.layers - 1])
      if sent is :guess(_) {
        estimate is :guess(guess) and is_among(guess, @readings)
      } else {
        estimate == sent
      }
    }
}

// These are the claims of `encode`.
proof fn reads_back(trip: Trip) {
  require trip.is_sound()

  spec (net, bytes, readings) = (trip.net, trip.written.bytes, trip.readings)
  claim decode(net, bytes).size == readings.size and every monitor, value in decode(net, bytes) {
    is_faithful(value, readings[monitor], trip.settings) and is_among(value, readings)
  } by {
    decodes_whole(trip)
  }

  claim every size in 0..bytes.size { decode(net, bytes[..size]) fails :incomplete }

  claim every size in 0..=bytes.size {
    has_whole_layers(preview(net, bytes[..size]), trip.written, size)
  }

  claim every size in 0..=bytes.size {
    is_true(preview(net, bytes[..size]), decode(net, bytes), readings)
  } by {
    previews_truly(trip, size)
  }

  claim every more in 0..=bytes.size {
    every fewer in 0..=more {
      changes_only_guesses(preview(net, bytes[..fewer]), preview(net, bytes[..more]))
    }
  } by {
    previews_add_up(trip, fewer, more)
  }
}

proof fn unwraps(trip: Trip, size: Size) {
  require trip.is_sound(), size <= trip.written.bytes.size

  spec arrived =
    framing.unwrap(trip.written.bytes[..size], trip.net.fingerprint, trip.layers.size, :snapshot)
  claim are_layers(
    arrived,
    0,
    trip.net.layout,
    :snapshot,
    trip.contents.outline,
    trip.contents.values,
  )
  claim framing.are_all_that_fit(:snapshot, trip.net.fingerprint, trip.layers, arrived.size, size)
  claim (arrived.size == trip.layers.size) == (size == trip.written.bytes.size)

  if arrived.size < trip.layers.size {
    framing.frames_grow(
      :snapshot,
      trip.net.fingerprint,
      trip.layers,
      arrived.size + 1,
      trip.layers.size,
    )
  }
}

proof fn decodes_whole(trip: Trip) {
  require trip.is_sound()

  spec decoded = decode(trip.net, trip.written.bytes)
  claim decoded.size == trip.readings.size and every monitor, value in decoded {
    value == trip.contents.reading_at(trip.net.slots[monitor])
      and is_faithful(value, trip.readings[monitor], trip.settings)
      and is_among(value, trip.readings)
  }

  unwraps(trip, trip.written.bytes.size)
  spec arrived =
    framing.unwrap(trip.written.bytes, trip.net.fingerprint, trip.layers.size, :snapshot)
  prove read_layers(trip.net.layout, :snapshot, arrived, 0) == trip.contents
}

proof fn previews(trip: Trip, size: Size) {
  require trip.is_sound(), size <= trip.written.bytes.size

  spec shown = preview(trip.net, trip.written.bytes[..size])
  claim has_whole_layers(shown, trip.written, size)
  claim if shown is some(early) { trip.is_shown_by(early) }

  unwraps(trip, size)
  spec arrived =
    framing.unwrap(trip.written.bytes[..size], trip.net.fingerprint, trip.layers.size, :snapshot)
  if arrived.size > 0 {
    spec received = read_layers(trip.net.layout, :snapshot, arrived, 0)
    prove received.outline == trip.contents.outline
    prove every slot, value in received.values {
      (value is none) == (trip.contents.values[slot] is none)
    }

    prove every value in received.values { is_among(value, trip.readings) }
  }
}

proof fn previews_truly(trip: Trip, size: Size) {
  require trip.is_sound(), size <= trip.written.bytes.size

  spec bytes = trip.written.bytes
  claim is_true(preview(trip.net, bytes[..size]), decode(trip.net, bytes), trip.readings)

  previews(trip, size)
  decodes_whole(trip)
}

proof fn previews_add_up(trip: Trip, fewer: Size, more: Size) {
  require trip.is_sound(), fewer <= more <= trip.written.bytes.size

  spec earlier = preview(trip.net, trip.written.bytes[..fewer])
  spec later = preview(trip.net, trip.written.bytes[..more])
  claim changes_only_guesses(earlier, later)

  previews(trip, fewer)
  previews(trip, more)
  if earlier is some(early) {
    spec arrived = if later is some(late) { late.layers } else { 0 }
    if arrived < early.layers {
      framing.frames_grow(:snapshot, trip.net.fingerprint, trip.layers, arrived + 1, early.layers)
    }
  }
}
