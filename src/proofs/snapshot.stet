// The lemmas that carry a trip (see trip.stet) up to the claims of `encode`.

part of snapshot

spec fn is_snapshot(trip: Trip) -> Bool {
  trip.is_sound()
    and trip.format is :snapshot
    and trip.scheme is :snapshot
    and trip.preamble_size == 0
}

// These are the claims of `encode`.
proof fn reads_back(trip: Trip, readings: [i32?], settings: Settings) {
  require is_snapshot(trip), trip.contents.can_show(trip.net, readings, readings)
  require trip.contents.is_rounded_from(
    trip.net.layout.monitors.map(monitor => readings[monitor]),
    settings,
  )

  spec (net, contents, bytes) = (trip.net, trip.contents, trip.written.bytes)
  claim decode(net, bytes).size == readings.size and every monitor, value in decode(net, bytes) {
    is_faithful(value, readings[monitor], settings) and is_among(value, readings)
  } by {
    decodes_whole(trip)
  }

  claim every size in 0..bytes.size { decode(net, bytes[..size]) fails :incomplete }

  claim every size in 0..=bytes.size {
    has_whole_layers(preview(net, bytes[..size]), trip.written, size)
  }

  claim every size in 0..=bytes.size {
    is_true(preview(net, bytes[..size]), decode(net, bytes), readings)
  } by {
    previews_snapshot(trip, size)
    shows_truly(preview(net, bytes[..size]), net, contents, decode(net, bytes), readings, readings)
  }

  claim every more in 0..=bytes.size {
    every fewer in 0..=more {
      changes_only_guesses(preview(net, bytes[..fewer]), preview(net, bytes[..more]))
    }
  } by {
    previews_snapshot(trip, fewer)
    previews_snapshot(trip, more)
    previews_add_up(
      preview(net, bytes[..fewer]),
      preview(net, bytes[..more]),
      net,
      contents,
      trip.written,
      fewer,
      more,
    )
  }
}

proof fn decodes_whole(trip: Trip) {
  require is_snapshot(trip)

  claim trip.contents.has_values(trip.net, decode(trip.net, trip.written.bytes))

  // `decode` just unwraps the layers, reads them and puts the values in order.
  reads_whole(trip)
}

proof fn previews_snapshot(trip: Trip, size: Size) {
  require is_snapshot(trip), size <= trip.written.bytes.size

  spec shown = preview(trip.net, trip.written.bytes[..size])
  claim has_whole_layers(shown, trip.written, size) and shows(shown, trip.net, trip.contents)

  // `preview` just unwraps the layers, reads them and makes the estimates.
  reads_in_part(trip, size)
}
