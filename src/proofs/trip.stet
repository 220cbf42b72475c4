// What's proved alike of snapshots and messages, on their trip from the contents through the layers
// and the framing to a phone's preview.

import ../contents { Contents }
import ../details { Scheme }
import ../estimates { Preview, estimate_at, preview_of }
import ../framing { Format, Framed }
import ../layers { are_layers, read_layers }
import ../left_out { are_slots }
import ../network { Network }
import ../promises { changes_only_guesses, has_whole_layers, is_true_within }

// ## From the sender to the phone

// All that a sender had in hand as it wrote some contents.
pub spec data Trip {
  net: Network,
  format: Format,
  preamble_size: Size,
  scheme: Scheme,
  contents: Contents,
  layers: List<List<u8>>,
  written: Framed,
}

pub spec fn Trip.is_sound(self) -> Bool {
  @contents.is_sound(@net.monitor_count())
    and are_slots(@scheme.offline(), @net.monitor_count())
    and @layers.size == @net.layer_count()
    and (every layer in @layers { 0 < layer.size <= 1 << 48 })
    and are_layers(
      @layers, @preamble_size, @net.layout, @scheme, @contents.outline, @contents.values,
    )
    and @written.bytes == framing.framed(@format, @net.fingerprint, @layers, @layers.size)
    and @written.layer_ends.size == @layers.size
    and @written.layer_ends.is_sorted()
    and every k, end in @written.layer_ends {
      end == framing.framed(@format, @net.fingerprint, @layers, k + 1).size
    }
}

// Wherever the bytes are cut, the layers that end before the cut arrive as they were written.
pub proof fn unwraps(trip: Trip, size: Size) {
  require trip.is_sound(), size <= trip.written.bytes.size

  spec (net, contents, ends) = (trip.net, trip.contents, trip.written.layer_ends)
  spec arrived =
    framing.unwrap(trip.written.bytes[..size], net.fingerprint, net.layer_count(), trip.format)
  claim are_layers(
    arrived, trip.preamble_size, net.layout, trip.scheme, contents.outline, contents.values,
  )
  claim arrived.size == 0 or ends[arrived.size - 1] <= size
  claim arrived.size == ends.size or size < ends[arrived.size]
  claim (arrived.size == ends.size) == (size == trip.written.bytes.size)
}

pub proof fn reads_whole(trip: Trip) {
  require trip.is_sound()

  spec net = trip.net
  spec arrived = framing.unwrap(trip.written.bytes, net.fingerprint, net.layer_count(), trip.format)
  claim arrived.size == net.layer_count()
    and read_layers(net.layout, trip.scheme, arrived, trip.preamble_size) == trip.contents
}

pub proof fn reads_in_part(trip: Trip, size: Size) {
  require trip.is_sound(), size <= trip.written.bytes.size

  spec net = trip.net
  spec arrived =
    framing.unwrap(trip.written.bytes[..size], net.fingerprint, net.layer_count(), trip.format)
  claim if arrived.is_empty() {
    has_whole_layers(none, trip.written, size)
  } else {
    shown = preview_of(
      net,
      read_layers(net.layout, trip.scheme, arrived, trip.preamble_size),
      arrived.size,
    )
    has_whole_layers(shown, trip.written, size) and shows(shown, net, trip.contents)
  }

  unwraps(trip, size)
}

// ## What the phone shows

// Whether a preview has the contents, but for a guess within their range in place of each value
// whose layer is missing.
pub spec fn shows(preview: Preview?, net: Network, contents: Contents) -> Bool {
  opaque
  shown = preview else return true
  0 < shown.layers <= net.layer_count()
    and shown.is_final == (shown.layers == net.layer_count())
    and shown.estimates.size == net.monitor_count()
    and contents.values.size == net.monitor_count()
    and every monitor, estimate in shown.estimates {
      sent = estimate_at(contents, net.slots[monitor], net.layout.layer_ends[shown.layers - 1])
      if sent is :guess(_) {
        estimate is :guess(guess)
          and contents.outline.header.grid.lowest <= guess <= contents.outline.header.grid.highest
      } else {
        estimate == sent
      }
    }
}

// A preview that shows some contents is true to the readings that they were made of.
pub proof fn shows_truly(
  shown: Preview?,
  net: Network,
  contents: Contents,
  values: [i32?],
  readings: [i32?],
  reach: [i32?],
) {
  require contents.can_show(net, readings, reach), contents.has_values(net, values)
  require shows(shown, net, contents)

  claim is_true_within(shown, values, readings, reach)
}

pub proof fn previews_add_up(
  earlier: Preview?,
  later: Preview?,
  net: Network,
  contents: Contents,
  written: Framed,
  fewer: Size,
  more: Size,
) {
  require written.layer_ends.is_sorted(), fewer <= more
  require has_whole_layers(earlier, written, fewer), shows(earlier, net, contents)
  require has_whole_layers(later, written, more), shows(later, net, contents)

  claim changes_only_guesses(earlier, later)
}
