// Sends one round of readings as a snapshot, which stands alone and has no number.
//
// It's just the layers, with no preamble (see layers.stet), framed in a format of its own (see
// framing.stet).

part proofs/snapshot

import ./contents { Settings, readings_of, sort_out }
import ./estimates { Preview, preview_of, usable_are_the_values }
import ./framing { BadBytes, Framed }
import ./layers { read_layers, write_layers }
import ./network { Network, WrongCount }
import ./promises {
  changes_only_guesses, guesses_are_predicted, has_whole_layers, is_among, is_faithful, is_true,
}
import ./proofs/trip {
  Trip, previews_add_up, reads_in_part, reads_whole, shows, shows_truly, unwraps,
}

pub type Snapshot = Framed

pub type BadSnapshot = unknown_format | wrong_network | damaged | incomplete

BadSnapshot is Shown {
  fn text(self) -> Text {
    match self {
      :unknown_format => "these bytes aren't a snapshot in a format that this version knows"
      :wrong_network => "the snapshot was made for another network"
      :damaged => "the snapshot is damaged"
      :incomplete => "the snapshot's final layer hasn't arrived"
    }
  }
}

pub simd fn encode(net: Network, readings: [i32?], settings: Settings) -> Snapshot
    fails WrongCount {
  claim never panics
  claim terminates
  claim fails == (readings.size != net.monitor_count())
  claim if succeeds {
    final = decode(net, result.bytes)
    final.size == readings.size and every monitor, value in final {
      is_faithful(value, readings[monitor], settings) and is_among(value, readings)
    }
  }

  claim if succeeds {
    every size in 0..result.bytes.size { decode(net, result.bytes[..size]) fails :incomplete }
  }

  claim if succeeds {
    every size in 0..=result.bytes.size {
      has_whole_layers(preview(net, result.bytes[..size]), result, size)
    }
  }

  claim if succeeds {
    every size in 0..=result.bytes.size {
      is_true(preview(net, result.bytes[..size]), decode(net, result.bytes), readings)
    }
  }

  claim if succeeds {
    every more in 0..=result.bytes.size {
      every fewer in 0..=more {
        changes_only_guesses(
          preview(net, result.bytes[..fewer]),
          preview(net, result.bytes[..more]),
        )
      }
    }
  }

  var contents = sort_out(net, net.by_slot(readings), settings)
  layers = write_layers(net.layout, :snapshot, [], contents.outline, edit contents.values)
  written = framing.wrap(net.fingerprint, layers, :snapshot)
  spec trip = Trip {
    net,
    format: :snapshot,
    preamble_size: 0,
    scheme: :snapshot,
    contents,
    layers,
    written,
  }

  proof reads_back(trip, readings, settings)
  written
}

pub fn decode(net: Network, bytes: [u8]) -> List<i32?> fails BadSnapshot {
  claim never panics
  claim terminates

  layers = whole_layers(net, bytes)
  if layers.size < net.layer_count() { fail BadSnapshot.incomplete }
  received = read_layers(net.layout, :snapshot, layers, preamble_size: 0) catch _ {
    fail BadSnapshot.damaged
  }

  readings_of(net, received)
}

pub fn preview(net: Network, bytes: [u8]) -> Preview? fails BadSnapshot {
  claim never panics
  claim terminates
  claim if succeeds and result is some(shown) { guesses_are_predicted(net, shown.estimates) }

  layers = whole_layers(net, bytes)
  if layers.is_empty() { return none }
  received = read_layers(net.layout, :snapshot, layers, preamble_size: 0) catch _ {
    fail BadSnapshot.damaged
  }

  shown = preview_of(net, received, layers.size)
  proof usable_are_the_values(
    net,
    received,
    shown.estimates,
    net.layout.layer_ends[layers.size - 1],
  )
  shown
}

fn whole_layers(net: Network, bytes: [u8]) -> List<[u8]> fails BadSnapshot {
  from bytes

  framing.unwrap(bytes, net.fingerprint, net.layer_count(), :snapshot) catch e { fail refusal(e) }
}

table refusal(error: BadBytes) -> BadSnapshot {
  :unknown_format => :unknown_format
  :wrong_network  => :wrong_network
  :damaged        => :damaged
}
