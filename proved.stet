// What's proved of a snapshot's whole trip, through the very calls that a user makes. Each law
// holds for any network, readings and settings.

import ./airwave { Network, Settings }
import ./src/promises { changes_only_guesses, has_whole_layers, is_true }
import ./src/snapshot as inner

// After the final layer, every reading is within tolerance and in its original warning category,
// and just the offline monitors have no value.
pub proof fn readings_survive(network: Network, readings: [i32?], settings: Settings) {
  require readings.size == network.monitor_count()

  spec received = airwave.decode(network, airwave.encode(network, readings, settings).bytes)
  claim received.size == readings.size
  claim every monitor, reading in readings { (received[monitor] is none) == (reading is none) }
  claim every monitor in 0..readings.size {
    if received[monitor] is some(value) and readings[monitor] is some(reading) {
      -Int(settings.tolerance) <= value - reading <= settings.tolerance
        and airwave.category(settings.thresholds, value)
          == airwave.category(settings.thresholds, reading)
    }
  }

  // No warning is lost, and no false one is raised.
  claim every monitor in 0..readings.size {
    if received[monitor] is some(value) and readings[monitor] is some(reading) {
      every threshold in settings.thresholds { (value >= threshold) == (reading >= threshold) }
    }
  }
}

// A snapshot that's cut short is never taken for a whole one.
pub proof fn a_cut_is_noticed(network: Network, readings: [i32?], settings: Settings, size: Size) {
  require readings.size == network.monitor_count()

  spec bytes = airwave.encode(network, readings, settings).bytes
  claim if size < bytes.size { airwave.decode(network, bytes[..size]) fails :incomplete }
}

// Wherever a snapshot is cut, its preview has the layers that are whole. Just the offline monitors
// have no value, and whatever isn't called a guess is the value that the phone will end up with.
pub proof fn previews_are_true(network: Network, readings: [i32?], settings: Settings, size: Size) {
  spec snapshot = airwave.encode(network, readings, settings)

  require readings.size == network.monitor_count(), size <= snapshot.bytes.size

  spec received = airwave.decode(network, snapshot.bytes)
  spec preview = airwave.preview(network, snapshot.bytes[..size])
  claim has_whole_layers(preview, snapshot, size)
  claim is_true(preview, received, readings)
}

// More bytes change nothing but guesses.
pub proof fn nothing_is_taken_back(
  network: Network,
  readings: [i32?],
  settings: Settings,
  fewer: Size,
  more: Size,
) {
  spec bytes = airwave.encode(network, readings, settings).bytes

  require readings.size == network.monitor_count(), fewer <= more <= bytes.size

  claim changes_only_guesses(
    airwave.preview(network, bytes[..fewer]),
    airwave.preview(network, bytes[..more]),
  )

  // The law is the inner `encode`'s claim, and the search is slow unless it's pointed there.
  spec written = inner.encode(network, readings, settings).bytes
  prove written == bytes
  prove changes_only_guesses(
    inner.preview(network, written[..fewer]),
    inner.preview(network, written[..more]),
  )
}
