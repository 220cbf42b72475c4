// What's proved of a snapshot's whole trip, through the very calls that a user makes. Each law
// holds for any network, readings and settings.

import ./airwave { Network, Settings }

// After the final layer, every reading is within tolerance and in its original warning category,
// and just the offline monitors have no value.
pub proof fn readings_survive(network: Network, readings: [i32?], settings: Settings) {
  require readings.size == network.monitor_count()

  spec received = airwave.decode(network, airwave.encode(network, readings, settings).bytes)
  claim received.size == readings.size
  claim every monitor, reading in readings { (received[monitor] is none) == (reading is none) }
  claim every monitor in 0..readings.size {
    if received[monitor] is some(value) and readings[monitor] is some(reading) {
      -Int(settings.tolerance) <= value - reading <= settings.tolerance
        and airwave.category(settings.thresholds, value)
          == airwave.category(settings.thresholds, reading)
    }
  }

  // No warning is lost, and no false one is raised.
  claim every monitor in 0..readings.size {
    if received[monitor] is some(value) and readings[monitor] is some(reading) {
      every threshold in settings.thresholds { (value >= threshold) == (reading >= threshold) }
    }
  }
}

// A snapshot that's cut short is never taken for a whole one.
pub proof fn a_cut_is_noticed(network: Network, readings: [i32?], settings: Settings, size: Size) {
  require readings.size == network.monitor_count()

  spec bytes = airwave.encode(network, readings, settings).bytes
  claim if size < bytes.size { airwave.decode(network, bytes[..size]) fails :incomplete }
}
