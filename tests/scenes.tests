// Small networks and readings that tests can have generated for them.

import airwave { Network, Position, Settings }
import ../demo/city { City }

pub data Monitor { position: Position, past: i32?, reading: i32? }

pub fn network_of(monitors: [Monitor]) -> Network {
  Network.new(monitors.map(monitor => monitor.position), [monitors.map(monitor => monitor.past)])
}

pub fn readings_of(monitors: [Monitor]) -> List<i32?> { monitors.map(monitor => monitor.reading) }

// A city with several layers, and the round after its history.
pub fn small_city(count: Size = 300, seed: Int = 1) -> (Network, List<i32?>) {
  town = City.new(count, seed)
  (Network.new(town.positions(), town.history(16)), town.readings(16))
}

pub fn shifted(readings: [i32?], amount: Int) -> List<i32?> {
  readings.map(reading => reading.map(value => i32(value + amount)))
}

pub fn settings_of(tolerance: u32, thresholds: [i32]) -> Settings {
  Settings { tolerance, thresholds, spike_height: 200 }
}
