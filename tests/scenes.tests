// Small networks and readings that tests can have generated for them.

import airwave { Network, Position, Round, Settings }
import random
import ../demo/city { City }

pub data Monitor { position: Position, past: i32?, reading: i32? }

pub fn network_of(monitors: [Monitor]) -> Network {
  Network.new(monitors.map(monitor => monitor.position), [monitors.map(monitor => monitor.past)])
}

pub fn readings_of(monitors: [Monitor]) -> List<i32?> { monitors.map(monitor => monitor.reading) }

// A city with several layers, and the round after its history.
pub fn small_city(count: Size = 300, seed: Int = 1) -> (Network, List<i32?>) {
  town = City.new(count, seed)
  (Network.new(town.positions(), town.history(16)), town.readings(16))
}

// Monitors in one row.
pub fn street(count: Size = 5) -> Network { Network.new(street_positions(count), []) }

pub fn street_positions(count: Size) -> List<Position> {
  List.filled_by(count, i => Position { east: i32(100 * i), north: 0 })
}

// 300 monitors in rows of 20, which make five layers.
pub fn street_grid() -> Network { Network.new(street_grid_positions(), []) }

pub fn street_grid_positions() -> List<Position> {
  List.filled_by(300, i => Position { east: i32(100 * (i % 20)), north: i32(100 * (i / 20)) })
}

// A round of the street grid in which all the monitors but one read the same.
pub fn all_but_one(usual: i32, monitor: Size, reading: i32) -> List<i32?> {
  List.filled_by(300, i => some(if i == monitor { reading } else { usual }))
}

pub fn shifted(readings: [i32?], amount: Int) -> List<i32?> {
  readings.map(reading => reading.map(value => i32(value + amount)))
}

// All the monitors go offline but one in so many.
pub fn one_in(period: Int, readings: [i32?]) -> List<i32?> {
  List.filled_by(readings.size, i => if i % period == 0 { readings[i] } else { none })
}

pub fn with_outages(readings: [i32?], chance: F64, edit rng: random.Rng) -> List<i32?> {
  readings.map(reading => if rng.chance(chance) { none } else { reading })
}

// Each fault names a monitor, counting round again past the last, and what it reads instead.
pub fn with_faults(readings: [i32?], faults: [(u8, i32?)]) -> List<i32?> {
  var faulty = readings.list()
  for (monitor, reading) in faults { faulty[monitor % readings.size] = reading }
  faulty
}

pub fn settings_of(tolerance: u32, thresholds: [i32]) -> Settings {
  Settings { tolerance, thresholds, spike_height: 200 }
}

// The promises of SPEC.md, in its own terms.
pub fn expect_promises(received: [i32?], readings: [i32?], settings: Settings) {
  expect received.map(value => value is none) == readings.map(reading => reading is none)
  online = readings.filter_map(reading => reading)
  (lowest, highest) = (online.min() else return, online.max() else return)
  for i, value in received.filter_map(value => value) {
    expect (Int(value) - online[i]).abs() <= settings.tolerance
    expect settings.thresholds.all(threshold => (value >= threshold) == (online[i] >= threshold))
    expect lowest <= value <= highest
  }
}

// 5,000 monitors in rows of 100, with no history.
pub fn campaign() -> Network {
  positions =
    List.filled_by(5_000, i => Position { east: i32(100 * (i % 100)), north: i32(100 * (i / 100)) })
  Network.new(positions, [])
}

pub const campaign_settings = Settings {
  tolerance: 10,
  thresholds: [91, 355, 555],
  spike_height: 300,
}

// Its readings rise slowly, and a few monitors come and go in each round.
pub fn campaign_readings(round: Int) -> List<i32?> {
  List.filled_by(5_000, i => {
    if (i * i + round) % 997 < 100 { return none }
    some(i32(300 + i * i % 199 + round + i * round % 5))
  })
}

pub fn campaign_round(network: Network, number: Int) -> Round {
  Round.new(network, campaign_readings(number), campaign_settings, u64(number))
}

// Other readings for the campaign, which rise more slowly than they waver.
pub fn wavering_readings(round: Int) -> List<i32?> {
  List.filled_by(5_000, i => {
    if (i * i + round) % 997 < 100 { return none }
    some(i32(150 + i * i % 97 + round / 8 + ((i + 1) * (round + 1)).pow(2) % 1_009 % 13))
  })
}
