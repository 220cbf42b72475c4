// Checks the promises on 200,000 monitors, far more than a campaign has. Work that grew with the
// square of the count would stand out here, so it also times the crowds and outages that might
// cause that.

import airwave { Network, Position, Settings }
import ../demo/city { City }

const count = 200_000
const settings = Settings { tolerance: 10, thresholds: city.thresholds, spike_height: 300 }

fn main() {
  town = City.new(count)
  (positions, history, readings) = (town.positions(), town.history(16), town.readings(16))
  outage = List.filled_by(count, i => if i % 50_000 == 0 { readings[i] } else { none })
  origin = Position { east: 0, north: 0 }
  maps = [
    ("a city", positions),
    ("one road", positions.map(at => Position { east: at.east, north: at.east })),
    ("one spot", List.filled(count, origin)),
    ("half in one spot", half_at(origin, positions)),
    ("half in a distant spot", half_at(Position { east: -500_000, north: -4_000_000 }, positions)),
    ("half at a crossroads", half_at(origin, List.filled_by(count, i => on_crossroads(i / 2)))),
    ("half inside a ring road", half_at(origin, List.filled_by(count, on_ring_road))),
  ]

  for rounds in [history.size, 0] {
    var times = List<Duration>()
    for (name, map) in maps {
      start = Clock.monotonic()
      network = Network.new(map, history[..rounds])
      check(network, readings)
      check(network, outage)
      elapsed = Clock.monotonic() - start
      Console.print("{name}, {rounds} past rounds: {network.layer_count()} layers, in {elapsed}")

      // A crowd takes up to three times as long as the city. The rest is room for a busy machine.
      times.push(elapsed)
      if elapsed > times[0] * 8 { panic("{name} took far longer than a city") }
    }
  }
}

fn half_at(spot: Position, positions: [Position]) -> List<Position> {
  List.filled_by(positions.size, i => if i % 2 == 0 { spot } else { positions[i] })
}

fn on_crossroads(i: Int) -> Position {
  along = i32(i - count / 4)
  if i % 2 == 0 { Position { east: along, north: 0 } } else { Position { east: 0, north: along } }
}

fn on_ring_road(i: Int) -> Position {
  Position { east: city.whole(1e8 * F64(i).sin()), north: city.whole(1e8 * F64(i).cos()) }
}

fn check(network: Network, readings: [i32?]) {
  on_phone = Network.from_bytes(network.to_bytes())
  received = airwave.decode(on_phone, airwave.encode(network, readings, settings).bytes)
  for monitor, sent in readings {
    is_faithful = match (sent, received[monitor]) {
      (some(reading), some(value)) => (Int(value) - reading).abs() <= settings.tolerance
        and settings.thresholds.all(threshold => (value >= threshold) == (reading >= threshold))
      (none, none) => true
      else => false
    }

    if not is_faithful { panic("monitor {monitor} came back wrong") }
  }
}
