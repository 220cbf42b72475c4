// A network depends on which past rounds it's given, and not on their order or their levels.

import airwave { Network, Settings }
import random
import ../demo/city { City }
import ./scenes { shifted, street_grid_positions }

fn bytes_from(history: [List<i32?>]) -> List<u8> {
  Network.new(street_grid_positions(), history).to_bytes()
}

test "a day's history gives the same network in reverse" {
  history = List.filled_by(288, t => List.filled_by(300, i => some(i32(100 + i * t % 7))))
  expect bytes_from(history.reversed()) == bytes_from(history)
}

test "moving the first past round to the end changes no network, even with the levels changed" {
  history = List.filled_by(17, t => List.filled_by(300, i => some(i32(100 + (i + t).pow(2) % 23))))
  rise = each(0, 1_000)
  raised = List.filled_by(17, t => shifted(history[t], rise * t))
  expect bytes_from(raised[1..] + raised[..1]) == bytes_from(history)
}

// Readings that follow a pattern make many matches all but equally good, so the least error shows.
test "any order of any past rounds, at any levels, gives the same network" (
  seed: u32,
  count: u8,
  period: u8,
) {
  var rng = random.new(seed)
  history = List.filled_by(count % 64, _ => {
    (stride, outage) = (rng.below(300), rng.below(300))
    List.filled_by(300, i => {
      if outage <= i < outage + 10 { none } else { some(i32(i * stride % (2 + period % 16))) }
    })
  })

  var moved = history.map(round => shifted(round, rng.between(-2_000_000_000, 2_000_000_000)))
  rng.shuffle(edit moved)
  expect bytes_from(moved) == bytes_from(history)
}

test "the network depends only on how readings differ within each round" (levels: [i32; 8]) {
  town = City.new(60)
  history = town.history(levels.size)

  // This leaves room for the readings themselves.
  moved = List.filled_by(levels.size, i => shifted(history[i], levels[i] - levels[i] / 1_000))
  expect Network.new(town.positions(), moved).to_bytes()
    == Network.new(town.positions(), history).to_bytes()
}

test "adding the same amount to the history and the readings changes no detail" {
  town = City.new(300)
  (history, readings) = (town.history(16), town.readings(16))
  raised = Network.new(town.positions(), history.map(round => shifted(round, 20_000_000)))
  details = raised.transform(shifted(readings, 20_000_000))
  for monitor, coefficient in Network.new(town.positions(), history).transform(readings) {
    if coefficient is :detail(_) { expect details[monitor] == coefficient }
  }
}

test "a network with no history keeps its layers and links" {
  expect Network.new(City.new(5_000).positions(), []).fingerprint == 2_045_149_128
}

// These are the benchmark's rounds.
test "a day's history keeps the city's snapshots within 1% of their sizes in the README" {
  set_time_limit(120s)
  town = City.new(5_000)
  network = Network.new(town.positions(), town.history(288))
  later = List.filled_by(16, i => town.readings(288 + 5 * i))
  for (tolerance, size) in [(0, 3_559), (10, 1_094), (25, 692)] {
    settings = Settings {
      tolerance: u32(tolerance),
      thresholds: city.thresholds,
      spike_height: 300,
    }

    total = later.sum(readings => airwave.encode(network, readings, settings).bytes.size)
    expect 100 * total <= 101 * size * later.size
  }
}
