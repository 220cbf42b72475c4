// A network depends on which past rounds it's given, and not on their order.

import airwave { Network }
import random
import ./scenes { shifted, street_grid_positions }

fn bytes_from(history: [List<i32?>]) -> List<u8> {
  Network.new(street_grid_positions(), history).to_bytes()
}

test "a day's history gives the same network in reverse" {
  history = List.filled_by(288, t => List.filled_by(300, i => some(i32(100 + i * t % 7))))
  expect bytes_from(history.reversed()) == bytes_from(history)
}

test "so does moving the first round to the end, even after each round's level is changed" {
  history = List.filled_by(17, t => List.filled_by(300, i => some(i32(100 + (i + t).pow(2) % 23))))
  rise = each(0, 1_000)
  raised = List.filled_by(17, t => shifted(history[t], rise * t))
  expect bytes_from(raised[1..] + raised[..1]) == bytes_from(history)
}

// Readings that follow a pattern make many matches all but equally good, so the least error shows.
test "so does any order of any rounds, at any levels" (seed: u32, count: u8, period: u8) {
  var rng = random.new(seed)
  history = List.filled_by(count % 64, _ => {
    (stride, outage) = (rng.below(300), rng.below(300))
    List.filled_by(300, i => {
      if outage <= i < outage + 10 { none } else { some(i32(i * stride % (2 + period % 16))) }
    })
  })

  var moved = history.map(round => shifted(round, rng.between(-2_000_000_000, 2_000_000_000)))
  rng.shuffle(edit moved)
  expect bytes_from(moved) == bytes_from(history)
}
