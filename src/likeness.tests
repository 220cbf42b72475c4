import random

test "the vector loop that compares two histories agrees with a plain one" (
  pairs: List<(i32?, i32?)>,
) {
  var rounds = List<List<i32?>>(), sum = 0.0, count = 0.0
  for (a, b) in pairs {
    rounds.push([a, b])
    if a is some(x) and b is some(y) {
      sum += F64((Int(x) - y).abs()).sqrt()
      count += 1.0
    }
  }

  history = History.new(rounds, [0, 1])
  roots = compare(history.row(0), history.row(1))
  expect roots.count == count and (roots.sum - sum).abs() <= sum * 1e-5
}

test "every round counts once, however many batches there are" {
  count = each(batch_size - 1, batch_size, batch_size + 1, 3 * batch_size + 20)
  history = History.new(List<List<i32?>>.filled(count, [i32.min_value(), i32.max_value()]), [0, 1])
  expect compare(history.row(0), history.row(1))
    == Roots { sum: 65_536.0 * F64(count), count: F64(count) }
}

test "one old spike matters less than a steady difference" {
  rounds: List<List<i32?>> = List.filled_by(100, i => [50, if i == 7 { 2_000 } else { 51 }, 60])
  history = History.new(rounds, [0, 1, 2])
  expect history.disagreement(0, 1) < history.disagreement(0, 2) / 10.0
}

test "a monitor with no history ranks between a good match and a bad one" {
  rounds: List<List<i32?>> = List.filled(20, [50, 50, 90, none])
  history = History.new(rounds, [0, 1, 2, 3])
  expect 0.0 < history.disagreement(0, 1) < history.disagreement(0, 3) < history.disagreement(0, 2)
}

expect History.new([], [0, 1]).disagreement(0, 1) == 1.0

// The layout sees the history only through `disagreement`, so that has to be the same to the bit.
fn expect_order_is_ignored(rounds: [List<i32?>], seed: u32) {
  var shuffled = rounds.list(), rng = random.new(seed)
  rng.shuffle(edit shuffled)
  (history, other) = (History.new(rounds, [0, 1, 2]), History.new(shuffled, [0, 1, 2]))
  for (a, b) in [(0, 1), (0, 2), (1, 2)] {
    expect other.disagreement(u32(a), u32(b)) == history.disagreement(u32(a), u32(b))
  }
}

test "the order of the rounds changes no disagreement" (rounds: List<[i32?; 3]>, seed: u32) {
  expect_order_is_ignored(rounds.map(round => round.list()), seed)
}

test "the order of the rounds changes no disagreement, even where an F64 can't hold the sums" {
  rounds: List<List<i32?>> = List.filled_by(600_000, t => {
    [i32.min_value(), if t % 8 == 0 { i32(i32.min_value() + t % 7) } else { i32.max_value() }, 0]
  })

  expect_order_is_ignored(rounds, each(1, 2, 3))
}
