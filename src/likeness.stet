// Measures how differently two monitors have behaved.
//
// Sums over the past rounds must be exact. One that was rounded along the way would depend on the
// rounds' order, and the least error can break a tie between two matches.

const lanes = 16

// A root is an F32 that's 0 or from 1 to 2^16, so it's a whole number of units, and at most 2^39 of
// them. A batch of roots then adds up to at most 2^53 units, which an F64 holds exactly.
const units_in_one = F64(1 << 23)
const batch_size = 1 << 14

// Past readings, with a row for each monitor. A gap is NaN, and so is the padding that makes a row
// a whole number of vectors. Floats only choose the links, and never touch a snapshot. An F64
// holds any reading exactly, so a difference doesn't depend on how high the two readings are.
pub type History { rows: List<F64>, width: Size, typical_root: F64 }

// A sum of the square roots of differences, and how many there were.
type Roots { sum: F64, count: F64 }

// Each of `rounds` has a reading for every monitor. `tour` has each monitor once, with neighbors
// mostly side by side, and is used to learn how much neighbors usually differ.
pub fn History.new(rounds: [List<i32?>], tour: [u32]) -> History {
  width = rounds.size.round_up(lanes)
  var rows = List.filled(tour.size * width, F64.nan())

  // Taking a vector's worth of rounds at a time writes each cache line just once.
  for start in 0..rounds.size by lanes {
    block = rounds[start..min(start + lanes, rounds.size)]
    for monitor in 0..tour.size {
      for k, readings in block {
        if readings[monitor] is some(reading) { rows[monitor * width + start + k] = F64(reading) }
      }
    }
  }

  // Starting from 1 keeps the result above 0, even with no history or identical readings.
  var history = History { rows, width, typical_root: 1.0 }, sum = 1.0, count = 1.0
  for i in 1..tour.size {
    roots = compare(history.row(tour[i - 1]), history.row(tour[i]))
    sum += roots.sum
    count += roots.count
  }

  history.typical_root = sum / count
  history
}

// Estimates the squared difference between two monitors' readings. It's the fourth power of the
// mean square root (after Cressie and Hawkins), so that one old spike doesn't part a good pair.
// A typical difference is counted in too, which is all there is to go by for a new monitor.
pub fn History.disagreement(self, a: u32, b: u32) -> F64 {
  roots = compare(@row(a), @row(b))
  mean = (roots.sum + @typical_root) / (roots.count + 1.0)
  (mean * mean) * (mean * mean)
}

fn History.row(self, monitor: u32) -> [F64] { @rows[monitor * @width..(monitor + 1) * @width] }

// Covers the rounds in which both monitors were online.
fn compare(a: [F64], b: [F64]) -> Roots {
  require a.size == b.size

  var units = i128(0), count = 0.0
  for start in 0..a.size by batch_size {
    end = min(start + batch_size, a.size)
    batch = compare_batch(a[start..end], b[start..end])
    units += (batch.sum * units_in_one).to_int() else panic("a batch has at most 2^53 units")
    count += batch.count
  }

  Roots { sum: F64(units) / units_in_one, count }
}

simd fn compare_batch(a: [F64], b: [F64]) -> Roots {
  require a.size == b.size, a.size <= batch_size

  var sums = [0.0; lanes], counts = [F32(0); lanes], at = 0
  while at + lanes <= a.size {
    var roots = [F32(0); lanes]
    for k in 0..lanes {
      root = F32(a[at + k] - b[at + k]).abs().sqrt()
      roots[k] = if root >= 0.0 { root } else { 0.0 }
      counts[k] += if root >= 0.0 { 1.0 } else { 0.0 }
    }

    // Widening is only vectorized in a loop of its own. In the one above, it doubles the time.
    for k in 0..lanes { sums[k] += F64(roots[k]) }

    at += lanes
  }

  var roots = Roots { sum: 0.0, count: 0.0 }
  for k in 0..lanes {
    roots.sum += sums[k]
    roots.count += F64(counts[k])
  }

  roots
}
