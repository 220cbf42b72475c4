// Measures how differently two monitors have behaved.

const lanes = 16

// Past readings, with a row for each monitor. A gap is NaN, and so is the padding that makes a row
// a whole number of vectors. Floats only choose the links, and never touch a snapshot. An F64
// holds any reading exactly, so a difference doesn't depend on how high the two readings are.
pub type History { rows: List<F64>, width: Size, typical_root: F64 }

// A sum of the square roots of differences, and how many there were.
type Roots { sum: F64, count: F64 }

// Each of `rounds` has a reading for every monitor. `tour` has each monitor once, with neighbors
// mostly side by side, and is used to learn how much neighbors usually differ.
pub fn History.new(rounds: [List<i32?>], tour: [u32]) -> History {
  width = rounds.size.round_up(lanes)
  var rows = List.filled(tour.size * width, F64.nan())

  // Taking a vector's worth of rounds at a time writes each cache line just once.
  for start in 0..rounds.size by lanes {
    block = rounds[start..min(start + lanes, rounds.size)]
    for monitor in 0..tour.size {
      for k, readings in block {
        if readings[monitor] is some(reading) { rows[monitor * width + start + k] = F64(reading) }
      }
    }
  }

  // Starting from 1 keeps the result above 0, even with no history or identical readings.
  var history = History { rows, width, typical_root: 1.0 }, sum = 1.0, count = 1.0
  for i in 1..tour.size {
    roots = compare(history.row(tour[i - 1]), history.row(tour[i]))
    sum += roots.sum
    count += roots.count
  }

  history.typical_root = sum / count
  history
}

// Estimates the squared difference between two monitors' readings. It's the fourth power of the
// mean square root (after Cressie and Hawkins), so that one old spike doesn't part a good pair.
// A typical difference is counted in too, which is all there is to go by for a new monitor.
pub fn History.disagreement(self, a: u32, b: u32) -> F64 {
  roots = compare(@row(a), @row(b))
  mean = (roots.sum + @typical_root) / (roots.count + 1.0)
  (mean * mean) * (mean * mean)
}

fn History.row(self, monitor: u32) -> [F64] { @rows[monitor * @width..(monitor + 1) * @width] }

// Covers the rounds in which both monitors were online.
simd fn compare(a: [F64], b: [F64]) -> Roots {
  require a.size == b.size

  var sums = [F32(0); lanes], counts = [F32(0); lanes], at = 0
  while at + lanes <= a.size {
    for k in 0..lanes {
      root = F32(a[at + k] - b[at + k]).abs().sqrt()
      sums[k] += if root >= 0.0 { root } else { 0.0 }
      counts[k] += if root >= 0.0 { 1.0 } else { 0.0 }
    }

    at += lanes
  }

  var roots = Roots { sum: 0.0, count: 0.0 }
  for k in 0..lanes {
    roots.sum += F64(sums[k])
    roots.count += F64(counts[k])
  }

  roots
}
