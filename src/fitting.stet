// Chooses a grid on which a message carries a steady round's values exactly.
//
// A phone puts each value as near to its bin's center as the thresholds allow (see rounding.stet),
// and a kept value may be anywhere in its bin. So it gets a threshold of its own, on the side that
// faces the center. Every phone reads that already, since it never asks what a threshold is for.
// The warning thresholds aren't needed, as the values are in their categories before they get here.

part proofs/fitting

import ./rounding { Grid }

// Widens the range of `usual` to take in the values, and keeps its tolerance where that pays.
pub fn grid_for(values: [i32?], usual: Grid) -> Grid {
  claim never panics
  claim terminates
  claim every value in values { result.is_fixed(value) }
  claim result.thresholds.size <= values.size
  claim result.thresholds.all(threshold => result.lowest <= threshold <= result.highest)

  // The range is no wider than it has to be.
  claim result.lowest <= usual.lowest and usual.highest <= result.highest
  claim result.lowest == usual.lowest or values.has(result.lowest)
  claim result.highest == usual.highest or values.has(result.highest)

  var distinct = values.filter_map(value => value)
  value_count = distinct.size
  distinct.sort_by_int(value => Int(value))
  distinct.dedup()

  lowest = min(usual.lowest, distinct.first() else usual.lowest)
  highest = max(usual.highest, distinct.last() else usual.highest)
  bare = Grid { tolerance: usual.tolerance, thresholds: [], lowest, highest }
  thresholds = thresholds_for(bare, distinct)
  fitted = if is_too_crowded(bare, distinct, thresholds.size, value_count) {
    Grid { ..bare, tolerance: 0 }
  } else {
    Grid { ..bare, thresholds }
  }

  prove every value in values { fitted.is_fixed(value) } by {
    if value is some(number) {
      prove distinct.has(number)
      stays_put(fitted, number)
    }
  }

  fitted
}

fn thresholds_for(grid: Grid, rising: [i32]) -> List<i32> {
  proved require every j, value in rising {
    grid.lowest <= value <= grid.highest and every i in 0..j { rising[i] < value }
  }

  claim never panics
  claim terminates
  claim result.size <= rising.size and result.is_sorted()
  claim every threshold in result { grid.lowest <= threshold <= grid.highest }
  claim every value in rising {
    if threshold_for(grid, value) is some(threshold) { result.has(threshold) }
  }

  var thresholds = List<i32>()
  for at, value in rising {
    invariant every threshold in thresholds {
      grid.lowest <= threshold <= grid.highest and at > 0 and threshold <= rising[at - 1] + 1
    }

    thresholds.push(threshold_for(grid, value) else continue)
  }

  thresholds
}

// Whether the values are better sent at a tolerance of 0, which needs no thresholds. That only
// changes a message's size and speed, and the limits are about where the two ways break even.
//
// An update predicts a value's bin but hardly its place in the bin, so a bin with many values costs
// bits for monitors that haven't changed. And each threshold adds a byte or more to the header.
fn is_too_crowded(grid: Grid, distinct: [i32], threshold_count: Size, value_count: Size) -> Bool {
  var bins = distinct.map(value => grid.steps_to(value, 0))
  bins.dedup()
  distinct.size > 3 * bins.size or 8 * threshold_count > value_count
}

// Returns the threshold that keeps a value from moving toward its bin's center, if it needs one.
fn threshold_for(grid: Grid, value: i32) -> i32? {
  center = grid.steps_to(value, 0) * grid.step()
  if center < value and value > grid.lowest { return value }
  if center > value and value < grid.highest { return value + 1 }
  none
}
