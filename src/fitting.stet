// Chooses a grid on which a message carries a steady round's values exactly.
//
// A phone puts each value as near to its bin's center as the thresholds allow (see rounding.stet),
// and a kept value may be anywhere in its bin. So it gets a threshold of its own, on the side that
// faces the center. Every phone reads that already, since it never asks what a threshold is for.
// The warning thresholds aren't needed, as the values are in their categories before they get here.

import ./rounding { Grid }

// Starts from the tolerance and the range of `usual`, and widens the range to take in the values.
pub fn grid_for(values: [i32?], usual: Grid) -> Grid {
  var distinct = values.filter_map(value => value)
  distinct.sort_by_int(value => Int(value))
  distinct.dedup()

  lowest = min(usual.lowest, distinct.first() else usual.lowest)
  highest = max(usual.highest, distinct.last() else usual.highest)
  bare = Grid { tolerance: usual.tolerance, thresholds: [], lowest, highest }
  Grid { ..bare, thresholds: distinct.filter_map(value => threshold_for(bare, value)) }
}

// Returns the threshold that keeps a value from moving toward its bin's center, if it needs one.
fn threshold_for(grid: Grid, value: i32) -> i32? {
  center = grid.steps_to(value, 0) * grid.step()
  if center < value and value > grid.lowest { return value }
  if center > value and value < grid.highest { return value + 1 }
  none
}
