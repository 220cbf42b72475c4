// Works out a steady round, in which a monitor keeps its previous value for as long as it can.
//
// A phone can't tell such a round from any other, and needs no previous round to read it. Only the
// sender looks back, and the values that it chooses are sent like an ordinary round's.

import ./fitting
import ./header { Header }
import ./rounding { Grid, category }
import ./snapshot { Contents, Outline, Settings }

// `fresh` is an ordinary round of the readings, for the monitors that keep nothing. The readings
// and the `previous` values are in the order of the slots.
pub fn keep_values(
  take fresh: Contents,
  readings: [i32?],
  previous: [i32?],
  settings: Settings,
) -> Contents {
  var Contents { outline, values } = take fresh
  thresholds = thresholds_in_reach(settings, outline.header.grid)
  for slot, former in previous {
    // A spike or a dip has no value here, so it stays exact whatever came before.
    if values[slot] is none { continue }
    if may_keep(former, readings[slot], settings.tolerance, thresholds) { values[slot] = former }
  }

  header = Header { ..outline.header, grid: fitting.grid_for(values, outline.header.grid) }
  Contents { outline: Outline { ..outline, header }, values }
}

// Sorts the thresholds that could come between a reading and a kept value. The grid's own won't do,
// since such a value may be outside the readings' range.
fn thresholds_in_reach(settings: Settings, grid: Grid) -> List<i32> {
  (low, high) = (Int(grid.lowest) - settings.tolerance, Int(grid.highest) + settings.tolerance)
  settings.thresholds.filter(threshold => low < threshold <= high).sorted()
}

fn may_keep(former: i32?, reading: i32?, tolerance: u32, thresholds: [i32]) -> Bool {
  (value, exact) = (former else return false, reading else return false)
  (Int(value) - exact).abs() <= tolerance
    and category(thresholds, value) == category(thresholds, exact)
}
