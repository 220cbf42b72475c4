// Works out a steady round, in which a monitor keeps its previous value for as long as it can.
//
// A phone can't tell such a round from any other, and needs no previous round to read it. Only the
// sender looks back, and the values that it chooses are sent like an ordinary round's.

part proofs/steady

import ./contents { Contents, Outline, Settings }
import ./fitting
import ./header { Header }
import ./promises { is_faithful }
import ./rounding { Grid, category }

// `fresh` is an ordinary round of the readings, for the monitors that keep nothing. The readings
// and the `previous` values are in the order of the slots.
pub fn keep_values(
  fresh: Contents,
  readings: [i32?],
  previous: [i32?],
  settings: Settings,
) -> Contents {
  proved require readings.size == previous.size, readings.size <= u32.max_value()
  proved require fresh.is_sound(readings.size), fresh.outline.can_be_written()
  proved require fresh.has_in_range(readings)
  claim never panics
  claim terminates
  claim result.is_sound(readings.size) and result.outline.can_be_written() and result.is_fixed()
  claim is_kept_from(result, fresh, readings, previous, settings)

  outline = fresh.outline
  var values = copy fresh.values
  thresholds = thresholds_in_reach(settings, outline.header.grid)
  for slot, former in previous {
    // A spike or a dip has no value here, so it stays exact whatever came before.
    if values[slot] is none { continue }
    if may_keep(former, readings[slot], settings.tolerance, thresholds) { values[slot] = former }
  }

  // The fresh grid would round a kept value away, so it's replaced by one that fits them all.
  header = Header { ..outline.header, grid: fitting.grid_for(values, outline.header.grid) }
  Contents { outline: Outline { ..outline, header }, values }
}

// Sorts the thresholds that could come between a reading and a kept value. The grid's own won't do,
// since such a value may be outside the readings' range.
fn thresholds_in_reach(settings: Settings, grid: Grid) -> List<i32> {
  claim result.is_sorted()
  claim every threshold in result { settings.thresholds.has(threshold) }
  claim every threshold in settings.thresholds {
    result.has(threshold)
      or threshold <= grid.lowest - settings.tolerance
      or threshold > grid.highest + settings.tolerance
  }

  (low, high) = (Int(grid.lowest) - settings.tolerance, Int(grid.highest) + settings.tolerance)
  settings.thresholds.filter(threshold => low < threshold <= high).sorted()
}

fn may_keep(former: i32?, reading: i32?, tolerance: u32, thresholds: [i32]) -> Bool {
  proved require thresholds.is_sorted()
  claim result
    == (former is some(near)
      and reading is some(measured)
      and -Int(tolerance) <= near - measured <= tolerance
      and every threshold in thresholds { (near >= threshold) == (measured >= threshold) })

  (value, exact) = (former else return false, reading else return false)
  (Int(value) - exact).abs() <= tolerance
    and category(thresholds, value) == category(thresholds, exact)
}
