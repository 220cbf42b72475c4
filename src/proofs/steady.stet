// What a steady round's contents are.

part of steady

// Whether the contents are the fresh ones with the kept values, in a range that's widened no
// further than those.
pub spec fn is_kept_from(
  contents: Contents,
  fresh: Contents,
  readings: [i32?],
  previous: [i32?],
  settings: Settings,
) -> Bool {
  (grid, usual) = (contents.outline.header.grid, fresh.outline.header.grid)
  count = contents.values.size
  fresh.values.size == count
    and readings.size == count
    and previous.size == count
    and contents.outline.offline == fresh.outline.offline
    and contents.outline.spikes == fresh.outline.spikes
    and (grid.lowest == usual.lowest or contents.values.has(grid.lowest))
    and (grid.highest == usual.highest or contents.values.has(grid.highest))
    and every slot, value in contents.values {
      value == steady_value(fresh.values[slot], readings[slot], previous[slot], settings)
    }
}

spec fn steady_value(fresh: i32?, reading: i32?, former: i32?, settings: Settings) -> i32? {
  if fresh is not none and is_faithful(former, reading, settings) { former } else { fresh }
}
