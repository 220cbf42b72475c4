// Why a threshold holds a value in place.

part of fitting

proof fn stays_put(grid: Grid, value: i32) {
  require grid.lowest <= value <= grid.highest
  require if threshold_for(grid, value) is some(threshold) { grid.thresholds.has(threshold) }

  claim grid.is_fixed(value)
}
