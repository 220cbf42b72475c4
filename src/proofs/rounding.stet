// The lemmas about rounding a value that has been rounded already.

part of rounding

// A rounded value is sent just as its reading is.
pub proof fn rounds_to_itself(grid: Grid, reading: i32, prediction: i32) {
  require grid.lowest <= reading <= grid.highest

  claim grid.round_trip(reading, prediction) is some(value)
    and grid.steps_to(value, prediction) == grid.steps_to(reading, prediction)
    and category(grid.thresholds, value) == category(grid.thresholds, reading)
    and grid.round_trip(value, prediction) == value
}

// Every multiple of the step has the same bins around it.
pub proof fn multiples_round_alike(grid: Grid, reading: i32, origin: i32) {
  require grid.lowest <= reading <= grid.highest, origin % grid.step() == 0

  claim grid.round_trip(reading, origin) == grid.round_trip(reading, 0)

  prove grid.steps_to(reading, origin) == grid.steps_to(reading, 0) - origin / grid.step()
}

// Whether a value, if there is one, is left as it is by the bins around the multiples of the step.
pub spec fn Grid.is_fixed(self, value: i32?) -> Bool {
  opaque
  number = value else return true
  @lowest <= number <= @highest and @round_trip(number, 0) == number
}
