fn wide_grid(tolerance: u32, thresholds: [i32]) -> Grid {
  Grid { tolerance, thresholds, lowest: i32.min_value(), highest: i32.max_value() }
}

test "a reading on a threshold is in the higher category" {
  expect [9, 10, 19, 20].map(reading => category([10, 20], i32(reading))) == [0, 1, 1, 2]
}

test "a reading rounds to the center of its bin" {
  grid = wide_grid(2, [])
  expect [97, 98, 102, 103].map(reading => grid.steps_to(i32(reading), 100)) == [-1, 0, 0, 1]
  expect grid.round_trip(103, 100) == 105
}

test "rounding stops at a threshold, from either side" {
  expect wide_grid(5, [103]).round_trip(104, 100) == 103
  expect wide_grid(5, [98]).round_trip(96, 100) == 97
  expect wide_grid(5, [102, 103, 104]).round_trip(103, 100) == 103
}

test "a bin or a category that no reading could be in is refused" {
  grid = Grid { tolerance: 2, thresholds: [50], lowest: 0, highest: 100 }
  expect grid.bin(100, 1) is none and grid.bin(0, -1) is none
  expect grid.bin(0, Int.max_value()) is none
  bin = grid.bin(10, 0) else panic("10 is in range")
  expect grid.restore(bin, 1) is none and grid.restore(bin, 2) is none
}

test "any reading keeps its tolerance and its category" (
  reading: i32,
  prediction: i32,
  tolerance: u32,
  thresholds: List<i32>,
) {
  value = wide_grid(tolerance, thresholds.sorted()).round_trip(reading, prediction)
    else panic("every reading has a bin")
  expect (Int(value) - reading).abs() <= tolerance
  expect thresholds.all(threshold => (value >= threshold) == (reading >= threshold))
}
