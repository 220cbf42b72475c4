const usual = Grid { tolerance: 5, thresholds: [91], lowest: 80, highest: 130 }

test "only a value that would move toward its bin's center gets a threshold" {
  // The centers are 77, 88, 99, 110, 121 and 132.
  grid = grid_for([105, 88, none, 126, 80, 105, 130, 99], usual)
  expect grid == Grid { ..usual, thresholds: [106, 126] }
}

test "the range widens just enough, and its old ends then need thresholds" {
  grid = grid_for([80, 75, 130, 133], usual)
  expect grid == Grid { tolerance: 5, thresholds: [76, 80, 131, 133], lowest: 75, highest: 133 }
}

test "any values round to themselves" (values: List<i32?>, start: Grid) {
  grid = grid_for(values, start)
  for value in values.filter_map(value => value) { expect grid.round_trip(value, 0) == value }
}
