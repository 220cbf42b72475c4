const usual = Grid { tolerance: 5, thresholds: [91], lowest: 80, highest: 130 }

// Repeats the values, as a large network would, so that their thresholds are worth sending.
fn many(values: [i32?]) -> List<i32?> { values.flat_map(value => List.filled(8, value)) }

test "only a value that would move toward its bin's center gets a threshold" {
  // The centers are 77, 88, 99, 110, 121 and 132.
  grid = grid_for(many([105, 88, none, 126, 80, 105, 130, 99]), usual)
  expect grid == Grid { ..usual, thresholds: [106, 126] }
}

test "the range widens just enough, and its old ends then need thresholds" {
  grid = grid_for(many([80, 75, 130, 133]), usual)
  expect grid == Grid { tolerance: 5, thresholds: [76, 80, 131, 133], lowest: 75, highest: 133 }
}

test "values that crowd their bins, or hardly share their thresholds, are sent at a tolerance of 0" {
  exact = Grid { ..usual, tolerance: 0, thresholds: [] }
  expect grid_for(many([97, 98, 99]), usual).tolerance == 5
  expect grid_for(many([97, 98, 99, 100]), usual) == exact
  expect grid_for(many([97, 98])[1..], usual) == exact
}

test "any values round to themselves on the grid that's fitted to them" (
  values: List<i32?>,
  start: Grid,
  is_repeated: Bool,
) {
  grid = grid_for(if is_repeated { many(values) } else { copy values }, start)
  for value in values.filter_map(value => value) { expect grid.round_trip(value, 0) == value }
}
