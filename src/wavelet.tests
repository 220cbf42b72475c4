const links = Links.of([(0, 3), (1, 1)])

fn detail(numerator: Int, denominator: Int) -> Coefficient {
  :detail(Detail { numerator, denominator })
}

test "a detail is the reading less the weighted mean of its links" {
  // The mean is (3 * 10 + 20) / 4 = 12.5.
  expect coefficient(links, [10, 20, 99, 15], 3) == detail(10, 4)
  expect Detail { numerator: 10, denominator: 4 }.to_float() == 2.5
}

test "an offline link's weight goes to the others" {
  expect coefficient(links, [none, 20, 99, 15], 3) == detail(-5, 1)
  expect coefficient(links, [10, none, 99, 15], 3) == detail(15, 3)
}

test "with every link offline, the last online monitor stands in" {
  expect coefficient(links, [none, none, 40, 99, none, 100], 5) == detail(1, 1)
}

test "the first online monitor is the base, and an offline one has no coefficient" {
  expect coefficient(Links.of([]), [7, 8], 0) == :base(7)
  expect coefficient(links, [none, none, 7], 2) == :base(7)
  expect coefficient(links, [1, 2, none], 2) == :offline
}

test "a prediction rounds halves up, on both sides of zero" {
  rounded = [-6, -5, 5, 6].map(total => Prediction { total, weight: 4, spread: 0 }.rounded())
  expect rounded == [-1, -1, 1, 2]
}

test "a rounded prediction is between its predictors" (a: i32, b: i32, weights: (u8, u8)) {
  prediction =
    predict(Links.of([(0, weights.0), (1, weights.1)]), [a, b]) else panic("both are online")
  expect min(a, b) <= prediction.rounded() <= max(a, b)
}
