import airwave { Round, Settings, WrongCount }
import random
import ../demo/city
import ./scenes {
  Monitor, all_but_one, expect_promises, network_of, readings_of, settings_of, small_city,
  street_grid,
}

test "a round has its number, and any readings within tolerance and in their categories" (
  monitors: List<Monitor>,
  settings: Settings,
  number: u64,
) {
  round = Round.new(network_of(monitors), readings_of(monitors), settings, number)
  expect round.number == number
  expect_promises(round.values, readings_of(monitors), settings)
}

test "a round is true to noise, among categories that are narrower than the tolerance" (
  seed: u8,
  tolerance: u8,
) {
  var rng = random.new(seed)
  readings = List.filled_by(300, _ => some(i32(rng.between(-40, 40))))
  settings = settings_of(tolerance % 16, List.filled_by(20, _ => i32(rng.between(-45, 45))))
  expect_promises(Round.new(street_grid(), readings, settings, 0).values, readings, settings)
}

test "a round's values, worked by hand" {
  (network, _) = small_city(7)
  round = Round.new(network, [70, 92, 90, 83, none, 137, 161], settings_of(5, [91]), 0)

  // The step is 11. 66 and 165 are outside the range, and 88 is below 92's category.
  expect round.values == [70, 91, 88, 88, none, 132, 161]
}

test "a spike or a dip in a round is exact" {
  readings = all_but_one(900, 7, each(1, 3_001))
  expect Round.new(street_grid(), readings, settings_of(10, city.thresholds), 0).values == readings
}

test "a round's readings have to match the monitors" {
  expect Round.new(street_grid(), [1], settings_of(0, []), 0) fails WrongCount {
    expected: 300,
    actual: 1,
  }
}
