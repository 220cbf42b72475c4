import airwave { Network, Position, Round, Settings, WrongCount }
import ./phone { delivered, estimates_by_layer }
import ./scenes { all_but_one, campaign_settings, street, street_grid }

const usual = campaign_settings

fn at_tolerance(tolerance: u32) -> Settings { Settings { ..usual, tolerance } }

// Makes the next steady round, and sends it both ways.
fn next(network: Network, previous: Round, readings: [i32?], settings: Settings = usual) -> Round {
  round = Round.steady(network, readings, settings, previous.number + 1, previous)
  expect delivered(network, none, round) == round
  expect delivered(network, previous, round) == round
  round
}

// The values of the street's middle monitor, in an ordinary round and then in steady ones.
fn middle_values(readings: [i32]) -> List<i32?> {
  network = street()
  var round = Round.new(network, [150, 150, readings[0], 300, 300], usual, 0)
  var values = [round.values[2]].list()
  for reading in readings[1..] {
    round = next(network, round, [150, 150, reading, 300, 300])
    values.push(round.values[2])
  }

  values
}

test "a value within the tolerance is kept, and the others are rounded at half of it" {
  network = street()
  first = Round.new(network, [150, 200, 210, none, 300], usual, 0)
  expect first.values == [150, 210, 210, none, 294]
  expect next(network, first, [160, 199, 220, 250, none]).values == [150, 198, 210, 250, none]
}

test "a monitor that wavers stops flickering" {
  expect middle_values([199, 200, 199, 200, 199]) == [189, 198, 198, 198, 198]
}

test "a monitor that drifts is followed" {
  expect middle_values([210, 214, 218, 222, 226, 230, 234]) == [210, 210, 210, 220, 220, 220, 231]
}

test "a steady round goes by its own tolerance, and not the previous round's" {
  network = street()
  first = Round.new(network, [151, 202, 213, 254, 295], at_tolerance(0), 0)
  expect delivered(network, none, first) == first
  second = next(network, first, [158, 209, 220, 261, 302])
  expect second.values == [151, 202, 213, 254, 295]

  readings: List<i32?> = [152, 204, 213, 252, 294]
  expect next(network, second, readings, at_tolerance(1)).values == [151, 204, 213, 252, 295]
  expect next(network, second, readings, at_tolerance(0)).values == readings
}

test "a steady round needs a reading for each monitor, and an earlier round of its network" {
  network = street()
  readings: List<i32?> = [150, 200, 210, 250, 300]
  for number in [5, 7] {
    previous = Round.new(network, readings, usual, u64(number))
    expect Round.steady(network, readings, usual, 5, previous) fails :previous_not_earlier
  }

  shuffled = Network.new([0, 400, 100, 350, 200].map(x => Position { east: i32(x), north: 0 }), [])
  for foreign in [
    Round.new(shuffled, readings, usual, 4),
    Round.new(street(4), readings[..4], usual, 4),
  ] {
    expect Round.steady(network, readings, usual, 5, foreign) fails :wrong_network
  }

  four = Round.new(network, readings, usual, 4)
  expect Round.steady(network, readings[..4], usual, 5, four) fails WrongCount {
    expected: 5,
    actual: 4,
  }
}

test "a kept value never hides a warning, or holds one on" {
  expect middle_values([354, 355, 354, 345]) == [354, 355, 352, 352]
}

test "a kept value crosses no threshold, even one that's new or outside the readings' range" {
  network = street()
  first = Round.new(network, [88, 88, 200, 360, 360], at_tolerance(0), 0)
  expect next(network, first, [92, 91, 200, 354, 354]).values == [91, 91, 200, 352, 352]

  // At either end of the range, the threshold is as far out as it can be and still count.
  ends = Round.new(network, [90, 90, 200, 355, 355], at_tolerance(0), 0)
  expect next(network, ends, [100, 100, 200, 345, 345]).values == [100, 100, 200, 341, 341]

  stricter = Settings { ..usual, thresholds: [555, 203, 91, 203] }
  expect next(network, first, [88, 88, 205, 354, 354], stricter).values == [88, 88, 209, 360, 360]
}

test "a spike or a dip is exact, however near its previous value is" {
  network = street_grid()
  (before, reading) = each((3_000, 3_001), (0, 1), (1_200, 1_201), (600, 599))
  first = Round.new(network, all_but_one(900, 7, i32(before)), at_tolerance(0), 0)
  readings = all_but_one(900, 7, i32(reading))
  expect next(network, first, readings).values == readings
}

test "a former spike keeps its value once it's an ordinary reading" {
  network = street_grid()
  first = Round.new(network, all_but_one(900, 7, 1_205), usual, 0)
  expect next(network, first, all_but_one(900, 7, 1_196)).values == all_but_one(900, 7, 1_205)
}

test "an update's guesses reach as far as a kept value, and no further" {
  network = street_grid()
  sign = each(1, -1)
  fine = network.placements().find_last_where(own => own.layer > 0) else panic("it has layers")

  // The city rises by 50, apart from a monitor that's guessed to rise with it. Or else it falls.
  before = all_but_one(0, fine, i32(sign * 58))
  first = Round.new(network, before, at_tolerance(0), 0)
  round = next(network, first, List.filled(300, some(i32(sign * 50))))
  expect round.values == all_but_one(i32(sign * 50), fine, i32(sign * 58))
  expect estimates_by_layer(network, first, round)[0][fine] == :guess(i32(sign * 58))
}
