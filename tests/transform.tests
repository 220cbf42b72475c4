import airwave { Coefficient, Detail, Network, Position, WrongCount }
import ./scenes { Monitor, network_of, one_in, readings_of, shifted, small_city }

// Checks each coefficient against the links that the network says it has.
fn expect_plain_transform(network: Network, readings: [i32?]) {
  coefficients = network.transform(readings)
  placements = network.placements()
  expect coefficients.count(each => each is :base(_)) == Int(readings.any(each => each is not none))
  for monitor, placement in placements {
    expect (coefficients[monitor] is :offline) == (readings[monitor] is none)
    reading = readings[monitor] else continue

    var numerator = 0, denominator = 0
    for link in placement.links {
      predictor = readings[link.monitor] else continue
      numerator += (Int(reading) - predictor) * link.weight
      denominator += link.weight
    }

    match coefficients[monitor] {
      :detail(detail) if denominator > 0 => expect detail == Detail { numerator, denominator }
      :detail(detail) => {
        // Some other online monitor, which is no finer, has stood in for its links.
        expect detail.denominator == 1
        expect readings.size.any_below(other => {
          other != monitor
            and placements[other].layer <= placement.layer
            and readings[other] == i32.of(reading - detail.numerator)
        })
      }
      else => expect denominator == 0 and coefficients[monitor] == :base(reading)
    }
  }
}

test "a detail comes from the online links alone" (monitors: List<Monitor>) {
  expect_plain_transform(network_of(monitors), readings_of(monitors))
}

test "a detail comes from the online links alone, as more and more of a city goes offline" {
  (network, readings) = small_city()
  thinned = one_in(each(1, 2, 10, 300), readings)
  expect_plain_transform(network, thinned)
}

test "adding the same amount to all readings changes only the base" {
  (network, readings) = small_city()
  amount = each(1, -777, 2_000_000_000, -2_000_000_000)
  expected = network.transform(readings).map(coefficient => {
    if coefficient is :base(base) { Coefficient.base(i32(base + amount)) } else { coefficient }
  })

  expect network.transform(shifted(readings, amount)) == expected
}

test "even air has no detail" {
  (network, readings) = small_city()
  for coefficient in network.transform(readings.map(reading => reading.map(_ => i32(120)))) {
    if coefficient is :detail(detail) { expect detail.numerator == 0 }
  }
}

test "a history's and a transform's readings have to match the monitors" {
  positions = [Position { east: 0, north: 0 }, Position { east: 5, north: 5 }]
  expect Network.new(positions, [[1, 2], [3]]) fails WrongCount { expected: 2, actual: 1 }
  expect Network.new(positions, []).transform([1, 2, 3]) fails WrongCount { expected: 2, actual: 3 }
}

test "a phone's copy of the network is the sender's" {
  (network, readings) = small_city()
  received = Network.from_bytes(network.to_bytes())
  expect received.fingerprint == network.fingerprint
  expect received.placements() == network.placements()
  expect received.transform(readings) == network.transform(readings)
  expect small_city(seed: 2).0.fingerprint != network.fingerprint
}
