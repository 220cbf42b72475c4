// The rules for a snapshot's layers, which hold for both kinds of message.

import airwave { Estimate, Network, Round, Settings }
import ../demo/city { City }
import ./phone { estimates_by_layer, last_look }
import ./scenes { all_but_one, settings_of, small_city, street_grid, with_faults }

test "a message's layers settle their own monitors for good, with a snapshot's spikes and dips" (
  old_faults: List<(u8, i32?)>,
  faults: List<(u8, i32?)>,
  tolerance: u8,
  is_update: Bool,
) {
  (network, former) = small_city(256)
  settings = settings_of(tolerance, city.thresholds)
  base = if is_update {
    some(Round.new(network, with_faults(former, old_faults), settings, 0))
  } else {
    none
  }

  readings = with_faults(City.new(256).readings(30), faults)
  round = Round.new(network, readings, settings, 1)
  in_snapshot = last_look(network, readings, settings)
  online = readings.filter_map(reading => reading)
  (lowest, highest) = (online.min() else return, online.max() else return)
  placements = network.placements()
  for layer, estimates in estimates_by_layer(network, base, round) {
    for monitor, estimate in estimates {
      expect (estimate is :offline) == (readings[monitor] is none)
      expect (estimate is :spike(_)) == (in_snapshot[monitor] is :spike(_))
      match estimate {
        :offline => {}
        :spike(value) => expect readings[monitor] == value and round.values[monitor] == value
        :guess(value) => expect placements[monitor].layer > layer and lowest <= value <= highest
        :settled(value) =>
          expect placements[monitor].layer <= layer and round.values[monitor] == value
      }
    }
  }
}

test "a message's other monitors come out as if both rounds' spikes and dips were offline" (
  old_faults: List<(u8, i32?)>,
  faults: List<(u8, i32?)>,
  tolerance: u8,
  spike_height: u8,
  is_update: Bool,
) {
  (network, former) = small_city(256)
  settings = Settings { tolerance, thresholds: city.thresholds, spike_height }
  (base, plain_base) =
    with_and_without_spikes(network, with_faults(former, old_faults), settings, 0)
  (round, plain) =
    with_and_without_spikes(network, with_faults(City.new(256).readings(30), faults), settings, 1)
  expected = estimates_by_layer(network, if is_update { plain_base } else { none }, plain)
  for layer, estimates in estimates_by_layer(network, if is_update { base } else { none }, round) {
    expect estimates.map(estimate => if estimate is :spike(_) {
      Estimate.offline
    } else {
      estimate
    }) == expected[layer]
  }
}

// In the second round, the first one's spikes and dips are offline.
fn with_and_without_spikes(
  network: Network,
  readings: [i32?],
  settings: Settings,
  number: u64,
) -> (Round, Round) {
  round = Round.new(network, readings, settings, number)
  shown = estimates_by_layer(network, none, round)[0]
  without =
    List.filled_by(readings.size, i => if shown[i] is :spike(_) { none } else { readings[i] })
  (
    round,
    Round.new(network, without, Settings { ..settings, spike_height: u32.max_value() }, number),
  )
}

test "the old value of a monitor that's now offline, a spike or a dip changes nothing that's shown" {
  (network, former) = small_city(100)
  next = City.new(100).readings(30)
  fault = each(none, some(i32(9_000)), some(i32(-9_000)))
  level = Settings { tolerance: 0, thresholds: [], spike_height: u32.max_value() }
  base = Round.new(network, former, level, 0)
  for monitor in 0..100 {
    var readings = copy next, other = copy former
    readings[monitor] = fault
    other[monitor] = 777
    round = Round.new(network, readings, settings_of(10, city.thresholds), 1)
    expect estimates_by_layer(network, base, round)
      == estimates_by_layer(network, Round.new(network, other, level, 0), round)
  }
}

test "a barbecue that ends leaves no hole in the map, wherever it was" {
  network = street_grid()
  settings = settings_of(0, [])

  // One monitor reads lower than the rest, so that the range doesn't hide a hole.
  for monitor in 1..300 {
    var before = all_but_one(900, 0, 800)
    before[monitor] = 5_000
    round = Round.new(network, all_but_one(900, 0, 800), settings, 1)
    shown = estimates_by_layer(network, Round.new(network, before, settings, 0), round)[0]
    for other in 1..300 {
      expect other == monitor or shown[other] is :guess(900) | :settled(900)
    }
  }
}
