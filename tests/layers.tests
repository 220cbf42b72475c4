import airwave { Network, Settings }
import ../demo/city
import ./phone { snapshot_previews }
import ./scenes { Monitor, network_of, one_in, readings_of, settings_of, small_city }

fn expect_layers_add_up(network: Network, readings: [i32?], settings: Settings) {
  snapshot = airwave.encode(network, readings, settings)
  final = airwave.decode(network, snapshot.bytes)
  placements = network.placements()
  all = snapshot_previews(network, snapshot)
  for layer, shown in all {
    expect shown.layers == layer + 1 and shown.is_final == (layer + 1 == network.layer_count())
    for monitor, estimate in shown.estimates {
      expect (estimate is :offline) == (readings[monitor] is none)
      expect (estimate is :spike(_)) == (all[0].estimates[monitor] is :spike(_))
      match estimate {
        :offline => {}
        :spike(value) => expect readings[monitor] == value and final[monitor] == value
        :guess(_) => expect placements[monitor].layer > layer
        :settled(value) => expect placements[monitor].layer <= layer and final[monitor] == value
      }
    }
  }
}

test "each layer settles its own monitors for good, and never fills in an offline one" {
  (network, readings) = small_city()
  thinned = one_in(each(1, 3, 100), readings)
  expect network.layer_count() > 3
  expect_layers_add_up(network, thinned, settings_of(10, city.thresholds))
}

test "each of a snapshot's layers settles its own monitors for good, for any readings" (
  monitors: List<Monitor>,
  settings: Settings,
) {
  expect_layers_add_up(network_of(monitors), readings_of(monitors), settings)
}

test "a city's picture gets better with every layer" {
  (network, readings) = small_city(600, each(1, 2, 3))
  snapshot = airwave.encode(network, readings, settings_of(5, city.thresholds))
  var previous = Int.max_value()
  for shown in snapshot_previews(network, snapshot) {
    var error = 0
    for monitor, estimate in shown.estimates {
      if estimate is :guess(value) | :settled(value) and readings[monitor] is some(reading) {
        error += (Int(value) - reading).abs()
      }
    }

    expect error < previous
    previous = error
  }
}

test "a snapshot that's cut anywhere shows its whole layers, and isn't taken for complete" {
  (network, readings) = small_city(100)
  settings = settings_of(10, city.thresholds)
  snapshot = airwave.encode(network, readings, settings)
  shown = snapshot_previews(network, snapshot)
  for size in 0..snapshot.bytes.size {
    whole = snapshot.layer_ends.count(end => end <= size)
    expect airwave.preview(network, snapshot.bytes[..size]) == shown.get(whole - 1)
    expect airwave.decode(network, snapshot.bytes[..size]) fails :incomplete
  }
}
