import airwave { Estimate, Network, Position, Settings }
import ../demo/city
import ./scenes { settings_of, small_city }

const settings = settings_of(10, city.thresholds)

fn first_look(network: Network, readings: [i32?]) -> List<Estimate> {
  snapshot = airwave.encode(network, readings, settings)
  shown = airwave.preview(network, snapshot.bytes[..snapshot.layer_ends[0]])
  (shown else panic("a layer has arrived")).estimates
}

test "a spike at any monitor is exact in the first layer, and doesn't spread" {
  (network, _) = small_city(150)
  for monitor in 0..150 {
    var readings = List.filled(150, some(i32(80)))
    readings[monitor] = 3_001
    for other, estimate in first_look(network, readings) {
      expect if other == monitor {
        estimate is :spike(3_001)
      } else {
        estimate is :guess(80) | :settled(80)
      }
    }
  }
}

test "the other monitors come out as if a spike's monitor were offline" {
  (network, readings) = small_city()
  monitor = network.placements().find_where(placement => placement.links.is_empty())
    else panic("one monitor is the coarsest")
  var spiked = copy readings, without = copy readings
  spiked[monitor] = 9_000
  without[monitor] = none

  var expected = airwave.decode(network, airwave.encode(network, without, settings).bytes)
  expected[monitor] = 9_000
  expect airwave.decode(network, airwave.encode(network, spiked, settings).bytes) == expected
}

test "a broad plume isn't a spike, however high" {
  positions = List.filled_by(400, i => Position { east: i32(i % 20), north: i32(i / 20) })
  readings =
    positions.map(at => some(i32(1_000 - 40 * ((at.east - 10).abs() + (at.north - 10).abs()))))
  expect not first_look(Network.new(positions, []), readings).any(estimate => estimate is :spike(_))
}

test "keeping spikes apart makes a snapshot smaller" {
  (network, readings) = small_city()
  spiked = List.filled_by(300, i => if i % 30 == 0 { some(i32(2_000)) } else { readings[i] })
  smeared = airwave.encode(network, spiked, Settings { ..settings, spike_height: u32.max_value() })
  expect airwave.encode(network, spiked, settings).bytes.size < smeared.bytes.size
}
