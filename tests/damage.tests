import airwave { Network, Settings, Snapshot }
import crc
import random
import ../demo/city
import ../src/framing
import ./mishaps { flipped, forged }
import ./phone { round_trip, snapshot_previews }
import ./scenes { all_but_one, settings_of, small_city, street_grid }

fn sample() -> (Network, Snapshot) {
  (network, readings) = small_city(100)
  (network, airwave.encode(network, readings, settings_of(10, city.thresholds)))
}

test "a flipped bit never changes what a phone shows, except to hold layers back" {
  (network, snapshot) = sample()
  sound = snapshot_previews(network, snapshot)
  for bit in 0..8 * snapshot.bytes.size {
    bytes = flipped(snapshot.bytes, bit)
    expect airwave.decode(network, bytes) fails _

    // A size that has grown looks like a layer that's still on its way.
    shown = airwave.preview(network, bytes) catch _ { continue }
    if shown is some(partial) {
      expect not partial.is_final and shown == sound[partial.layers - 1]
    }
  }
}

test "a snapshot for another network is refused" {
  (_, snapshot) = sample()
  (other, _) = small_city(100, seed: 2)
  expect airwave.decode(other, snapshot.bytes) fails :wrong_network
  expect airwave.preview(other, snapshot.bytes[..5]) fails :wrong_network
}

// A checksum stops accidents, but anyone can write one that matches.
test "forged layers are read or refused, and never crash the phone" (seed: u32) {
  (network, snapshot) = sample()
  var rng = random.new(seed)
  for _ in 0..30 {
    bytes = forged(network, snapshot.bytes, :snapshot, edit rng)
    readings = airwave.decode(network, bytes) catch e {
      expect e is :damaged
      expect airwave.preview(network, bytes) fails :damaged
      continue
    }

    expect readings.size == 100
  }
}

test "a forged count of offline monitors or thresholds is refused at once" {
  (network, _) = small_city(3)
  huge: List<u8> = [255, 255, 255, 255, 255, 255, 1]
  first_layer = each(concat([[0, 0, 0, 0], huge]), [0, 0, 0, 0, 0, 255, 240])
  expect airwave.decode(
    network,
    framing.wrap(network.fingerprint, [first_layer], :snapshot).bytes,
  ) fails :damaged
}

test "a forged network is refused, or else carries readings as faithfully as any other" (
  seed: u32,
) {
  (network, readings) = small_city(40)
  file = network.to_bytes()
  var rng = random.new(seed)
  for _ in 0..30 {
    var changed = copy file[..file.size - 4]
    at = 1 + rng.below(changed.size - 1)
    match rng.below(3) {
      0 => changed[at] = u8(rng.below(256))
      1 => changed.truncate(at)
      else => changed = changed[..at] + List.filled(rng.below(12), u8(255)) + changed[at..]
    }

    changed.put_le32(crc.crc32(0, changed))
    odd = Network.from_bytes(changed) catch e {
      expect e is :damaged
      continue
    }

    expect round_trip(odd, readings, settings_of(0, [])) == readings
  }
}

// A caller may send the layers separately, and then one can be lost, repeated or overtaken.
test "layers that arrive in any other order are refused, even if some have nothing to say" {
  (network, readings) = small_city()
  snapshot = airwave.encode(network, readings, settings_of(each(10, 150, 5_000), []))
  ends = snapshot.layer_ends
  expect ends.size == 4
  arrivals = [each(1, 2, 3), each(1, 2, 3), each(1, 2, 3)]
  var bytes = copy snapshot.bytes[..ends[0]]
  for due, layer in arrivals {
    bytes.extend(snapshot.bytes[ends[layer - 1]..ends[layer]])
    if layer != due + 1 {
      expect airwave.preview(network, bytes) fails :damaged
      return
    }
  }

  expect bytes == snapshot.bytes
}

// In still air a layer's details are all 0. Such a layer once had no bytes, and so left the
// checksum as it was. A second copy then passed for the final layer, and 120 was decoded as 80.
test "a repeated layer of still air isn't taken for the final one" {
  (network, _) = small_city()
  finest = network.placements().find_where(placement => placement.layer == 3)
    else panic("there are four layers")
  var readings = List.filled(300, some(i32(80)))
  readings[finest] = 120
  Snapshot { bytes, layer_ends: ends } = airwave.encode(network, readings, settings_of(0, []))
  expect airwave.decode(network, bytes[..ends[2]] + bytes[ends[1]..ends[2]]) fails :damaged
}

test "a download that resumes five bytes early doesn't pass for a whole snapshot" {
  (network, _) = small_city()
  finest = network.placements().find_where(placement => placement.layer == 3)
    else panic("there are four layers")
  var readings = List.filled(300, some(i32(80)))
  readings[finest] = 120
  Snapshot { bytes, layer_ends: ends } = airwave.encode(network, readings, settings_of(0, [91]))
  expect airwave.decode(network, bytes[..ends[2]] + bytes[ends[2] - 5..ends[2]]) fails _
}

test "a layer with no bytes doesn't pass for the one that has the warning" {
  network = street_grid()
  settings = Settings { tolerance: 0, thresholds: [91], spike_height: 300 }
  snapshot = airwave.encode(network, all_but_one(80, 0, 120), settings)
  end = snapshot.layer_ends[3]
  bytes = snapshot.bytes[..end] + [0] + snapshot.bytes[end - 4..end]
  expect airwave.decode(network, bytes) fails :damaged
  expect airwave.preview(network, bytes) fails :damaged
}

// The larger tolerances leave some or all of the layers with nothing to say.
test "wherever a download stops and resumes, a phone shows only what was sent" {
  (network, readings) = small_city(150, seed: each(1, 2))
  snapshot = airwave.encode(network, readings, settings_of(each(60, 150, 5_000), []))
  sound = snapshot_previews(network, snapshot)
  for stop in 0..=snapshot.bytes.size {
    for resume in 0..=snapshot.bytes.size {
      bytes = snapshot.bytes[..stop] + snapshot.bytes[resume..]
      for size in stop..=bytes.size {
        shown = airwave.preview(network, bytes[..size]) catch _ { break }
        if shown is some(partial) { expect shown == sound[partial.layers - 1] }
      }
    }
  }
}
