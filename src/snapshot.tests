import random
import ./header { Header }
import ./left_out { write_slots, write_spikes }
import ./range_coder { Model, Writer }
import ./spikes { Spike }
import ./wavelet { Links }
import ../demo/city
import ../tests/phone { snapshot_previews }
import ../tests/scenes { settings_of, small_city, with_outages }

// The mean of a slot's usable links, to the nearest whole number, or else the last usable value.
fn plain_prediction(links: Links, usable: [i32?]) -> Int? {
  var total = 0, weight = 0
  for k in 0..links.count() {
    value = usable[links.slots[k]] else continue
    total += Int(value) * links.weights[k]
    weight += links.weights[k]
  }

  if weight == 0 { return Int(try usable.filter_map(value => value).last()) }
  (2 * total + weight).floor_div(2 * weight)
}

// Works out each guess again from the rest of what the phone shows, in which an offline monitor and
// a spike have no value to predict from.
fn expect_plain_guesses(net: Network, readings: [i32?], settings: Settings) {
  online = readings.filter_map(reading => reading)
  for shown in snapshot_previews(net, encode(net, readings, settings)) {
    var usable = List<i32?>()
    for slot, monitor in net.layout.monitors {
      estimate = shown.estimates[monitor]
      if estimate is :guess(guess) {
        // With nothing before it, a monitor is the base, which is sent exactly.
        expected = plain_prediction(net.layout.links[slot], usable)
        expect if expected is some(value) { guess == value } else { readings[monitor] == guess }
        expect online.any(reading => reading <= guess) and online.any(reading => reading >= guess)
      }

      usable.push(if estimate is :guess(value) | :settled(value) { value } else { none })
    }
  }
}

test "a guess comes from usable monitors alone, through any outage" {
  (net, readings) = small_city()
  offline_chance = each(0.0, 0.3, 0.9, 0.99)
  var rng = random.new(6)
  thinned = with_outages(readings, offline_chance, edit rng)
  expect_plain_guesses(net, thinned, settings_of(10, city.thresholds))
}

test "it does with the whole first layer offline" {
  (net, readings) = small_city()
  var thinned = copy readings
  for monitor in net.layout.monitors[..net.layout.layer_ends[0]] { thinned[monitor] = none }
  expect_plain_guesses(net, thinned, settings_of(10, city.thresholds))
}

test "it does for any readings" (readings: [i32?; 80], settings: Settings) {
  expect_plain_guesses(small_city(80).0, readings, settings)
}

// A snapshot of three monitors that all read 50, apart from those that it lists.
fn forged(net: Network, offline: [Size], corrections: [Spike]) -> List<u8> {
  var writer = Writer.new(), model = Model.new()
  write_slots(edit writer, offline)
  write_spikes(edit writer, corrections, 50)
  for _ in 0..3 { writer.number(edit model, 0) }
  framing.wrap(
    net.fingerprint,
    [Header.new([50], 0, []).bytes() + writer.finish()],
    :snapshot,
  ).bytes
}

test "a spike at an offline monitor is refused" {
  (net, _) = small_city(3)
  slot = each(0..3)
  spike = Spike { slot, reading: 900 }
  expect decode(net, forged(net, [], [spike]))[net.layout.monitors[slot]] == 900
  expect decode(net, forged(net, [slot], []))[net.layout.monitors[slot]] is none
  expect decode(net, forged(net, [slot], [spike])) fails :damaged
  expect preview(net, forged(net, [slot], [spike])) fails :damaged
}

test "an offline monitor or a spike that's past the last slot is refused" {
  (net, _) = small_city(3)
  expect decode(net, forged(net, [1, 3], [])) fails :damaged
  expect decode(net, forged(net, [], [Spike { slot: 3, reading: 900 }])) fails :damaged
}
