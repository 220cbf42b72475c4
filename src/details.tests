// Compares a phone's guesses with a plain version of the predictions.

import random
import ./contents { Settings }
import ./estimates { Estimate }
import ./network { Network }
import ./round { Round }
import ./snapshot
import ../demo/city { City }
import ../tests/phone { estimates_by_layer, snapshot_previews }
import ../tests/scenes { settings_of, small_city, with_outages }

// Each slot's value, unless the phone shows it as offline, a spike or a dip.
fn usable(net: Network, estimates: [Estimate]) -> List<Int?> {
  net.layout.monitors.map(monitor => {
    if estimates[monitor] is :guess(value) | :settled(value) { some(Int(value)) } else { none }
  })
}

// The mean of the links that have numbers, to the nearest whole one, or else the last number.
fn plain_mean(links: Links, numbers: [Int?]) -> Int? {
  var total = 0, weight = 0
  for k in 0..links.count() {
    number = numbers[links.slots[k]] else continue
    total += number * links.weights[k]
    weight += links.weights[k]
  }

  if weight == 0 { return numbers.filter_map(number => number).last() }
  (2 * total + weight).floor_div(2 * weight)
}

// ## Snapshots

// Works out each guess again from the rest of what the phone shows, in which an offline monitor, a
// spike and a dip have no value to predict from.
fn expect_plain_guesses(net: Network, readings: [i32?], settings: Settings) {
  online = readings.filter_map(reading => reading)
  for shown in snapshot_previews(net, snapshot.encode(net, readings, settings)) {
    values = usable(net, shown.estimates)
    for slot, monitor in net.layout.monitors {
      if shown.estimates[monitor] is :guess(guess) {
        // With nothing before it, a monitor is the base, which is sent exactly.
        expected = plain_mean(net.layout.links[slot], values[..slot])
        expect if expected is some(value) { guess == value } else { readings[monitor] == guess }
        expect online.any(reading => reading <= guess) and online.any(reading => reading >= guess)
      }
    }
  }
}

test "a snapshot's guess comes from usable monitors alone, through any outage" {
  (net, readings) = small_city()
  offline_chance = each(0.0, 0.3, 0.9, 0.99)
  var rng = random.new(6)
  thinned = with_outages(readings, offline_chance, edit rng)
  expect_plain_guesses(net, thinned, settings_of(10, city.thresholds))
}

test "a snapshot's guess comes from usable monitors alone, with the whole first layer offline" {
  (net, readings) = small_city()
  var thinned = copy readings
  for monitor in net.layout.monitors[..net.layout.layer_ends[0]] { thinned[monitor] = none }
  expect_plain_guesses(net, thinned, settings_of(10, city.thresholds))
}

test "a snapshot's guess comes from usable monitors alone, for any readings" (
  readings: [i32?; 80],
  settings: Settings,
) {
  expect_plain_guesses(small_city(80).0, readings, settings)
}

// ## Updates

// Works out each of an update's guesses again, from the rest of what the phone shows and what it
// showed of the base.
fn expect_plain_update_guesses(net: Network, base: Round, readings: [i32?], settings: Settings) {
  before = usable(net, estimates_by_layer(net, none, base).last() else panic("there's a layer"))
  round = Round.new(net, readings, settings, base.number + 1)
  all = estimates_by_layer(net, base, round)
  final = usable(net, all[all.size - 1])
  floor = final.filter_map(value => value).min() else return
  highest = net.layout.monitors
      .filter_map(monitor => {
        if all[0][monitor] is :spike(_) { none } else { readings[monitor] }
      })
      .max()
    else return

  for estimates in all {
    now = usable(net, estimates)
    changes = List.filled_by(now.size, slot => some((try now[slot]) - (try before[slot])))
    for slot, monitor in net.layout.monitors {
      :guess(guess) = estimates[monitor] else continue
      links = net.layout.links[slot]
      expected = if before[slot] is some(old_value) {
        some((old_value + (plain_mean(links, changes[..slot]) else 0)).clamp(floor, Int(highest)))
      } else {
        plain_mean(links, now[..slot])
      }

      expect if expected is some(value) { guess == value } else { readings[monitor] == guess }
    }
  }
}

test "an update's guess is the old value plus its links' change, through any outages" {
  (net, former) = small_city()
  var rng = random.new(6)
  (chance_before, chance) = (each(0.0, 0.5, 0.98, 1.0), each(0.0, 0.5, 0.98))
  before = with_outages(former, chance_before, edit rng)
  after = with_outages(City.new(300).readings(22), chance, edit rng)
  base = Round.new(net, before, settings_of(each(0, 25), city.thresholds), 0)
  expect_plain_update_guesses(net, base, after, settings_of(10, city.thresholds))
}

test "an update's guess is the old value plus its links' change, for any readings and settings" (
  before: [i32?; 80],
  after: [i32?; 80],
  former: Settings,
  settings: Settings,
) {
  (net, _) = small_city(80)
  expect_plain_update_guesses(net, Round.new(net, before, former, 0), after, settings)
}
