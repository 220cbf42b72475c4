// Sends rounds of 200,000 monitors as messages, and times each against a snapshot. The outages
// leave monitors with no link to predict them, in one round or in both. Steady rounds are also
// timed against ordinary ones.

import airwave { Network, Round, Settings }
import ../demo/city { City }

const count = 200_000
const settings = Settings { tolerance: 10, thresholds: city.thresholds, spike_height: 300 }

fn main() {
  town = City.new(count)
  network = Network.new(town.positions(), [])
  (before, after) = (town.readings(0), town.readings(1))
  still = List.filled(count, some(i32(80)))
  check("a city", network, before, after)
  check("still air", network, still, still)
  check("an outage begins", network, before, one_in(50_000, after))
  check("an outage goes on", network, one_in(50_000, before), one_in(50_000, after))
  check("an outage ends", network, one_in(50_000, before), after)
  check("half take turns", network, one_in(2, before), one_in(2, after, offset: 1))

  check_steady("a steady city", network, Round.new(network, before, settings, 0), after, settings)
  check_steady("steady air", network, Round.new(network, still, settings, 0), still, settings)

  // Every value is kept, and they're either all different or need very many thresholds.
  level = Settings { ..settings, spike_height: u32.max_value() }
  for kinds in [count, count / 9] {
    readings = List.filled_by(count, i => some(i32(i * 7_919 % kinds * 21)))
    previous = Round.new(network, readings, level, 0)
    check_steady("{kinds} kept values", network, previous, readings, level)
  }
}

fn one_in(period: Int, readings: [i32?], offset: Int = 0) -> List<i32?> {
  List.filled_by(count, i => if i % period == offset { readings[i] } else { none })
}

fn check(name: Str, network: Network, before: [i32?], after: [i32?]) {
  (base, round) = (Round.new(network, before, settings, 0), Round.new(network, after, settings, 1))
  snapshot = airwave.encode(network, after, settings)
  full = airwave.encode_full(network, round)
  update = airwave.encode_update(network, base, round)
  if airwave.receive(network, none, full.bytes) != round
      or airwave.receive(network, base, update.bytes) != round {
    panic("{name}: the phone doesn't hold the sender's round")
  }

  if airwave.map_values(network, base, airwave.preview_message(network, base, update.bytes))
      != round.values {
    panic("{name}: the map doesn't end with the round's values")
  }

  // Making a message includes making its round.
  compare(
    "{name}, making in full",
    () => airwave.encode(network, after, settings).bytes.size,
    () => airwave.encode_full(network, Round.new(network, after, settings, 1)).bytes.size,
  )
  compare(
    "{name}, making an update",
    () => airwave.encode(network, after, settings).bytes.size,
    () => airwave.encode_update(network, base, Round.new(network, after, settings, 1)).bytes.size,
  )
  compare(
    "{name}, reading in full",
    () => airwave.decode(network, snapshot.bytes).size,
    () => airwave.receive(network, base, full.bytes).values.size,
  )
  compare(
    "{name}, reading an update",
    () => airwave.decode(network, snapshot.bytes).size,
    () => airwave.receive(network, base, update.bytes).values.size,
  )
  compare(
    "{name}, previewing an update",
    () => airwave.preview(network, snapshot.bytes[..snapshot.layer_ends[0]])?.layers else 0,
    () => airwave.preview_message(network, base, update.bytes[..update.layer_ends[0]])?.shown.layers
      else 0,
  )
}

fn check_steady(name: Str, network: Network, previous: Round, readings: [i32?], chosen: Settings) {
  round = Round.steady(network, readings, chosen, 1, previous)
  snapshot = airwave.encode(network, readings, chosen)
  update = airwave.encode_update(network, previous, round)
  if airwave.receive(network, none, airwave.encode_full(network, round).bytes) != round
      or airwave.receive(network, previous, update.bytes) != round {
    panic("{name}: the phone doesn't hold the sender's round")
  }

  compare(
    "{name}, making the round",
    () => Round.new(network, readings, chosen, 1).values.size,
    () => Round.steady(network, readings, chosen, 1, previous).values.size,
  )
  compare(
    "{name}, making an update",
    () => airwave.encode(network, readings, chosen).bytes.size,
    () => airwave.encode_update(network, previous, round).bytes.size,
  )
  compare(
    "{name}, reading an update",
    () => airwave.decode(network, snapshot.bytes).size,
    () => airwave.receive(network, previous, update.bytes).values.size,
  )
}

// The two take turns, and each one's best time counts, so that a busy machine slows both alike.
fn compare<E>(name: Str, yardstick: fn() -> Size fails E, timed: fn() -> Size fails E) {
  var usual = 1h, taken = 1h
  for _ in 0..15 {
    start = Clock.monotonic()
    if yardstick() == 0 { panic("{name}: the yardstick gave nothing") }
    middle = Clock.monotonic()
    if timed() == 0 { panic("{name}: the timed call gave nothing") }
    usual = min(usual, middle - start)
    taken = min(taken, Clock.monotonic() - middle)
  }

  Console.print("{name}: {taken}, where its yardstick takes {usual}")
  if taken > usual * 5 {
    panic("{name} took over five times as long as its yardstick")
  }
}
