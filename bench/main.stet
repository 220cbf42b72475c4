// Times the package on a made-up city. Its arguments are the counts of monitors and of past rounds.

import airwave { Network, Round, Settings }
import extra/timing
import ../demo/city { City }

const rounds_a_day = 288

fn main() -> u8 {
  [monitors, past] = Env.args().map(arg => arg.to_int()) else return usage()
  count = Size.of(monitors else return usage()) else return usage()
  rounds = Size.of(past else return usage()) else return usage()

  town = City.new(count)
  (positions, history) = (town.positions(), town.history(rounds))
  start = Clock.monotonic()
  network = Network.new(positions, history)
  Console.print(
    "The network took {Clock.monotonic() - start}, and is {network.to_bytes().size} bytes."
  )

  // Several rounds take turns, so that the processor can't learn one's branches by heart.
  later = List.filled_by(16, i => town.readings(rounds + 5 * i))
  for tolerance in [0, 10, 25] {
    settings = Settings {
      tolerance: u32(tolerance),
      thresholds: copy city.thresholds,
      spike_height: 300,
    }

    snapshots = later.map(readings => airwave.encode(network, readings, settings).bytes)
    size = snapshots.sum(bytes => bytes.size) / snapshots.size

    // Each update is from the round just before.
    trips = List.filled_by(16, i => {
      number = rounds + 5 * i
      Trip.new(network, town.readings(max(number - 1, 0)), later[i], settings)
    })

    full_size = trips.sum(trip => trip.full.size) / trips.size
    update_size = trips.sum(trip => trip.update.size) / trips.size
    Console.print("\nAt a tolerance of {tolerance}, a snapshot is {size} bytes.")
    Console.print("A full message is {full_size}, and an update is {update_size}.")

    for is_steady in [false, true] { print_day(network, town, rounds, settings, is_steady) }

    report = timing.run((edit bench) => {
      bench.time(
        "encode",
        timing.inputs(later),
        readings => airwave.encode(network, readings, settings),
      )
      bench.time("decode", timing.inputs(snapshots), bytes => airwave.decode(network, bytes))
      bench.time(
        "Round.new",
        timing.inputs(later),
        readings => Round.new(network, readings, settings, 0),
      )
      bench.time(
        "Round.steady",
        timing.inputs(trips),
        trip => Round.steady(network, trip.readings, settings, 1, trip.base),
      )
      bench.time(
        "encode_full",
        timing.inputs(trips),
        trip => airwave.encode_full(network, trip.round),
      )
      bench.time(
        "encode_update",
        timing.inputs(trips),
        trip => airwave.encode_update(network, trip.base, trip.round),
      )
      bench.time(
        "receive, full",
        timing.inputs(trips),
        trip => airwave.receive(network, none, trip.full),
      )
      bench.time(
        "receive, update",
        timing.inputs(trips),
        trip => airwave.receive(network, trip.base, trip.update),
      )
    })

    Console.print(report.text())
  }

  0
}

type Trip { readings: List<i32?>, base: Round, round: Round, full: List<u8>, update: List<u8> }

fn Trip.new(network: Network, before: [i32?], after: [i32?], settings: Settings) -> Trip {
  (base, round) = (Round.new(network, before, settings, 0), Round.new(network, after, settings, 1))
  full = airwave.encode_full(network, round).bytes
  update = airwave.encode_update(network, base, round).bytes
  Trip { readings: after, base, round, full, update }
}

// Prints a round's means over a day that begins with an ordinary round.
fn print_day(network: Network, town: City, start: Size, settings: Settings, is_steady: Bool) {
  var sent = Round.new(network, town.readings(start), settings, 0)
  var changes = 0, fulls = 0, updates = 0
  for number in 1..=rounds_a_day {
    readings = town.readings(start + number)
    round = if is_steady {
      Round.steady(network, readings, settings, u64(number), sent)
    } else {
      Round.new(network, readings, settings, u64(number))
    }

    changes += changes_between(sent, round)
    fulls += airwave.encode_full(network, round).bytes.size
    updates += airwave.encode_update(network, sent, round).bytes.size
    sent = round
  }

  kind = if is_steady { "steady" } else { "ordinary" }
  Console.print("In a day of {kind} rounds, each changes {changes / rounds_a_day} values.")
  Console.print(
    "  A full message is {fulls / rounds_a_day}, and an update is {updates / rounds_a_day}."
  )
}

fn changes_between(before: Round, after: Round) -> Int {
  var count = 0
  for monitor, value in after.values {
    if value is some(now) and before.values[monitor] is some(then) and now != then { count += 1 }
  }

  count
}

fn usage() -> u8 {
  Log.line("usage: bench MONITORS PAST_ROUNDS")
  2
}
