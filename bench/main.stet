// Times the package on a made-up city. Its arguments are the counts of monitors and of past rounds.

import airwave { Network, Settings }
import extra/timing
import ../demo/city { City }

fn main() -> u8 {
  [monitors, past] = Env.args().map(arg => arg.to_int()) else return usage()
  count = Size.of(monitors else return usage()) else return usage()
  rounds = Size.of(past else return usage()) else return usage()

  town = City.new(count)
  (positions, history) = (town.positions(), town.history(rounds))
  start = Clock.monotonic()
  network = Network.new(positions, history)
  Console.print(
    "The network took {Clock.monotonic() - start}, and is {network.to_bytes().size} bytes."
  )

  // Several rounds take turns, so that the processor can't learn one's branches by heart.
  later = List.filled_by(16, i => town.readings(rounds + 5 * i))
  for tolerance in [0, 10, 25] {
    settings = Settings {
      tolerance: u32(tolerance),
      thresholds: copy city.thresholds,
      spike_height: 300,
    }

    snapshots = later.map(readings => airwave.encode(network, readings, settings).bytes)
    size = snapshots.sum(bytes => bytes.size) / snapshots.size
    Console.print("\nAt a tolerance of {tolerance}, a snapshot is {size} bytes.")

    report = timing.run((edit bench) => {
      bench.time(
        "encode",
        timing.inputs(later),
        readings => airwave.encode(network, readings, settings),
      )
      bench.time("decode", timing.inputs(snapshots), bytes => airwave.decode(network, bytes))
    })

    Console.print(report.text())
  }

  0
}

fn usage() -> u8 {
  Log.line("usage: bench MONITORS PAST_ROUNDS")
  2
}
