// Sends one round of a made-up city's readings to a phone, and shows what each layer adds.

import airwave { Network, Preview, Settings }
import ./city { City }

const monitor_count = 2_000

fn main() {
  // The sender builds the network from the last few hours, and each phone downloads it once.
  town = City.new(monitor_count)
  network = Network.new(town.positions(), town.history(48))
  download = network.to_bytes()
  on_phone = Network.from_bytes(download)

  // Then it sends a snapshot every few minutes. A tolerance of 10 is 1 µg/m³.
  readings = town.readings(48)
  settings = Settings { tolerance: 10, thresholds: city.thresholds, spike_height: 300 }
  snapshot = airwave.encode(network, readings, settings)

  Console.print("{monitor_count} monitors, in a network of {download.size} bytes")
  Console.print("layer  bytes  offline  spikes  guesses  mean error  worst error  wrong category")
  for end in snapshot.layer_ends {
    shown = airwave.preview(on_phone, snapshot.bytes[..end]) else panic("a layer has arrived")
    Console.print(row(shown, end, readings))
  }
}

fn row(shown: Preview, size: Size, readings: [i32?]) -> Text {
  var errors = List<Int>(), wrong_categories = 0
  for monitor, estimate in shown.estimates {
    value = match estimate {
      :offline => continue
      :guess(value) | :settled(value) | :spike(value) => value
    }

    reading = readings[monitor] else panic("an offline monitor is never given a value")
    errors.push((Int(value) - reading).abs())
    if airwave.category(city.thresholds, value) != airwave.category(city.thresholds, reading) {
      wrong_categories += 1
    }
  }

  cells = [
    "{shown.layers}".pad_start(5),
    "{size}".pad_start(7),
    "{shown.estimates.count(estimate => estimate is :offline)}".pad_start(9),
    "{shown.estimates.count(estimate => estimate is :spike(_))}".pad_start(8),
    "{shown.estimates.count(estimate => estimate is :guess(_))}".pad_start(9),
    (F64(errors.sum()) / F64(errors.size)).to_fixed(1).pad_start(12),
    "{errors.max() else 0}".pad_start(13),
    "{wrong_categories}".pad_start(16),
  ]

  cells.join("")
}
