import airwave { Message, Network, Round }
import random
import ../demo/city { City }
import ./mishaps { flipped, forged }
import ./phone { delivered, message_for, message_previews }
import ./scenes { all_but_one, campaign, campaign_round, settings_of, small_city, street_grid }

// A network, the round that a phone holds, and a later one in full or as an update.
fn sample(is_update: Bool, tolerance: u32 = 10) -> (Network, Round, Message) {
  (network, readings) = small_city(100)
  settings = settings_of(tolerance, city.thresholds)
  held = Round.new(network, readings, settings, 5)
  round = Round.new(network, City.new(100).readings(17), settings, 7)
  message = message_for(network, if is_update { held } else { none }, round)
  (network, held, message)
}

test "an update that's cut, mixed or has a bit flipped fails, and never as stale or a wrong base" {
  network = campaign()
  (held, next, round) =
    (campaign_round(network, 5), campaign_round(network, 6), campaign_round(network, 7))
  Message { bytes, layer_ends } = airwave.encode_update(network, held, round)
  for size in 0..bytes.size {
    expect airwave.receive(network, held, bytes[..size]) fails :incomplete
  }

  for other in [airwave.encode_update(network, held, next), airwave.encode_full(network, round)] {
    mixed = bytes[..layer_ends[0]] + other.bytes[other.layer_ends[0]..]
    expect airwave.receive(network, held, mixed) fails :damaged
    expect airwave.preview_message(network, held, mixed) fails :damaged
  }

  for bit in 0..8 * bytes.size {
    expect airwave.receive(network, held, flipped(bytes, bit)) fails :damaged | :incomplete
      | :unknown_format | :wrong_network
  }
}

test "a flipped bit never changes what a phone shows of a message, except to hold layers back" {
  (network, held, message) = sample(each(false, true))
  sound = message_previews(network, held, message)
  for bit in 0..8 * message.bytes.size {
    bytes = flipped(message.bytes, bit)
    expect airwave.receive(network, held, bytes) fails _
    expect airwave.decode(network, bytes) fails :unknown_format
    preview = airwave.preview_message(network, held, bytes) catch _ { continue }
    if preview is some(partial) {
      expect not partial.shown.is_final and preview == sound[partial.shown.layers - 1]
    }
  }
}

// The larger tolerance leaves the layers with nothing to say.
test "wherever a message stops and resumes, a phone shows only what was sent" {
  (network, held, message) = sample(each(false, true), each(60, 5_000))
  sound = message_previews(network, held, message)
  for stop in 0..=message.bytes.size {
    for resume in 0..=message.bytes.size {
      bytes = message.bytes[..stop] + message.bytes[resume..]
      for size in stop..=bytes.size {
        preview = airwave.preview_message(network, held, bytes[..size]) catch _ { break }
        if preview is some(partial) { expect preview == sound[partial.shown.layers - 1] }
      }
    }
  }
}

test "two updates with one number and one base can't be mixed, though they begin alike" {
  network = street_grid()
  settings = settings_of(0, [91])
  held = Round.new(network, all_but_one(80, 0, 80), settings, 0)
  current =
    airwave.encode_update(network, held, Round.new(network, all_but_one(80, 2, 120), settings, 1))
  other =
    airwave.encode_update(network, held, Round.new(network, all_but_one(80, 0, 120), settings, 1))
  last = each(0..4)
  mixed = current.bytes[..current.layer_ends[last]] + other.bytes[other.layer_ends[last]..]
  expect airwave.receive(network, held, mixed) fails :damaged
  expect airwave.preview_message(network, held, mixed) fails :damaged
}

// A checksum stops accidents, but anyone can write one that matches.
test "a forged message is refused, or else gives a round that can be sent on" (
  seed: u32,
  is_update: Bool,
) {
  (network, held, message) = sample(is_update)
  var rng = random.new(seed)
  for _ in 0..30 {
    bytes = forged(network, message.bytes, :message, edit rng)
    round = airwave.receive(network, held, bytes) catch e {
      expect e is :damaged | :stale | :wrong_base
      expect airwave.preview_message(network, held, bytes) fails _
      continue
    }

    expect round.number > held.number
    expect delivered(network, none, round) == round
  }
}
