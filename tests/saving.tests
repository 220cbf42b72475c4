import airwave { Round, Settings }
import ./mishaps { flipped }
import ./phone { delivered }
import ./scenes {
  Monitor, campaign, campaign_round, network_of, readings_of, settings_of, small_city,
}

test "any round opens as it was saved" (monitors: List<Monitor>, settings: Settings, number: u64) {
  network = network_of(monitors)
  round = Round.new(network, readings_of(monitors), settings, number)
  expect Round.from_bytes(network, round.to_bytes(network)) == round
}

test "the sender and a phone both go on from a saved round" {
  network = campaign()
  (four, five, six) =
    (campaign_round(network, 4), campaign_round(network, 5), campaign_round(network, 6))
  held = delivered(network, four, five)

  update = airwave.encode_update(network, Round.from_bytes(network, five.to_bytes(network)), six)
  expect update == airwave.encode_update(network, five, six)
  expect airwave.receive(network, Round.from_bytes(network, held.to_bytes(network)), update.bytes)
    == six
}

test "saved bytes are refused with any bit flipped, or if they're cut anywhere" {
  network = campaign()
  saved = campaign_round(network, 5).to_bytes(network)
  for bit in 0..8 * saved.size {
    expect Round.from_bytes(network, flipped(saved, bit)) fails _
  }

  for size in 0..saved.size {
    expect Round.from_bytes(network, saved[..size]) fails :damaged
  }
}

test "only a saved round of this network opens as one" {
  (network, readings) = small_city(100)
  (other, _) = small_city(100, seed: 2)
  settings = settings_of(10, [])
  round = Round.new(network, readings, settings, 1)
  expect round.to_bytes(other) fails :wrong_network
  expect Round.from_bytes(other, round.to_bytes(network)) fails :wrong_network

  update = airwave.encode_update(network, Round.new(network, readings, settings, 0), round)
  for bytes in [
    update.bytes,
    airwave.encode(network, readings, settings).bytes,
    network.to_bytes(),
  ] {
    expect Round.from_bytes(network, bytes) fails :unknown_format
  }
}
