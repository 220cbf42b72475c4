// What each failure says, and which one is given when several apply.

import airwave { Network, Round, WrongCount }
import ./scenes { campaign_settings, street }

const usual = campaign_settings
const readings: List<i32?> = [80, 80, 80, 80, 80]

// What decoding, receiving, opening a round and opening a network each say of their own bytes.
fn complaints(network: Network, spoiled: fn([u8]) -> List<u8>) -> List<Text> {
  sender = street()
  snapshot = spoiled(airwave.encode(sender, readings, usual).bytes)
  round = Round.new(sender, readings, usual, 0)
  message = spoiled(airwave.encode_full(sender, round).bytes)
  saved = spoiled(round.to_bytes(sender))

  var texts = List<Text>()
  _ = airwave.decode(network, snapshot) catch e { texts.push("{e}") }
  _ = airwave.receive(network, none, message) catch e { texts.push("{e}") }
  _ = Round.from_bytes(network, saved) catch e { texts.push("{e}") }
  _ = Network.from_bytes(spoiled(sender.to_bytes())) catch e { texts.push("{e}") }
  texts
}

test "a lost last byte is reported in each format's own words" {
  expect complaints(street(), bytes => bytes[..bytes.size - 1].list()) == [
    "the snapshot's final layer hasn't arrived",
    "the message's final layer hasn't arrived",
    "the saved round is damaged or cut short",
    "the network is damaged or cut short",
  ]
}

test "damage is reported in each format's own words" {
  expect complaints(street(), bytes => bytes + [1]) == [
    "the snapshot is damaged",
    "the message is damaged",
    "the saved round is damaged or cut short",
    "the network is damaged or cut short",
  ]
}

test "an unknown format is reported in each format's own words" {
  expect complaints(street(), bytes => bytes[1..].list()) == [
    "these bytes aren't a snapshot in a format that this version knows",
    "these bytes aren't a message in a format that this version knows",
    "these bytes aren't a round in a format that this version knows",
    "these bytes aren't a network in a format that this version knows",
  ]
}

test "another network is reported in each format's own words" {
  expect complaints(street(6), bytes => bytes.list()) == [
    "the snapshot was made for another network",
    "the message was made for another network",
    "the round was saved with another network",
  ]
}

test "a wrong count is reported before a wrong network, and that before a wrong number" {
  network = street()
  foreign = Round.new(street(6), readings + [80], usual, 9)
  expect Round.steady(network, readings[..4], usual, 5, foreign) fails WrongCount {
    expected: 5,
    actual: 4,
  }

  expect Round.steady(network, readings, usual, 5, foreign) fails :wrong_network
  round = Round.new(network, readings, usual, 5)
  expect airwave.encode_update(network, foreign, round) fails :wrong_network
}
