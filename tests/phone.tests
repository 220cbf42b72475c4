// Sends a snapshot or a round, and returns what a phone makes of it.

import airwave { Estimate, Message, MessagePreview, Network, Preview, Round, Settings, Snapshot }

// ## Snapshots

pub fn round_trip(network: Network, readings: [i32?], settings: Settings) -> List<i32?> {
  airwave.decode(network, airwave.encode(network, readings, settings).bytes)
}

// What a phone shows after each layer.
pub fn snapshot_previews(network: Network, snapshot: Snapshot) -> List<Preview> {
  snapshot.layer_ends.map(end => preview_of(network, snapshot.bytes[..end]))
}

// What a phone shows after the first layer.
pub fn first_look(network: Network, readings: [i32?], settings: Settings) -> List<Estimate> {
  snapshot = airwave.encode(network, readings, settings)
  preview_of(network, snapshot.bytes[..snapshot.layer_ends[0]]).estimates
}

// What a phone shows after the final layer.
pub fn last_look(network: Network, readings: [i32?], settings: Settings) -> List<Estimate> {
  preview_of(network, airwave.encode(network, readings, settings).bytes).estimates
}

fn preview_of(network: Network, bytes: [u8]) -> Preview {
  airwave.preview(network, bytes) else panic("a layer has arrived")
}

// ## Messages

// With no base, it's a full message.
pub fn message_for(network: Network, base: Round?, round: Round) -> Message {
  if base is some(earlier) {
    airwave.encode_update(network, earlier, round)
  } else {
    airwave.encode_full(network, round)
  }
}

// The round that a phone ends up with, if it holds the base.
pub fn delivered(network: Network, base: Round?, round: Round) -> Round {
  airwave.receive(network, base, message_for(network, base, round).bytes)
}

// What a phone shows after each layer.
pub fn message_previews(network: Network, held: Round?, message: Message) -> List<MessagePreview> {
  message.layer_ends.map(end => {
    preview =
      airwave.preview_message(network, held, message.bytes[..end]) else panic("a layer has arrived")
    expect preview.shown.is_final == (end == message.bytes.size)
    preview
  })
}

// Just the estimates after each layer, on a phone that holds the base.
pub fn estimates_by_layer(network: Network, base: Round?, round: Round) -> List<List<Estimate>> {
  previews = message_previews(network, base, message_for(network, base, round))
  expect previews.all(preview => preview.number == round.number)
  previews.map(preview => preview.shown.estimates)
}
