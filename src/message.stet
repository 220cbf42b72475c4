// Sends a round to a phone.
//
// A message has a snapshot's layers, in a format of its own (see framing.stet). Its first layer
// begins with the round's number, as a LEB128 varint.

import cursor
import leb128
import ./details { Scheme }
import ./framing { BadSnapshot, Snapshot }
import ./network { Network }
import ./round as rounds { Round }
import ./snapshot { Contents, Preview }

// A message's number, and the city as it looks after the layers that have arrived.
pub data MessagePreview { number: u64, shown: Preview }

// Why a message can't be made.
pub type BadRound = wrong_network

BadRound is Shown {
  fn text(self) -> Text {
    match self {
      :wrong_network => "the round was made for another network"
    }
  }
}

pub type BadMessage = unknown_format | wrong_network | damaged | incomplete | stale

BadMessage is Shown {
  fn text(self) -> Text {
    match self {
      :unknown_format => "these bytes aren't a message in a format that this version knows"
      :wrong_network => "the message was made for another network"
      :damaged => "the message is damaged"
      :incomplete => "the message's final layer hasn't arrived"
      :stale => "the message is no newer than the round that's held"
    }
  }
}

pub fn encode_full(net: Network, round: Round) -> Snapshot fails BadRound {
  if not round.is_of(net) { fail :wrong_network }

  var values = copy round.contents.values, first = List<u8>()
  var layers = snapshot.write_layers(net.layout, :full, round.contents.outline, edit values)
  leb128.put(edit first, round.number)
  first.extend(layers[0])
  layers[0] = first
  framing.wrap(net.fingerprint, layers, :message)
}

pub fn receive(net: Network, held: Round?, bytes: [u8]) -> Round fails BadMessage {
  arrival = open(net, held, bytes) else fail :incomplete
  if arrival.layers.size < net.layer_count() { fail :incomplete }
  Round.of(net, arrival.number, arrival.contents(net))
}

pub fn preview(net: Network, held: Round?, bytes: [u8]) -> MessagePreview? fails BadMessage {
  arrival = try open(net, held, bytes)
  shown = snapshot.preview_of(net, arrival.contents(net), arrival.layers.size)
  MessagePreview { number: arrival.number, shown }
}

// The whole layers of a message that the phone can use, without the number that begins the first.
type Arrival { number: u64, scheme: Scheme, layers: List<[u8]> }

// Returns none until the first layer is whole. That layer alone decides whether the message is of
// any use, so it's judged before the others are looked at.
fn open(net: Network, held: Round?, bytes: [u8]) -> Arrival? fails BadMessage {
  first = try (framing.first_layer(bytes, net.fingerprint, :message) catch e { fail refusal(e) })
  var input = cursor.new(first)
  number = input.varint() catch _ { fail BadMessage.damaged }
  if held is some(round) and number <= round.number { fail :stale }

  var layers = framing.unwrap(bytes, net.fingerprint, net.layer_count(), :message) catch e {
    fail refusal(e)
  }

  layers[0] = input.rest
  Arrival { number, scheme: :full, layers }
}

fn Arrival.contents(self, net: Network) -> Contents fails BadMessage {
  snapshot.read_layers(net.layout, @scheme, @layers) catch _ { fail BadMessage.damaged }
}

table refusal(error: BadSnapshot) -> BadMessage {
  :unknown_format => :unknown_format
  :wrong_network  => :wrong_network
  :damaged        => :damaged
  :incomplete     => :incomplete
}
