// Sends a round to a phone.
//
// A message has a snapshot's layers, in a format of its own (see framing.stet). Its first layer
// begins with the round's number, as a LEB128 varint.

import cursor
import leb128
import ./details { Scheme }
import ./framing { BadSnapshot, Snapshot }
import ./network { Network }
import ./round as rounds { Round }
import ./snapshot { Contents }

// Why a message can't be made.
pub type BadRound = wrong_network

BadRound is Shown {
  fn text(self) -> Text {
    match self {
      :wrong_network => "the round was made for another network"
    }
  }
}

pub type BadMessage = unknown_format | wrong_network | damaged | incomplete

BadMessage is Shown {
  fn text(self) -> Text {
    match self {
      :unknown_format => "these bytes aren't a message in a format that this version knows"
      :wrong_network => "the message was made for another network"
      :damaged => "the message is damaged"
      :incomplete => "the message's final layer hasn't arrived"
    }
  }
}

pub fn encode_full(net: Network, round: Round) -> Snapshot fails BadRound {
  if not round.is_of(net) { fail :wrong_network }

  var values = copy round.contents.values, first = List<u8>()
  var layers = snapshot.write_layers(net.layout, :full, round.contents.outline, edit values)
  leb128.put(edit first, round.number)
  first.extend(layers[0])
  layers[0] = first
  framing.wrap(net.fingerprint, layers, :message)
}

pub fn receive(net: Network, bytes: [u8]) -> Round fails BadMessage {
  var layers = unwrap(net, bytes)
  if layers.size < net.layer_count() { fail :incomplete }

  var input = cursor.new(layers[0])
  number = input.varint() catch _ { fail BadMessage.damaged }
  layers[0] = input.rest
  contents = snapshot.read_layers(net.layout, :full, layers) catch _ { fail BadMessage.damaged }
  Round.of(net, number, contents)
}

fn unwrap(net: Network, bytes: [u8]) -> List<[u8]> fails BadMessage {
  framing.unwrap(bytes, net.fingerprint, net.layer_count(), :message) catch error {
    fail match error {
      :unknown_format => BadMessage.unknown_format
      :wrong_network => BadMessage.wrong_network
      :damaged => BadMessage.damaged
      :incomplete => BadMessage.incomplete
    }
  }
}
