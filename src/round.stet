// A numbered round, which the sender and every phone hold exactly alike.
//
// A snapshot rounds each reading around its prediction. That won't do here, since the prediction
// depends on which earlier round a phone has. So a round's values are fixed before it's sent, each
// in a bin around a multiple of the step, and a message loses nothing more.

import xxh
import ./message { BadRound }
import ./network { Network, WrongCount }
import ./snapshot { Contents, Settings }

pub type Round {
  pub readonly number: u64,

  // In the order of the network's positions, with none for a monitor that's offline.
  pub readonly values: List<i32?>,
  internal readonly fingerprint: u32,
  internal readonly contents: Contents,
}
  claim @contents.is_sound(@values.size) and @contents.outline.can_be_written()

Round is Equal

pub type BadSavedRound = unknown_format | wrong_network | damaged

BadSavedRound is Shown {
  fn text(self) -> Text {
    match self {
      :unknown_format => "these bytes aren't a round in a format that this version knows"
      :wrong_network => "the round was saved with another network"
      :damaged => "the saved round is damaged or cut short"
    }
  }
}

// Takes the readings in the order of the network's positions. Give each round a higher number than
// the last, since a phone refuses any that isn't above the one it holds.
pub fn Round.new(net: Network, readings: [i32?], settings: Settings, number: u64) -> Round
    fails WrongCount {
  Contents { outline, values } = snapshot.sort_out(net, net.by_slot(readings), settings)
  rounded = values.map(value => outline.header.grid.round_trip(try value, 0))
  Round.of(net, number, Contents { outline, values: rounded })
}

// What the sender or a phone saves, to go on after a restart. It's the round's full message.
pub fn Round.to_bytes(self, net: Network) -> List<u8> fails BadRound {
  message.encode_full(net, self).bytes
}

// Reads what `to_bytes` wrote.
pub fn Round.from_bytes(net: Network, bytes: [u8]) -> Round fails BadSavedRound {
  message.receive(net, none, bytes) catch error {
    match error {
      // Only an update needs a base, and an update isn't a saved round.
      :unknown_format | :wrong_base => fail BadSavedRound.unknown_format
      :wrong_network => fail BadSavedRound.wrong_network
      :damaged | :incomplete | :stale => fail BadSavedRound.damaged
    }
  }
}

// The counts are compared too, since two networks' fingerprints could happen to match.
internal fn Round.is_of(self, net: Network) -> Bool {
  @fingerprint == net.fingerprint and @values.size == net.monitor_count()
}

// Tells a round from another that has its number.
internal fn Round.digest(self) -> u64 {
  var bytes = @contents.outline.header.bytes()
  bytes.put_le32(@fingerprint)
  for value in @contents.values {
    bytes.push(u8(value is none))
    bytes.put_le32(u32.wrap(value else 0))
  }

  for spike in @contents.outline.corrections {
    bytes.put_le64(u64(spike.slot))
    bytes.put_le32(u32.wrap(spike.reading))
  }

  xxh.xxh64(bytes)
}

internal fn Round.of(net: Network, number: u64, take contents: Contents) -> Round {
  proved require contents.is_sound(net.monitor_count()), contents.outline.can_be_written()

  values = snapshot.readings_of(net, contents)
  Round { number, values, fingerprint: net.fingerprint, contents }
}
