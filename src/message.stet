// Sends a round to a phone.
//
// A message is the round's layers (see layers.stet), framed in a format of its own (see
// framing.stet). Its first layer begins with the round's number and, in an update, which round is
// its base (see preamble.stet).

part proofs/message

import cursor
import ./contents { Contents }
import ./details { Base, Scheme, is_sent }
import ./estimates { Preview, preview_of }
import ./framing { BadBytes, Framed }
import ./layers { read_layers, write_layers }
import ./left_out { are_slots }
import ./network { Network }
import ./preamble { Preamble, Update }
import ./promises {
  changes_only_guesses, has_whole_layers, is_meant_for, is_stale, is_true_within, may_be,
}
import ./proofs/trip {
  Trip, previews_add_up, reads_in_part, reads_whole, shows, shows_truly, unwraps,
}
import ./round as rounds { Round, own_round }
import ./rounding { max_thresholds }

pub type Message = Framed

// A message's number, and the city as it looks after the layers that have arrived.
pub data MessagePreview { number: u64, shown: Preview }

// Why a message can't be made.
pub type BadRound = wrong_network | base_not_earlier

BadRound is Shown {
  fn text(self) -> Text {
    match self {
      :wrong_network => "the round was made for another network"
      :base_not_earlier => "an update's base must have a lower number than its round"
    }
  }
}

pub type BadMessage = unknown_format | wrong_network | damaged | incomplete | stale | wrong_base

BadMessage is Shown {
  fn text(self) -> Text {
    match self {
      :unknown_format => "these bytes aren't a message in a format that this version knows"
      :wrong_network => "the message was made for another network"
      :damaged => "the message is damaged"
      :incomplete => "the message's final layer hasn't arrived"
      :stale => "the message is no newer than the round that's held"
      :wrong_base => "the update isn't from the round that's held"
    }
  }
}

pub fn encode_full(net: Network, round: Round) -> Message fails BadRound {
  claim never panics
  claim terminates
  claim fails == not round.is_of(net)
  claim if succeeds and round.contents.is_fixed() { carries(result, net, none, round) }

  if not round.is_of(net) { fail :wrong_network }

  write(net, Preamble { number: round.number, update: none }, :full, round.contents)
}

pub fn encode_update(net: Network, base: Round, round: Round) -> Message fails BadRound {
  claim never panics
  claim terminates
  claim succeeds == (base.is_of(net) and round.is_of(net) and base.number < round.number)
  claim if succeeds and round.contents.is_fixed() { carries(result, net, base, round) }

  if not (base.is_of(net) and round.is_of(net)) { fail :wrong_network }
  if base.number >= round.number { fail :base_not_earlier }

  // With no values, nothing is guessed and the floor is never used.
  floor = round.contents.values.filter_map(value => value).min() else 0

  // If few of the same monitors are offline in both rounds, the plain list is the shorter.
  offline = round.contents.outline.offline
  changed = left_out.toggled(offline, base.contents.outline.offline, net.monitor_count())
  toggles_offline = changed.size < offline.size
  update = Update { base_number: base.number, base_digest: base.digest, floor, toggles_offline }
  write(net, Preamble { number: round.number, update }, scheme_from(base, update), round.contents)
}

fn scheme_from(base: Round, update: Update) -> Scheme {
  offline = if update.toggles_offline { base.contents.outline.offline[..] } else { [] }
  :update(Base { values: base.contents.values, offline, floor: update.floor })
}

simd fn write(net: Network, preamble: Preamble, scheme: Scheme, contents: Contents) -> Message {
  proved require contents.is_sound(net.monitor_count()), contents.outline.can_be_written()
  proved require scheme is not :snapshot, are_slots(scheme.offline(), net.monitor_count())
  claim never panics
  claim terminates
  claim if contents.is_fixed() {
    any delivery: Delivery { delivery.is_of(net, preamble, scheme, contents, result) }
  }

  var values = copy contents.values
  layers = write_layers(net.layout, scheme, preamble.bytes(), contents.outline, edit values)

  // Writing rounds each value, but a round's are rounded already.
  prove if contents.is_fixed() { values == contents.values } by {
    stays_fixed(contents, scheme, values)
  }

  written = framing.wrap(net.fingerprint, layers, :message)
  spec preamble_size = preamble.encoding().size
  spec trip = Trip { net, format: :message, preamble_size, scheme, contents, layers, written }
  prove if contents.is_fixed() {
    Delivery { preamble, trip }.is_of(net, preamble, scheme, contents, written)
  }

  written
}

pub fn receive(net: Network, held: Round?, bytes: [u8]) -> Round fails BadMessage {
  claim never panics
  claim terminates
  claim if succeeds { not is_stale(net, held, result.number) }
  claim if succeeds {
    result.is_of(net) and result == Round.of(net, result.number, result.contents)
  }

  arrival = open(net, held, bytes) else fail :incomplete
  if arrival.layers.size < net.layer_count() { fail :incomplete }
  contents = arrival.contents(net)

  // A forged header can repeat a threshold without end. Saving such a round or sending it on could
  // then panic, on a count of thresholds that's too large to write.
  if contents.outline.header.grid.thresholds.size > max_thresholds { fail :damaged }
  Round.of(net, arrival.number, contents)
}

pub fn preview(net: Network, held: Round?, bytes: [u8]) -> MessagePreview? fails BadMessage {
  claim never panics
  claim terminates
  claim if succeeds and result is some(found) { not is_stale(net, held, found.number) }

  arrival = try open(net, held, bytes)
  shown = preview_of(net, arrival.contents(net), arrival.layers.size)
  MessagePreview { number: arrival.number, shown }
}

// The whole layers of a message that the phone can use.
type Arrival { number: u64, preamble_size: Size, scheme: Scheme, layers: List<[u8]> }

// Returns none until the first layer is whole. That layer alone decides whether the message is of
// any use, so it's judged before the others are looked at.
fn open(net: Network, held: Round?, bytes: [u8]) -> Arrival? fails BadMessage {
  claim never panics
  claim terminates
  claim if succeeds and result is some(arrival) { arrival.suits(net) }
  claim if succeeds and result is some(arrival) { not is_stale(net, held, arrival.number) }

  first = try (framing.first_layer(bytes, net.fingerprint, :message) catch e { fail refusal(e) })
  var input = cursor.new(first)
  preamble = Preamble.parse(edit input) catch _ { fail BadMessage.damaged }
  scheme = admit(net, held, preamble)

  layers = framing.unwrap(bytes, net.fingerprint, net.layer_count(), :message) catch e {
    fail refusal(e)
  }

  Arrival { number: preamble.number, preamble_size: first.size - input.rest.size, scheme, layers }
}

// Decides whether a phone that holds this round can use a message, and how to read it.
fn admit(net: Network, held: Round?, preamble: Preamble) -> Scheme fails BadMessage {
  claim never panics
  claim terminates
  claim if is_stale(net, held, preamble.number) {
    fails :stale
  } else if lacks_base(net, held, preamble) {
    fails :wrong_base
  } else {
    succeeds and is_admitted(net, held, preamble, result)
  }

  own = own_round(net, held)
  if own is some(round) and preamble.number <= round.number { fail :stale }
  update = preamble.update else return :full
  base = own else fail :wrong_base
  if base.number != update.base_number or base.digest != update.base_digest { fail :wrong_base }
  scheme_from(base, update)
}

fn Arrival.contents(self, net: Network) -> Contents fails BadMessage {
  proved require @suits(net)

  read_layers(net.layout, @scheme, @layers, @preamble_size) catch _ { fail BadMessage.damaged }
}

table refusal(error: BadBytes) -> BadMessage {
  :unknown_format => :unknown_format
  :wrong_network  => :wrong_network
  :damaged        => :damaged
}
