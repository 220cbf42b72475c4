// What a message's bytes mean, and the lemmas that carry that up to the laws in proved.stet.

part of message

// ## Which phones can use it

spec fn lacks_base(net: Network, held: Round?, preamble: Preamble) -> Bool {
  update = preamble.update else return false
  base = held else return true
  not (base.is_of(net) and base.number == update.base_number and base.digest == update.base_digest)
}

// Whether a phone accepts the preamble, and goes on to read the layers with this scheme.
spec fn is_admitted(net: Network, held: Round?, preamble: Preamble, scheme: Scheme) -> Bool {
  if is_stale(net, held, preamble.number) or lacks_base(net, held, preamble) { return false }
  update = preamble.update else return scheme is :full
  round = held else return false
  :update(base) = scheme else return false
  base.values == round.contents.values
    and base.floor == update.floor
    and if update.toggles_offline {
      base.offline == round.contents.outline.offline
    } else {
      base.offline.size == 0
    }
}

spec fn Arrival.suits(self, net: Network) -> Bool {
  0 < @layers.size <= net.layer_count()
    and @preamble_size <= @layers[0].size
    and are_slots(@scheme.offline(), net.monitor_count())
}

// ## From the sender to the phone

// A message's trip (see trip.stet), and the preamble that it began with.
spec data Delivery { preamble: Preamble, trip: Trip }

spec fn Delivery.is_sound(self) -> Bool {
  @trip.is_sound()
    and @trip.format is :message
    and @trip.contents.outline.can_be_written()
    and @trip.preamble_size == @preamble.encoding().size
    and @trip.layers[0].starts_with(@preamble.encoding())
}

spec fn Delivery.is_of(
  self,
  net: Network,
  preamble: Preamble,
  scheme: Scheme,
  contents: Contents,
  written: Message,
) -> Bool {
  @is_sound()
    and identical(@trip.net, net)
    and @preamble == preamble
    and @trip.scheme == scheme
    and @trip.contents == contents
    and @trip.written == written
}

spec fn Delivery.is_for(self, held: Round?) -> Bool {
  @is_sound() and is_admitted(@trip.net, held, @preamble, @trip.scheme)
}

proof fn stays_fixed(contents: Contents, scheme: Scheme, values: [i32?]) {
  require contents.is_fixed(), scheme is not :snapshot, values.size == contents.values.size
  require every slot, value in values {
    is_sent(contents.outline.header.grid, scheme, contents.values[slot], value)
  }

  claim values == contents.values
}

proof fn opens(delivery: Delivery, held: Round?, size: Size) {
  spec trip = delivery.trip

  require delivery.is_for(held), size <= trip.written.bytes.size

  spec (net, bytes) = (trip.net, trip.written.bytes[..size])
  spec arrived = framing.unwrap(bytes, net.fingerprint, net.layer_count(), :message)
  claim if open(net, held, bytes) is some(arrival) {
    arrival.number == delivery.preamble.number
      and arrival.preamble_size == trip.preamble_size
      and arrival.scheme == trip.scheme
      and arrival.layers == arrived
  } else {
    arrived.is_empty()
  }
}

proof fn notices_cut(delivery: Delivery, held: Round?, size: Size) {
  spec trip = delivery.trip

  require delivery.is_for(held), size < trip.written.bytes.size

  claim receive(trip.net, held, trip.written.bytes[..size]) fails :incomplete

  // The phone gets the layers that are whole, and the last one isn't.
  opens(delivery, held, size)
  unwraps(trip, size)
}

proof fn receives_whole(delivery: Delivery, held: Round?) {
  require delivery.is_for(held)

  spec trip = delivery.trip
  spec received = receive(trip.net, held, trip.written.bytes)
  claim received.number == delivery.preamble.number and received.contents == trip.contents

  opens(delivery, held, trip.written.bytes.size)
  reads_whole(trip)
}

proof fn previews_message(delivery: Delivery, held: Round?, size: Size) {
  spec trip = delivery.trip

  require delivery.is_for(held), size <= trip.written.bytes.size

  spec found = preview(trip.net, held, trip.written.bytes[..size])
  claim if found is some(early) { early.number == delivery.preamble.number }
  claim has_whole_layers(found?.shown, trip.written, size)
  claim shows(found?.shown, trip.net, trip.contents)

  opens(delivery, held, size)
  reads_in_part(trip, size)
}

// ## What the laws in proved.stet rest on

// With no base, it's a full message.
spec fn Delivery.carries(self, sent: Message, net: Network, base: Round?, round: Round) -> Bool {
  @is_of(net, @preamble, @trip.scheme, round.contents, sent)
    and @preamble.number == round.number
    and (@preamble.update is none) == (base is none)
    and is_admitted(net, base, @preamble, @trip.scheme)
}

// Whether a message is one that's written for this round, from this base or else in full.
pub spec fn carries(sent: Message, net: Network, base: Round?, round: Round) -> Bool {
  any delivery: Delivery { delivery.carries(sent, net, base, round) }
}

pub proof fn has_layer_ends(sent: Message, net: Network, base: Round?, round: Round) {
  require carries(sent, net, base, round)

  claim sent.layer_ends.is_sorted() and sent.layer_ends.last() == sent.bytes.size
}

pub proof fn arrives_whole(sent: Message, net: Network, base: Round?, round: Round, held: Round?) {
  require carries(sent, net, base, round), is_meant_for(net, held, base, round.number)

  spec received = receive(net, held, sent.bytes)
  claim received.number == round.number and received.contents == round.contents

  prove every delivery: Delivery {
    if delivery.carries(sent, net, base, round) {
      receive(net, held, sent.bytes) succeeds
        and received.number == round.number
        and received.contents == round.contents
    }
  } by {
    receives_whole(delivery, held)
  }
}

pub proof fn arrives_cut(
  sent: Message,
  net: Network,
  base: Round?,
  round: Round,
  held: Round?,
  size: Size,
) {
  require carries(sent, net, base, round),
    is_meant_for(net, held, base, round.number),
    size < sent.bytes.size

  claim receive(net, held, sent.bytes[..size]) fails :incomplete

  prove every delivery: Delivery {
    if delivery.carries(sent, net, base, round) {
      receive(net, held, sent.bytes[..size]) fails :incomplete
    }
  } by {
    notices_cut(delivery, held, size)
  }
}

pub proof fn arrives_in_part(
  sent: Message,
  net: Network,
  base: Round?,
  round: Round,
  held: Round?,
  size: Size,
) {
  require carries(sent, net, base, round),
    is_meant_for(net, held, base, round.number),
    size <= sent.bytes.size

  spec found = preview(net, held, sent.bytes[..size])
  claim if found is some(early) { early.number == round.number }
  claim has_whole_layers(found?.shown, sent, size) and shows(found?.shown, net, round.contents)

  prove every delivery: Delivery {
    if delivery.carries(sent, net, base, round) {
      preview(net, held, sent.bytes[..size]) succeeds
        and (if found is some(early) { early.number == round.number })
        and has_whole_layers(found?.shown, sent, size)
        and shows(found?.shown, net, round.contents)
    }
  } by {
    previews_message(delivery, held, size)
  }
}

pub proof fn arrives_for_good(
  sent: Message,
  net: Network,
  base: Round?,
  round: Round,
  held: Round?,
  fewer: Size,
  more: Size,
) {
  require carries(sent, net, base, round),
    is_meant_for(net, held, base, round.number),
    fewer <= more <= sent.bytes.size

  spec earlier = preview(net, held, sent.bytes[..fewer])?.shown
  spec later = preview(net, held, sent.bytes[..more])?.shown
  claim changes_only_guesses(earlier, later)

  arrives_in_part(sent, net, base, round, held, fewer)
  arrives_in_part(sent, net, base, round, held, more)
  previews_add_up(earlier, later, net, round.contents, sent, fewer, more)
}

pub proof fn is_turned_away(
  sent: Message,
  net: Network,
  base: Round?,
  round: Round,
  held: Round?,
  size: Size,
) {
  require carries(sent, net, base, round),
    sent.layer_ends.size > 0,
    sent.layer_ends[0] <= size <= sent.bytes.size

  spec bytes = sent.bytes[..size]
  spec is_late = is_stale(net, held, round.number)
  spec is_astray = base is some(needed) and not may_be(held, needed)
  claim if is_late {
    receive(net, held, bytes) fails :stale and preview(net, held, bytes) fails :stale
  } else if is_astray {
    receive(net, held, bytes) fails :wrong_base and preview(net, held, bytes) fails :wrong_base
  }

  prove every delivery: Delivery {
    if delivery.carries(sent, net, base, round) {
      if is_late {
        open(net, held, bytes) fails :stale
      } else if is_astray {
        open(net, held, bytes) fails :wrong_base
      }
    }
  }
}

pub proof fn arrives_truly(
  shown: Preview?,
  net: Network,
  round: Round,
  readings: [i32?],
  reach: [i32?],
) {
  require round.can_show(net, readings, reach), shows(shown, net, round.contents)

  claim is_true_within(shown, round.values, readings, reach)

  // It's true of any contents, and so of a round's.
  shows_truly(shown, net, round.contents, round.values, readings, reach)
}
