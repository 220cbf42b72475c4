// What a message's bytes mean, and the lemmas that carry that up to the laws in proved.stet.

part of message

// ## Which phones can use it

spec fn lacks_base(net: Network, held: Round?, preamble: Preamble) -> Bool {
  update = preamble.update else return false
  base = held else return true
  not (base.is_of(net) and base.number == update.base_number and base.digest == update.base_digest)
}

// Whether a phone accepts the preamble, and goes on to read the layers with this scheme.
spec fn is_admitted(net: Network, held: Round?, preamble: Preamble, scheme: Scheme) -> Bool {
  if is_stale(net, held, preamble.number) or lacks_base(net, held, preamble) { return false }
  update = preamble.update else return scheme is :full
  round = held else return false
  :update(base) = scheme else return false
  base.values == round.contents.values
    and base.floor == update.floor
    and if update.toggles_offline {
      base.offline == round.contents.outline.offline
    } else {
      base.offline.size == 0
    }
}

spec fn Arrival.suits(self, net: Network) -> Bool {
  0 < @layers.size <= net.layer_count()
    and @preamble_size <= @layers[0].size
    and are_slots(@scheme.offline(), net.monitor_count())
}

// ## From the sender to the phone

// All that `write` had in hand for one message.
spec data Trip {
  net: Network,
  preamble: Preamble,
  scheme: Scheme,
  contents: Contents,
  layers: List<List<u8>>,
  written: Message,
}

spec fn Trip.is_sound(self) -> Bool {
  @contents.is_sound(@net.monitor_count())
    and @contents.outline.can_be_written()
    and @layers.size == @net.layer_count()
    and (every layer in @layers { 0 < layer.size <= 1 << 48 })
    and @layers[0].starts_with(@preamble.encoding())
    and are_layers(
      @layers,
      @preamble.encoding().size,
      @net.layout,
      @scheme,
      @contents.outline,
      @contents.values,
    )
    and @written.bytes == framing.framed(:message, @net.fingerprint, @layers, @layers.size)
    and @written.layer_ends.size == @layers.size
    and every k, end in @written.layer_ends {
      end == framing.framed(:message, @net.fingerprint, @layers, k + 1).size
    }
}

// Whether a preview has the contents, but for a guess within their range in place of each value
// whose layer is missing.
pub spec fn shows(preview: Preview?, net: Network, contents: Contents) -> Bool {
  opaque
  shown = preview else return true
  0 < shown.layers <= net.layer_count()
    and shown.is_final == (shown.layers == net.layer_count())
    and shown.estimates.size == net.monitor_count()
    and contents.values.size == net.monitor_count()
    and every monitor, estimate in shown.estimates {
      sent = estimate_at(contents, net.slots[monitor], net.layout.layer_ends[shown.layers - 1])
      if sent is :guess(_) {
        estimate is :guess(guess)
          and contents.outline.header.grid.lowest <= guess <= contents.outline.header.grid.highest
      } else {
        estimate == sent
      }
    }
}

proof fn stays_fixed(contents: Contents, scheme: Scheme, values: [i32?]) {
  require contents.is_fixed(), scheme is not :snapshot, values.size == contents.values.size
  require every slot, value in values {
    is_sent(contents.outline.header.grid, scheme, contents.values[slot], value)
  }

  claim values == contents.values
}

proof fn opens(trip: Trip, held: Round?, size: Size) {
  require trip.is_sound(), size <= trip.written.bytes.size
  require is_admitted(trip.net, held, trip.preamble, trip.scheme)

  spec (net, contents) = (trip.net, trip.contents)
  spec opened = open(net, held, trip.written.bytes[..size])
  claim if opened is some(arrival) {
    arrival.number == trip.preamble.number
      and arrival.scheme == trip.scheme
      and are_layers(
        arrival.layers, arrival.preamble_size, net.layout, trip.scheme, contents.outline,
        contents.values,
      )
      and framing.are_all_that_fit(
        :message, net.fingerprint, trip.layers, arrival.layers.size, size,
      )
      and (arrival.layers.size == trip.layers.size) == (size == trip.written.bytes.size)
  } else {
    size < trip.written.layer_ends[0] <= trip.written.bytes.size
  }

  framing.frames_grow(:message, net.fingerprint, trip.layers, 1, trip.layers.size)
  if opened is some(arrival) and arrival.layers.size < trip.layers.size {
    framing.frames_grow(
      :message,
      net.fingerprint,
      trip.layers,
      arrival.layers.size + 1,
      trip.layers.size,
    )
  }
}

proof fn notices_cut(trip: Trip, held: Round?, size: Size) {
  require trip.is_sound(), size < trip.written.bytes.size
  require is_admitted(trip.net, held, trip.preamble, trip.scheme)

  spec bytes = trip.written.bytes[..size]
  claim receive(trip.net, held, bytes) fails :incomplete

  opens(trip, held, size)
}

proof fn receives_whole(trip: Trip, held: Round?) {
  require trip.is_sound(), is_admitted(trip.net, held, trip.preamble, trip.scheme)

  spec bytes = trip.written.bytes
  spec received = receive(trip.net, held, bytes)
  claim received.number == trip.preamble.number and received.contents == trip.contents

  opens(trip, held, bytes.size)
  if open(trip.net, held, bytes) is some(arrival) {
    prove arrival.contents(trip.net) == trip.contents
  }
}

proof fn previews(trip: Trip, held: Round?, size: Size) {
  require trip.is_sound(), size <= trip.written.bytes.size
  require is_admitted(trip.net, held, trip.preamble, trip.scheme)

  spec found = preview(trip.net, held, trip.written.bytes[..size])
  claim if found is some(early) { early.number == trip.preamble.number }
  claim has_whole_layers(found?.shown, trip.written, size)
  claim shows(found?.shown, trip.net, trip.contents)

  opens(trip, held, size)
  if open(trip.net, held, trip.written.bytes[..size]) is some(arrival) {
    spec received = arrival.contents(trip.net)
    prove received.outline == trip.contents.outline
    prove every slot, value in received.values {
      (value is none) == (trip.contents.values[slot] is none)
    }
  }
}

proof fn previews_add_up(trip: Trip, held: Round?, fewer: Size, more: Size) {
  require trip.is_sound(), fewer <= more <= trip.written.bytes.size
  require is_admitted(trip.net, held, trip.preamble, trip.scheme)

  spec earlier = preview(trip.net, held, trip.written.bytes[..fewer])?.shown
  spec later = preview(trip.net, held, trip.written.bytes[..more])?.shown
  claim changes_only_guesses(earlier, later)

  previews(trip, held, fewer)
  previews(trip, held, more)
  if earlier is some(early) {
    spec arrived = if later is some(late) { late.layers } else { 0 }
    if arrived < early.layers {
      framing.frames_grow(:message, trip.net.fingerprint, trip.layers, arrived + 1, early.layers)
    }
  }
}

// ## What the laws in proved.stet rest on

spec fn Trip.is_of(
  self,
  net: Network,
  preamble: Preamble,
  scheme: Scheme,
  contents: Contents,
  written: Message,
) -> Bool {
  @is_sound()
    and identical(@net, net)
    and @preamble == preamble
    and @scheme == scheme
    and @contents == contents
    and @written == written
}

// With no base, it's a full message.
spec fn Trip.carries(self, sent: Message, net: Network, base: Round?, round: Round) -> Bool {
  @is_of(net, @preamble, @scheme, round.contents, sent)
    and @preamble.number == round.number
    and (@preamble.update is none) == (base is none)
    and is_admitted(net, base, @preamble, @scheme)
}

// Whether a message is one that's written for this round, from this base or else in full.
pub spec fn carries(sent: Message, net: Network, base: Round?, round: Round) -> Bool {
  any trip: Trip { trip.carries(sent, net, base, round) }
}

pub proof fn has_first_layer(sent: Message, net: Network, base: Round?, round: Round) {
  require carries(sent, net, base, round)

  claim sent.layer_ends.size > 0 and sent.layer_ends[0] <= sent.bytes.size

  prove every trip: Trip {
    if trip.carries(sent, net, base, round) { sent.layer_ends[0] <= sent.bytes.size }
  } by {
    framing.frames_grow(:message, net.fingerprint, trip.layers, 1, trip.layers.size)
  }
}

pub proof fn arrives_whole(sent: Message, net: Network, base: Round?, round: Round, held: Round?) {
  require carries(sent, net, base, round), is_meant_for(net, held, base, round.number)

  spec received = receive(net, held, sent.bytes)
  claim received.number == round.number and received.contents == round.contents

  prove every trip: Trip {
    if trip.carries(sent, net, base, round) {
      receive(net, held, sent.bytes) succeeds
        and received.number == round.number
        and received.contents == round.contents
    }
  } by {
    receives_whole(trip, held)
  }
}

pub proof fn arrives_cut(
  sent: Message,
  net: Network,
  base: Round?,
  round: Round,
  held: Round?,
  size: Size,
) {
  require carries(sent, net, base, round),
    is_meant_for(net, held, base, round.number),
    size < sent.bytes.size

  claim receive(net, held, sent.bytes[..size]) fails :incomplete

  prove every trip: Trip {
    if trip.carries(sent, net, base, round) {
      receive(net, held, sent.bytes[..size]) fails :incomplete
    }
  } by {
    notices_cut(trip, held, size)
  }
}

pub proof fn arrives_in_part(
  sent: Message,
  net: Network,
  base: Round?,
  round: Round,
  held: Round?,
  size: Size,
) {
  require carries(sent, net, base, round),
    is_meant_for(net, held, base, round.number),
    size <= sent.bytes.size

  spec found = preview(net, held, sent.bytes[..size])
  claim if found is some(early) { early.number == round.number }
  claim has_whole_layers(found?.shown, sent, size) and shows(found?.shown, net, round.contents)

  prove every trip: Trip {
    if trip.carries(sent, net, base, round) {
      preview(net, held, sent.bytes[..size]) succeeds
        and (if found is some(early) { early.number == round.number })
        and has_whole_layers(found?.shown, sent, size)
        and shows(found?.shown, net, round.contents)
    }
  } by {
    previews(trip, held, size)
  }
}

pub proof fn arrives_for_good(
  sent: Message,
  net: Network,
  base: Round?,
  round: Round,
  held: Round?,
  fewer: Size,
  more: Size,
) {
  require carries(sent, net, base, round),
    is_meant_for(net, held, base, round.number),
    fewer <= more <= sent.bytes.size

  spec earlier = preview(net, held, sent.bytes[..fewer])?.shown
  spec later = preview(net, held, sent.bytes[..more])?.shown
  claim changes_only_guesses(earlier, later)

  arrives_in_part(sent, net, base, round, held, fewer)
  arrives_in_part(sent, net, base, round, held, more)
  prove every trip: Trip {
    if trip.carries(sent, net, base, round) { changes_only_guesses(earlier, later) }
  } by {
    previews_add_up(trip, held, fewer, more)
  }
}

pub proof fn is_turned_away(
  sent: Message,
  net: Network,
  base: Round?,
  round: Round,
  held: Round?,
  size: Size,
) {
  require carries(sent, net, base, round),
    sent.layer_ends.size > 0,
    sent.layer_ends[0] <= size <= sent.bytes.size

  spec bytes = sent.bytes[..size]
  spec is_late = is_stale(net, held, round.number)
  spec is_astray = base is some(needed) and not may_be(held, needed)
  claim if is_late {
    receive(net, held, bytes) fails :stale and preview(net, held, bytes) fails :stale
  } else if is_astray {
    receive(net, held, bytes) fails :wrong_base and preview(net, held, bytes) fails :wrong_base
  }

  prove every trip: Trip {
    if trip.carries(sent, net, base, round) {
      if is_late {
        open(net, held, bytes) fails :stale
      } else if is_astray {
        open(net, held, bytes) fails :wrong_base
      }
    }
  }
}

// A preview that shows a round's contents is true to the readings that it was made of.
pub proof fn shows_truly(
  shown: Preview?,
  net: Network,
  round: Round,
  readings: [i32?],
  reach: [i32?],
) {
  require round.can_show(net, readings, reach), shows(shown, net, round.contents)

  claim is_true_within(shown, round.values, readings, reach)
}
