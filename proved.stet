// What's proved of the whole trip of a snapshot or a round, through the very calls that a user
// makes. Each law holds for any network, readings and settings.

import ./airwave { Message, Network, Round, Settings }
import ./src/message
import ./src/network as networks
import ./src/promises {
  changes_only_guesses, has_whole_layers, held_value, is_among, is_faithful, is_meant_for,
  is_round_of, is_spike_or_dip, is_stale, is_true, is_true_within, may_be,
}
import ./src/snapshot as inner
import ./src/wavelet

// After the final layer, every reading is within tolerance and in its original warning category,
// and just the offline monitors have no value.
pub proof fn readings_survive(network: Network, readings: [i32?], settings: Settings) {
  require readings.size == network.monitor_count()

  spec received = airwave.decode(network, airwave.encode(network, readings, settings).bytes)
  claim received.size == readings.size
  claim every monitor, reading in readings { (received[monitor] is none) == (reading is none) }
  claim every monitor in 0..readings.size {
    if received[monitor] is some(value) and readings[monitor] is some(reading) {
      -Int(settings.tolerance) <= value - reading <= settings.tolerance
        and airwave.category(settings.thresholds, value)
          == airwave.category(settings.thresholds, reading)
    }
  }

  // No warning is lost, and no false one is raised.
  claim every monitor in 0..readings.size {
    if received[monitor] is some(value) and readings[monitor] is some(reading) {
      every threshold in settings.thresholds { (value >= threshold) == (reading >= threshold) }
    }
  }
}

// Adding the same amount to every online reading changes no monitor's unrounded detail.
pub proof fn transform_ignores_shift(
  network: Network,
  before: [i32?],
  after: [i32?],
  amount: Int,
  monitor: Size,
) {
  require before.size == network.monitor_count(), wavelet.is_shifted(before, after, amount)
  require monitor < before.size

  claim if network.transform(before)[monitor] is :detail(detail) {
    network.transform(after)[monitor] is :detail(same) and same == detail
  }

  networks.only_base_shifts(network, before, after, amount, monitor)
}

// A snapshot that's cut short is never taken for a whole one.
pub proof fn a_cut_is_noticed(network: Network, readings: [i32?], settings: Settings, size: Size) {
  require readings.size == network.monitor_count()

  spec bytes = airwave.encode(network, readings, settings).bytes
  claim if size < bytes.size { airwave.decode(network, bytes[..size]) fails :incomplete }
}

// Wherever a snapshot is cut, its preview has the layers that are whole. Just the offline monitors
// have no value, and whatever isn't called a guess is the value that the phone will end up with.
pub proof fn previews_are_true(network: Network, readings: [i32?], settings: Settings, size: Size) {
  spec snapshot = airwave.encode(network, readings, settings)

  require readings.size == network.monitor_count(), size <= snapshot.bytes.size

  spec received = airwave.decode(network, snapshot.bytes)
  spec preview = airwave.preview(network, snapshot.bytes[..size])
  claim has_whole_layers(preview, snapshot, size)
  claim is_true(preview, received, readings)
}

// More bytes change nothing but guesses.
pub proof fn nothing_is_taken_back(
  network: Network,
  readings: [i32?],
  settings: Settings,
  fewer: Size,
  more: Size,
) {
  spec bytes = airwave.encode(network, readings, settings).bytes

  require readings.size == network.monitor_count(), fewer <= more <= bytes.size

  claim changes_only_guesses(
    airwave.preview(network, bytes[..fewer]),
    airwave.preview(network, bytes[..more]),
  )

  // The law is the inner `encode`'s claim, and the search is slow unless it's pointed there.
  spec written = inner.encode(network, readings, settings).bytes
  prove written == bytes
  prove changes_only_guesses(
    inner.preview(network, written[..fewer]),
    inner.preview(network, written[..more]),
  )
}

// ## Rounds

// A round's values are within tolerance, in their categories and within the readings' range, and
// just the offline monitors have none.
pub proof fn rounds_are_faithful(
  network: Network,
  readings: [i32?],
  settings: Settings,
  number: u64,
) {
  require readings.size == network.monitor_count()

  spec round = Round.new(network, readings, settings, number)
  claim is_round_of(round, network)
    and round.number == number
    and round.values.size == readings.size
  claim every monitor, value in round.values {
    is_faithful(value, readings[monitor], settings) and is_among(value, readings)
  }
}

// Whatever the previous round, and so however long a value has been kept, a steady round's values
// are within tolerance and in their categories, and just the offline monitors have none.
pub proof fn steady_rounds_are_faithful(
  network: Network,
  readings: [i32?],
  settings: Settings,
  number: u64,
  previous: Round,
) {
  require readings.size == network.monitor_count(),
    is_round_of(previous, network),
    previous.number < number

  spec round = Round.steady(network, readings, settings, number, previous)
  claim is_round_of(round, network)
    and round.number == number
    and round.values.size == readings.size
  claim every monitor, value in round.values { is_faithful(value, readings[monitor], settings) }
}

// A monitor keeps its value just if that's still true to its reading, and it's no spike or dip. Any
// other gets what an ordinary round gives it at half the tolerance.
pub proof fn steady_rounds_keep_values(
  network: Network,
  readings: [i32?],
  settings: Settings,
  number: u64,
  previous: Round,
  monitor: Size,
) {
  require readings.size == network.monitor_count(),
    is_round_of(previous, network),
    previous.number < number
  require monitor < readings.size

  spec round = Round.steady(network, readings, settings, number, previous)
  spec halved =
    Round.new(network, readings, Settings { ..settings, tolerance: settings.tolerance / 2 }, number)
  spec (value, former) = (round.values[monitor], previous.values[monitor])
  claim is_spike_or_dip(round, network, monitor) == is_spike_or_dip(halved, network, monitor)
  claim if is_spike_or_dip(round, network, monitor) {
    value == readings[monitor]
  } else if is_faithful(former, readings[monitor], settings) {
    value == former
  } else {
    value == halved.values[monitor]
  }
}

// A round that the sender makes, which is steady if it has a previous one, and how it's sent: as an
// update from a base, or else in full.
pub data Sending {
  network: Network,
  readings: List<i32?>,
  settings: Settings,
  number: u64,
  previous: Round?,
  base: Round?,
}

fn Sending.round(self) -> Round {
  if @previous is some(previous) {
    Round.steady(@network, @readings, @settings, @number, previous)
  } else {
    Round.new(@network, @readings, @settings, @number)
  }
}

fn Sending.message(self) -> Message {
  if @base is some(base) {
    airwave.encode_update(@network, base, @round())
  } else {
    airwave.encode_full(@network, @round())
  }
}

// The base and the previous round may be any earlier rounds of the network, however they were come
// by, and needn't be the same.
spec fn Sending.is_allowed(self) -> Bool {
  @readings.size == @network.monitor_count() and @follows(@base) and @follows(@previous)
}

spec fn Sending.follows(self, earlier: Round?) -> Bool {
  if earlier is some(round) { round.number < @number and is_round_of(round, @network) }
}

spec fn Sending.is_for(self, held: Round?) -> Bool { is_meant_for(@network, held, @base, @number) }

// A phone ends up with the sender's very round. So it does after any run of messages, and no error
// builds up.
pub proof fn rounds_arrive(sending: Sending, held: Round?) {
  require sending.is_allowed(), sending.is_for(held)

  claim airwave.receive(sending.network, held, sending.message().bytes) == sending.round()

  message.arrives_whole(sending.message(), sending.network, sending.base, sending.round(), held)
}

// Nothing that a phone holds can lock it out, but a round of its own network that's no older.
pub proof fn no_phone_is_locked_out(sending: Sending, held: Round?) {
  require sending.is_allowed(), sending.base is none

  spec (network, bytes) = (sending.network, sending.message().bytes)
  claim if held is some(round) and is_round_of(round, network) and round.number >= sending.number {
    airwave.receive(network, held, bytes) fails :stale
  } else {
    airwave.receive(network, held, bytes) == sending.round()
  }

  spec sent = sending.message()
  if sending.is_for(held) {
    rounds_arrive(sending, held)
  } else {
    message.has_layer_ends(sent, network, none, sending.round())
    message.is_turned_away(sent, network, none, sending.round(), held, bytes.size)
  }
}

// A message that's cut short is never taken for a whole one.
pub proof fn a_cut_message_is_noticed(sending: Sending, held: Round?, size: Size) {
  require sending.is_allowed(), sending.is_for(held)

  spec sent = sending.message()
  claim if size < sent.bytes.size {
    airwave.receive(sending.network, held, sent.bytes[..size]) fails :incomplete
  }

  if size < sent.bytes.size {
    message.arrives_cut(sent, sending.network, sending.base, sending.round(), held, size)
  }
}

// Wherever a message is cut, its preview has its number, and is as true as a snapshot's. A
// steady round's range also takes in its values, of which only kept ones are beyond the readings.
pub proof fn message_previews_are_true(sending: Sending, held: Round?, size: Size) {
  spec sent = sending.message()

  require sending.is_allowed(), sending.is_for(held), size <= sent.bytes.size

  spec preview = airwave.preview_message(sending.network, held, sent.bytes[..size])
  claim if preview is some(found) { found.number == sending.number }
  claim has_whole_layers(preview?.shown, sent, size)
  spec values = sending.round().values
  spec reach = if sending.previous is none { sending.readings } else { sending.readings + values }
  claim is_true_within(preview?.shown, values, sending.readings, reach)

  message.arrives_in_part(sent, sending.network, sending.base, sending.round(), held, size)
  message.arrives_truly(preview?.shown, sending.network, sending.round(), sending.readings, reach)
}

// More bytes of a message change nothing but guesses.
pub proof fn no_message_takes_back(sending: Sending, held: Round?, fewer: Size, more: Size) {
  spec sent = sending.message()

  require sending.is_allowed(), sending.is_for(held), fewer <= more <= sent.bytes.size

  claim changes_only_guesses(
    airwave.preview_message(sending.network, held, sent.bytes[..fewer])?.shown,
    airwave.preview_message(sending.network, held, sent.bytes[..more])?.shown,
  )

  message.arrives_for_good(sent, sending.network, sending.base, sending.round(), held, fewer, more)
}

// From the first layer on, just the offline monitors are missing from a map, and in the end it has
// the round's values.
pub proof fn maps_catch_up(sending: Sending, held: Round?, size: Size, monitor: Size) {
  spec (network, sent) = (sending.network, sending.message())

  require sending.is_allowed(), sending.is_for(held), monitor < sending.readings.size
  require sent.layer_ends.size > 0, sent.layer_ends[0] <= size <= sent.bytes.size

  spec preview = airwave.preview_message(network, held, sent.bytes[..size])
  spec shown = airwave.map_values(network, held, preview)[monitor]
  claim (shown is none) == (sending.readings[monitor] is none)
  claim if size == sent.bytes.size { shown == sending.round().values[monitor] }

  message_previews_are_true(sending, held, size)
}

// During a download, a monitor that had a value shows that or its new one, and never goes back. So
// it changes at most once, and not at all if its value was kept.
pub proof fn maps_are_steady(
  sending: Sending,
  held: Round?,
  fewer: Size,
  more: Size,
  monitor: Size,
) {
  spec (network, bytes) = (sending.network, sending.message().bytes)

  require sending.is_allowed(), sending.is_for(held), monitor < sending.readings.size
  require fewer <= more <= bytes.size

  spec (early, late) = (
    airwave.preview_message(network, held, bytes[..fewer]),
    airwave.preview_message(network, held, bytes[..more]),
  )
  spec former = held_value(network, held, monitor)
  spec earlier = airwave.map_values(network, held, early)[monitor]
  spec later = airwave.map_values(network, held, late)[monitor]
  claim if former is not none and earlier != former {
    earlier == sending.round().values[monitor] and later == earlier
  }

  message_previews_are_true(sending, held, fewer)
  message_previews_are_true(sending, held, more)
  no_message_takes_back(sending, held, fewer, more)
}

// From its first layer on, a stale message or an update for another base shows nothing.
pub proof fn misfits_are_refused(sending: Sending, held: Round?, size: Size) {
  spec (network, sent) = (sending.network, sending.message())

  require sending.is_allowed(),
    sent.layer_ends.size > 0,
    sent.layer_ends[0] <= size <= sent.bytes.size

  spec bytes = sent.bytes[..size]
  claim if is_stale(network, held, sending.number) {
    airwave.receive(network, held, bytes) fails :stale
      and airwave.preview_message(network, held, bytes) fails :stale
  } else if sending.base is some(base) and not may_be(held, base) {
    airwave.receive(network, held, bytes) fails :wrong_base
      and airwave.preview_message(network, held, bytes) fails :wrong_base
  }

  message.is_turned_away(sent, network, sending.base, sending.round(), held, size)
}

// A saved round opens as it was, and is refused if it's cut short.
pub proof fn saved_rounds_open(sending: Sending, size: Size) {
  require sending.is_allowed()

  spec (network, round) = (sending.network, sending.round())
  spec saved = round.to_bytes(network)
  claim Round.from_bytes(network, saved) == round
  claim if size < saved.size { Round.from_bytes(network, saved[..size]) fails :damaged }

  spec sent = message.encode_full(network, round)
  message.arrives_whole(sent, network, none, round, none)
  if size < saved.size { message.arrives_cut(sent, network, none, round, none, size) }
}
