// A numbered round, which the sender and every phone hold exactly alike.
//
// A snapshot rounds each reading around its prediction. That won't do here, since the prediction
// depends on which earlier round a phone has. So a round's values are fixed before it's sent, each
// in a bin around a multiple of the step, and a message loses nothing more.

part proofs/round

import xxh
import ./contents { Contents, Settings, readings_of, sort_out }
import ./details { is_rounded }
import ./message { BadRound }
import ./network { Network, WrongCount }
import ./promises { is_among, is_faithful, is_spike_or_dip }
import ./rounding { Grid }
import ./steady
import ./wavelet

pub type Round {
  pub readonly number: u64,

  // In the order of the network's positions, with none for a monitor that's offline.
  pub readonly values: List<i32?>,
  internal readonly fingerprint: u32,
  internal readonly digest: u64,  // It tells this round from another that has its number.
  internal readonly contents: Contents,
}
  claim @contents.is_sound(@values.size) and @contents.outline.can_be_written()

Round is Equal

pub type BadSavedRound = unknown_format | wrong_network | damaged

BadSavedRound is Shown {
  fn text(self) -> Text {
    match self {
      :unknown_format => "these bytes aren't a round in a format that this version knows"
      :wrong_network => "the round was saved with another network"
      :damaged => "the saved round is damaged or cut short"
    }
  }
}

// Why a steady round can't follow a round.
pub type BadPrevious = wrong_network | previous_not_earlier

BadPrevious is Shown {
  fn text(self) -> Text {
    match self {
      :wrong_network => "the previous round was made for another network"
      :previous_not_earlier => "the previous round must have a lower number than the steady one"
    }
  }
}

// Takes the readings in the order of the network's positions. Give each round a higher number than
// the network's last, since a phone refuses any that isn't above the one it holds.
pub fn Round.new(net: Network, readings: [i32?], settings: Settings, number: u64) -> Round
    fails WrongCount {
  claim never panics
  claim terminates
  claim fails == (readings.size != net.monitor_count())
  claim if succeeds {
    result.can_be_sent(net, number) and result.can_show(net, readings, readings)
  }

  claim if succeeds {
    in_order = net.layout.monitors.map(monitor => readings[monitor])
    result.contents.is_rounded_from(in_order, settings) and result.contents.has_in_range(in_order)
  }

  claim if succeeds {
    result.values.size == readings.size and every monitor, value in result.values {
      is_faithful(value, readings[monitor], settings) and is_among(value, readings)
    }
  }

  Contents { outline, values } = sort_out(net, net.by_slot(readings), settings)
  rounded = in_fixed_bins(outline.header.grid, values)
  Round.of(net, number, Contents { outline, values: rounded })
}

// Makes a round that doesn't flicker. A monitor keeps its value from `previous` while that's within
// the tolerance of its reading and in the same category, unless the reading is a spike or a dip.
// Any other gets what `Round.new` would give it at half the tolerance, which leaves room to waver.
pub fn Round.steady(
  net: Network,
  readings: [i32?],
  settings: Settings,
  number: u64,
  previous: Round,
) -> Round fails WrongCount | BadPrevious {
  claim never panics
  claim terminates

  // If several things are wrong, this is the order in which they're reported.
  claim if readings.size != net.monitor_count() {
    fails WrongCount { .. }
  } else if not previous.is_of(net) {
    fails BadPrevious.wrong_network
  } else if previous.number >= number {
    fails BadPrevious.previous_not_earlier
  } else {
    succeeds
  }

  claim if succeeds {
    result.can_be_sent(net, number) and result.can_show(net, readings, readings + result.values)
  }

  claim if succeeds {
    every monitor, value in result.values { is_faithful(value, readings[monitor], settings) }
  }

  claim if succeeds {
    halved = Settings { ..settings, tolerance: settings.tolerance / 2 }
    result.keeps(net, readings, settings, previous, Round.new(net, readings, halved, number))
  }

  in_order = net.by_slot(readings)  // This is what fails on the wrong count.
  if not previous.is_of(net) { fail BadPrevious.wrong_network }
  if previous.number >= number { fail BadPrevious.previous_not_earlier }

  fresh =
    Round.new(net, readings, Settings { ..settings, tolerance: settings.tolerance / 2 }, number)
  contents = steady.keep_values(fresh.contents, in_order, net.by_slot(previous.values), settings)
  round = Round.of(net, number, contents)
  proof is_steady(round, net, readings, settings, previous, fresh)
  round
}

fn in_fixed_bins(grid: Grid, readings: [i32?]) -> List<i32?> {
  proved require wavelet.is_within(readings, grid.lowest, grid.highest)
  claim never panics
  claim terminates
  claim result.size == readings.size and wavelet.is_within(result, grid.lowest, grid.highest)
  claim every slot, value in result {
    is_rounded(grid, readings[slot], value) and grid.is_fixed(value)
  }

  prove every reading in readings {
    if reading is some(exact) { grid.is_fixed(grid.round_trip(exact, 0)) }
  } by {
    if reading is some(exact) { rounding.rounds_to_itself(grid, exact, 0) }
  }

  readings.map(reading => grid.round_trip(try reading, 0))
}

// What the sender or a phone saves, to go on after a restart. It's the round's full message.
pub fn Round.to_bytes(self, net: Network) -> List<u8> fails BadRound {
  claim never panics
  claim terminates

  message.encode_full(net, self).bytes
}

// Reads what `to_bytes` wrote.
pub fn Round.from_bytes(net: Network, bytes: [u8]) -> Round fails BadSavedRound {
  claim never panics
  claim terminates

  message.receive(net, none, bytes) catch error {
    match error {
      // Only an update needs a base, and an update isn't a saved round.
      :unknown_format | :wrong_base => fail BadSavedRound.unknown_format
      :wrong_network => fail BadSavedRound.wrong_network
      :damaged | :incomplete | :stale => fail BadSavedRound.damaged
    }
  }
}

// The counts are compared too, since two networks' fingerprints could happen to match.
internal fn Round.is_of(self, net: Network) -> Bool {
  @fingerprint == net.fingerprint and @values.size == net.monitor_count()
}

// Returns the round that a phone holds of this network. One of another network counts as none,
// since each network has its own monitors and its own numbering.
internal inline fn own_round(net: Network, held: Round?) -> read Round? {
  from held

  if held is some(round) and round.is_of(net) { round } else { none }
}

fn digest_of(fingerprint: u32, contents: Contents) -> u64 {
  claim never panics
  claim terminates

  var bytes = contents.outline.header.bytes()
  bytes.put_le32(fingerprint)
  for value in contents.values {
    bytes.push(u8(value is none))
    bytes.put_le32(u32.wrap(value else 0))
  }

  for spike in contents.outline.spikes {
    bytes.put_le64(u64(spike.slot))
    bytes.put_le32(u32.wrap(spike.reading))
  }

  xxh.xxh64(bytes)
}

internal fn Round.of(net: Network, number: u64, take contents: Contents) -> Round {
  proved require contents.is_sound(net.monitor_count()), contents.outline.can_be_written()
  claim never panics
  claim terminates
  claim result.number == number and result.contents == contents and result.lists_its_values(net)

  values = readings_of(net, contents)
  digest = digest_of(net.fingerprint, contents)
  Round { number, values, fingerprint: net.fingerprint, digest, contents }
}
