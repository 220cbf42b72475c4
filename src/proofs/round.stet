// The terms in which a round is described, and the lemma that carries what's known of a steady
// round's slots over to its monitors.

part of round

// Whether it's of this network, and its values are those of its contents.
internal spec fn Round.lists_its_values(self, net: Network) -> Bool {
  @is_of(net) and @contents.has_values(net, @values)
}

// Whether its values, and any preview of it, can be true to these readings. Its range is no wider
// than the numbers in `reach`.
internal spec fn Round.can_show(self, net: Network, readings: [i32?], reach: [i32?]) -> Bool {
  @lists_its_values(net) and @contents.can_show(net, readings, reach)
}

// Whether it has this number, and a message can carry it exactly.
internal spec fn Round.can_be_sent(self, net: Network, number: u64) -> Bool {
  @contents.is_sound(net.monitor_count())
    and @contents.is_fixed()
    and @number == number
    and self == Round.of(net, number, @contents)
}

// Whether it's the `fresh` round, but for the previous values that are still true to their
// readings.
internal spec fn Round.keeps(
  self,
  net: Network,
  readings: [i32?],
  settings: Settings,
  previous: Round,
  fresh: Round,
) -> Bool {
  count = @values.size
  readings.size == count
    and previous.values.size == count
    and fresh.values.size == count
    and every monitor, value in @values {
      former = previous.values[monitor]
      is_spike = is_spike_or_dip(fresh, net, monitor)
      is_kept = is_faithful(former, readings[monitor], settings) and not is_spike
      is_spike_or_dip(self, net, monitor) == is_spike
        and value == if is_kept { former } else { fresh.values[monitor] }
    }
}

// These are the claims of `Round.steady`.
proof fn is_steady(
  round: Round,
  net: Network,
  readings: [i32?],
  settings: Settings,
  previous: Round,
  fresh: Round,
) {
  require round.lists_its_values(net), previous.is_of(net), fresh.can_show(net, readings, readings)
  require steady.is_kept_from(
    round.contents,
    fresh.contents,
    net.layout.monitors.map(monitor => readings[monitor]),
    net.layout.monitors.map(monitor => previous.values[monitor]),
    settings,
  )

  claim round.keeps(net, readings, settings, previous, fresh)
  claim round.can_show(net, readings, readings + round.values)

  prove every slot, value in round.contents.values {
    value is none or round.values[net.layout.monitors[slot]] == value
  }

  spec grid = round.contents.outline.header.grid

  // Each end of the range is a reading or a kept value.
  if any value in round.contents.values { value is not none } {
    prove readings.has(grid.lowest) or round.values.has(grid.lowest)
    prove readings.has(grid.highest) or round.values.has(grid.highest)
  }
}
