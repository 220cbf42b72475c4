// Carries what's known of a steady round's slots over to its monitors.

part of round

// These are the claims of `Round.steady`.
proof fn is_steady(
  round: Round,
  net: Network,
  readings: [i32?],
  settings: Settings,
  previous: Round,
  fresh: Round,
) {
  require round.lists_its_values(net), previous.is_of(net), fresh.can_show(net, readings, readings)
  require steady.is_kept_from(
    round.contents,
    fresh.contents,
    net.layout.monitors.map(monitor => readings[monitor]),
    net.layout.monitors.map(monitor => previous.values[monitor]),
    settings,
  )

  claim round.keeps(net, readings, settings, previous, fresh)
  claim round.can_show(net, readings, readings + round.values)

  prove every slot, value in round.contents.values {
    value is none or round.values[net.layout.monitors[slot]] == value
  }

  // Each end of the range is a reading or a kept value.
  spec grid = round.contents.outline.header.grid
  if any value in round.contents.values { value is not none } {
    prove readings.has(grid.lowest) or round.values.has(grid.lowest)
    prove readings.has(grid.highest) or round.values.has(grid.highest)
  }
}
