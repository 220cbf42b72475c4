// How a preview's estimates follow from the contents.

part of estimates

pub spec fn estimate_at(contents: Contents, slot: Int, settled_end: Int) -> Estimate {
  require 0 <= slot < contents.values.size

  if spikes.reading_at(contents.outline.spikes, slot) is some(reading) { return :spike(reading) }

  estimate_of(contents.values[slot], slot < settled_end)
}

pub proof fn usable_are_the_values(
  net: Network,
  contents: Contents,
  estimates: [Estimate],
  settled_end: Size,
) {
  require contents.is_sound(net.monitor_count()), estimates.size == net.monitor_count()
  require every monitor, estimate in estimates {
    estimate == estimate_at(contents, net.slots[monitor], settled_end)
  }

  claim promises.usable(net, estimates) == contents.values
}
