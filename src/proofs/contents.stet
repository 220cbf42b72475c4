// The terms in which contents are said to be sound, and to stand for some readings.

part of contents

// ## On their own

pub spec fn Outline.is_in_order(self, slot_count: Int) -> Bool {
  are_slots(@offline, slot_count) and are_in_order(@spikes, slot_count)
}

// Every number in it is one that the range coder can take.
pub spec fn Outline.can_be_written(self) -> Bool {
  @header.grid.thresholds.size <= max_thresholds and @has_spikes_in_reach()
}

pub spec fn Outline.has_spikes_in_reach(self) -> Bool {
  every spike in @spikes { spike.reading >= @header.grid.lowest }
}

// Each slot is just one of offline, a spike or a dip, and a value that's within the header's range.
pub spec fn Contents.is_sound(self, slot_count: Int) -> Bool {
  @values.size == slot_count
    and @outline.is_in_order(slot_count)
    and @outline.header.spans(@values)
    and (every spike in @outline.spikes { not @outline.offline.has(spike.slot) })
    and every slot, value in @values {
      (value is none) == (@outline.offline.has(slot) or has_slot(@outline.spikes, slot))
    }
}

// Whether the values are ones that a message carries exactly.
pub spec fn Contents.is_fixed(self) -> Bool {
  every value in @values { @outline.header.grid.is_fixed(value) }
}

pub spec fn Contents.reading_at(self, slot: Int) -> i32? {
  require 0 <= slot < @values.size

  spikes.reading_at(@outline.spikes, slot) else @values[slot]
}

// Whether these are its values, spikes and dips, in the order of the monitors.
pub spec fn Contents.has_values(self, net: Network, values: [i32?]) -> Bool {
  @values.size == net.monitor_count()
    and values.size == net.monitor_count()
    and every monitor, value in values { value == @reading_at(net.slots[monitor]) }
}

// ## Beside the readings, which are in the order of the slots unless a network is given

// Whether its grid has the settings' tolerance, and each of their thresholds that's in its range.
spec fn Outline.suits(self, settings: Settings) -> Bool {
  grid = @header.grid
  grid.tolerance == settings.tolerance and every threshold in settings.thresholds {
    grid.thresholds.has(threshold) or threshold <= grid.lowest or threshold > grid.highest
  }
}

// Whether it lists just the slots that have no reading, and each spike and dip is exact.
spec fn Outline.leaves_out(self, readings: [i32?]) -> Bool {
  (every slot, reading in readings { @offline.has(slot) == (reading is none) })
    and every spike in @spikes {
      spike.slot < readings.size and readings[spike.slot] == spike.reading
    }
}

// Whether each end of the header's range is one of these, or else there are no values.
pub spec fn Contents.has_range_of(self, readings: [i32?]) -> Bool {
  (every value in @values { value is none })
    or (readings.has(@outline.header.grid.lowest) and readings.has(@outline.header.grid.highest))
}

// Whether it has these readings' offline monitors, exact spikes and dips, and a range that's no
// wider than the numbers in `reach`.
pub spec fn Contents.can_show(self, net: Network, readings: [i32?], reach: [i32?]) -> Bool {
  readings.size == net.monitor_count()
    and @is_sound(readings.size)
    and @outline.leaves_out(net.layout.monitors.map(monitor => readings[monitor]))
    and @has_range_of(reach)
}

// Whether the header's range takes in the reading of each slot that has a value.
pub spec fn Contents.has_in_range(self, readings: [i32?]) -> Bool {
  grid = @outline.header.grid
  readings.size == @values.size and every slot, value in @values {
    value is none or (readings[slot] is some(reading) and grid.lowest <= reading <= grid.highest)
  }
}

// Whether each value is its reading, rounded as the settings allow.
pub spec fn Contents.is_rounded_from(self, readings: [i32?], settings: Settings) -> Bool {
  readings.size == @values.size and @outline.suits(settings) and every slot, value in @values {
    value is none or is_faithful(value, readings[slot], settings)
  }
}
