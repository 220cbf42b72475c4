// The terms in which a list of spikes and dips is described.

part of spikes

// Whether the slots of the spikes and dips rise, and are all below `end`.
pub spec fn are_in_order(spikes: [Spike], end: Int) -> Bool {
  every j, spike in spikes {
    spike.slot < end and every i in 0..j { spikes[i].slot < spike.slot }
  }
}

pub spec fn has_slot(spikes: [Spike], slot: Int) -> Bool {
  any spike in spikes { spike.slot == slot }
}

// The reading of the spike or dip at a slot.
pub spec fn reading_at(spikes: [Spike], slot: Int) -> i32? {
  claim (result is not none) == has_slot(spikes, slot)
  claim if result is some(reading) {
    any spike in spikes { spike.slot == slot and spike.reading == reading }
  }

  last = spikes.last() else return none
  if last.slot == slot { last.reading } else { reading_at(spikes[..spikes.size - 1], slot) }
}
