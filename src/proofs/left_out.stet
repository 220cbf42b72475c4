// What the lists of offline monitors, spikes and dips mean, and how they're written.

part of left_out

// Whether the slots rise, and are all below `end`.
pub spec fn are_slots(slots: [Size], end: Int) -> Bool {
  every j, slot in slots {
    slot < end and every i in 0..j { slots[i] < slot }
  }
}

// The slots below `end` that are in just one of two lists.
pub spec fn in_just_one(slots: [Size], others: [Size], end: Size) -> List<Size> {
  decreases end
  claim are_slots(result, end)
  claim every slot in 0..end { result.has(slot) == (slots.has(slot) != others.has(slot)) }

  if end == 0 { return [] }
  lower = in_just_one(slots, others, end - 1)
  if slots.has(end - 1) != others.has(end - 1) { lower + [end - 1] } else { lower }
}

proof fn toggles_back(slots: [Size], others: [Size], slot_count: Size) {
  require are_slots(slots, slot_count)

  spec again = in_just_one(in_just_one(slots, others, slot_count), others, slot_count)
  claim again == slots

  same_slots(again, slots, slot_count)
}

proof fn same_slots(a: [Size], b: [Size], end: Size) {
  require are_slots(a, end), are_slots(b, end), every slot in 0..end { a.has(slot) == b.has(slot) }
  decreases a.size

  claim a == b

  if a.last() is some(last) and b.last() is some(other) {
    same_slots(a[..a.size - 1], b[..b.size - 1], last)
  } else {
    prove if a.size > 0 { b.has(a[0]) }
    prove if b.size > 0 { a.has(b[0]) }
  }
}

pub spec fn past_slots(stream: Stream, slots: [Size]) -> Stream {
  claim if result.fits() { stream.fits() }

  past_gaps(stream.past(Model.new(), slots.size), Model.new().after(slots.size), 0, slots)
}

spec fn past_gaps(stream: Stream, model: Model, next: Int, slots: [Size]) -> Stream {
  decreases slots.size
  claim if result.fits() { stream.fits() }

  slot = slots.first() else return stream
  past_gaps(stream.past(model, slot - next), model.after(slot - next), slot + 1, slots[1..])
}

spec fn slots_of(spikes: [Spike]) -> List<Size> { spikes.map(spike => spike.slot) }

pub spec fn past_spikes(stream: Stream, spikes: [Spike], lowest: i32) -> Stream {
  claim if result.fits() { stream.fits() }

  past_heights(past_slots(stream, slots_of(spikes)), Model.new(), spikes, lowest)
}

spec fn past_heights(stream: Stream, model: Model, spikes: [Spike], lowest: i32) -> Stream {
  decreases spikes.size
  claim if result.fits() { stream.fits() }

  spike = spikes.first() else return stream
  height = spike.reading - lowest
  past_heights(stream.past(model, height), model.after(height), spikes[1..], lowest)
}
