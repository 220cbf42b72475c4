// Writes and reads the monitors that are left out of the transform, which are of two kinds:
//
//   offline slots     a count, and the gaps between them
//   spikes and dips   their slots in the same way, and then each reading less the header's lowest
//
// An update may list the slots that have gone offline or come back, in place of the offline ones.

part proofs/left_out

import ./range_coder { Invalid, Model, Reader, Stream, Writer }
import ./spikes { Spike, are_in_order, has_slot }

pub fn offline_slots(readings: [i32?]) -> List<Size> {
  claim never panics
  claim terminates
  claim are_slots(result, readings.size)
  claim every slot, reading in readings { result.has(slot) == (reading is none) }

  var slots = List<Size>()
  for slot, reading in readings {
    if reading is none { slots.push(slot) }
  }

  slots
}

// Returns the slots that are in just one of two lists. Doing it again undoes it.
pub fn toggled(slots: [Size], others: [Size], slot_count: Size) -> List<Size> {
  proved require are_slots(slots, slot_count), are_slots(others, slot_count)
  claim never panics
  claim terminates
  claim result == in_just_one(slots, others, slot_count)

  if others.is_empty() {
    proof same_slots(slots, in_just_one(slots, others, slot_count), slot_count)
    return slots
  }

  var is_in_one = List.filled(slot_count, false), found = List<Size>()
  for slot in slots { is_in_one[slot] = true }
  for at, slot in others {
    invariant is_in_one.size == slot_count
      and every i in 0..slot_count { is_in_one[i] == (slots.has(i) != others[..at].has(i)) }

    is_in_one[slot] = not is_in_one[slot]
  }

  for slot in 0..slot_count {
    invariant found == in_just_one(slots, others, slot)

    if is_in_one[slot] { found.push(slot) }
  }

  found
}

// Writes slots that are in rising order.
pub fn write_slots(edit writer: Writer, slots: [Size]) {
  proved require are_slots(slots, u32.max_value())
  claim never panics
  claim terminates
  claim every bytes: List<u8> {
    writer.place_in(bytes) == past_slots((old writer).place_in(bytes), slots)
  }

  proof pigeonhole_in_range(slots, slot => slot, 0, u32.max_value())
  var model = Model.new(), next = 0
  writer.number(edit model, slots.size)
  for at, slot in slots {
    invariant next == if at == 0 { 0 } else { slots[at - 1] + 1 }
    invariant every bytes: List<u8> {
      past_gaps(writer.place_in(bytes), model, next, slots[at..])
        == past_slots((old writer).place_in(bytes), slots)
    }

    writer.number(edit model, slot - next)
    next = slot + 1
  }
}

// Reads which slots are offline, from a list of those that differ from `assumed`.
pub fn read_offline(edit reader: Reader, assumed: [Size], slot_count: Size) -> List<Size> {
  proved require slot_count <= u32.max_value(), are_slots(assumed, slot_count)
  claim never panics
  claim terminates
  claim if succeeds { are_slots(result, slot_count) }
  claim every sent: List<Size> {
    spec after = past_slots((old reader).place(), in_just_one(sent, assumed, slot_count))
    if are_slots(sent, slot_count) and after.fits() {
      succeeds and result == sent and reader.place() == after
    }
  }

  prove every sent: List<Size> {
    if are_slots(sent, slot_count) {
      in_just_one(in_just_one(sent, assumed, slot_count), assumed, slot_count) == sent
    }
  } by {
    toggles_back(sent, assumed, slot_count)
  }

  toggled(read_slots(edit reader, slot_count), assumed, slot_count)
}

fn read_slots(edit reader: Reader, slot_count: Size) -> List<Size> {
  proved require slot_count <= u32.max_value()
  claim never panics
  claim terminates
  claim if succeeds { are_slots(result, slot_count) }
  claim every sent: List<Size> {
    if are_slots(sent, slot_count) and past_slots((old reader).place(), sent).fits() {
      succeeds and result == sent and reader.place() == past_slots((old reader).place(), sent)
    }
  }

  var slots = List<Size>(), model = Model.new(), next = 0
  count = reader.number(edit model)
  for at in 0..count {
    invariant slots.size == at and 0 <= next <= slot_count and are_slots(slots, next)
    invariant every sent: List<Size> {
      if are_slots(sent, slot_count) and past_slots((old reader).place(), sent).fits() {
        count == sent.size
          and slots == sent[..at]
          and past_gaps(reader.place(), model, next, sent[at..])
            == past_slots((old reader).place(), sent)
      }
    }

    slot = next + reader.number(edit model)
    if slot >= slot_count { fail Invalid {} }
    slots.push(slot)
    next = slot + 1
  }

  slots
}

// A phone can only count up from `lowest`, so no dip may be below it.
pub fn write_spikes(edit writer: Writer, spikes: [Spike], lowest: i32) {
  proved require are_in_order(spikes, u32.max_value())
  proved require every spike in spikes { spike.reading >= lowest }
  claim never panics
  claim terminates
  claim every bytes: List<u8> {
    writer.place_in(bytes) == past_spikes((old writer).place_in(bytes), spikes, lowest)
  }

  write_slots(edit writer, spikes.map(spike => spike.slot))
  var model = Model.new()
  for at, spike in spikes {
    invariant every bytes: List<u8> {
      past_heights(writer.place_in(bytes), model, spikes[at..], lowest)
        == past_spikes((old writer).place_in(bytes), spikes, lowest)
    }

    writer.number(edit model, Int(spike.reading) - lowest)
  }
}

pub fn read_spikes(edit reader: Reader, slot_count: Size, lowest: i32) -> List<Spike> {
  proved require slot_count <= u32.max_value()
  claim never panics
  claim terminates
  claim if succeeds { are_in_order(result, slot_count) }
  claim if succeeds {
    every spike in result { spike.reading >= lowest }
  }

  claim every sent: List<Spike> {
    if are_in_order(sent, slot_count) and past_spikes((old reader).place(), sent, lowest).fits() {
      succeeds
        and result == sent
        and reader.place() == past_spikes((old reader).place(), sent, lowest)
    }
  }

  slots = read_slots(edit reader, slot_count)
  var spikes = List<Spike>(), model = Model.new()
  for at, slot in slots {
    invariant spikes.size == at and every i in 0..at { spikes[i].slot == slots[i] }
    invariant every sent: List<Spike> {
      if are_in_order(sent, slot_count) and past_spikes((old reader).place(), sent, lowest).fits() {
        slots == slots_of(sent)
          and spikes == sent[..at]
          and past_heights(reader.place(), model, sent[at..], lowest)
            == past_spikes((old reader).place(), sent, lowest)
      }
    }

    reading = i32.of(reader.number(edit model) + lowest) else fail Invalid {}
    spikes.push(Spike { slot, reading })
  }

  spikes
}

// Marks the slots that are left out of the transform.
pub fn left_out_slots(slot_count: Size, offline: [Size], spikes: [Spike]) -> List<Bool> {
  proved require are_slots(offline, slot_count), are_in_order(spikes, slot_count)
  claim never panics
  claim terminates

  // An offline monitor has no reading, so it can't be a spike or a dip.
  claim fails == any spike in spikes { offline.has(spike.slot) }
  claim if succeeds {
    result.size == slot_count and every slot in 0..slot_count {
      result[slot] == (offline.has(slot) or has_slot(spikes, slot))
    }
  }

  var is_left_out = List.filled(slot_count, false)
  for slot in offline { is_left_out[slot] = true }

  for at, spike in spikes {
    invariant every i in 0..slot_count {
      is_left_out[i] == (offline.has(i) or has_slot(spikes[..at], i))
    }

    if is_left_out[spike.slot] { fail Invalid {} }
    is_left_out[spike.slot] = true
  }

  is_left_out
}
