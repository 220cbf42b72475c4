// The grid and the base, which a phone needs before any detail. They're sent in the first layer, as
// LEB128 varints:
//
//   the grid's tolerance
//   the low end of its range, in zigzag form
//   the high end and then the base, each less the low end
//   how many thresholds it has, and then each less the one before, starting from the low end
//
// These say how to read the values, and don't record the settings or the readings. In a steady
// round the tolerance is half of the settings' or 0, the range may end at a kept value, and the
// thresholds aren't the warning ones. `Grid` says what each is in each kind of round.

part proofs/header

import cursor
import leb128
import ./framing { BadBytes }
import ./rounding { Grid, max_thresholds }
import ./wavelet

// `base` is the prediction for a monitor that has no value before it to be predicted from.
pub data Header { grid: Grid, base: i32 }
  where grid.lowest <= base <= grid.highest,
    grid.thresholds.all(threshold => grid.lowest <= threshold <= grid.highest)

// Makes the header of a snapshot or an ordinary round. It takes the readings in the order of the
// slots, and the warning thresholds in any order. `spike_readings` has those of the spikes and
// dips, which are left out of `readings`.
pub fn Header.new(
  readings: [i32?],
  tolerance: u32,
  thresholds: [i32],
  spike_readings: [i32] = [],
) -> Header {
  claim never panics
  claim terminates
  claim result.grid.tolerance == tolerance and result.spans(readings)
  claim result.grid.thresholds.size <= max_thresholds
  claim every reading in spike_readings { result.grid.lowest <= reading }

  // The range is no wider than the readings.
  claim if readings.any(reading => reading is not none) {
    (readings.has(result.grid.lowest) or spike_readings.has(result.grid.lowest))
      and readings.has(result.grid.highest)
  }

  // A threshold is only dropped if the whole range is on one side of it.
  claim every threshold in thresholds {
    result.grid.thresholds.has(threshold)
      or threshold <= result.grid.lowest
      or threshold > result.grid.highest
  }

  // With every monitor offline, the base is never used.
  base = (readings.first_where(reading => reading is not none) else none) else 0
  var fence = base, highest = base
  for reading in readings {
    fence = min(fence, reading else base)
    highest = max(highest, reading else base)
  }

  // A phone counts each spike and dip up from the bottom of the range, so that has to reach the
  // dips. The fence is the lowest of the other readings, and as one more threshold it keeps them
  // from being rounded down among the dips.
  lowest = min(fence, spike_readings.min() else fence)
  var inside = thresholds.list()
  inside.push(fence)

  // Values stay within the range, so a threshold outside it can't be crossed.
  inside.retain(threshold => lowest < threshold <= highest)
  inside.sort()
  inside.dedup()
  proof pigeonhole_in_range(inside, threshold => Int(threshold), -(1 << 31), 1 << 31)
  Header { grid: Grid { tolerance, thresholds: inside, lowest, highest }, base }
}

// Returns its bytes, after any that come `before` it.
pub fn Header.bytes(self, take before: List<u8> = []) -> List<u8> {
  claim never panics
  claim terminates
  claim result == before + @encoding()

  var bytes = before, previous = @grid.lowest
  leb128.put(edit bytes, @grid.tolerance)
  leb128.put_zigzag(edit bytes, @grid.lowest)
  put_rise(edit bytes, @grid.lowest, @grid.highest)
  put_rise(edit bytes, @grid.lowest, @base)
  leb128.put(edit bytes, u64(@grid.thresholds.size))
  for at, threshold in @grid.thresholds {
    invariant bytes + rises(previous, @grid.thresholds[at..]) == old before + @encoding()

    put_rise(edit bytes, previous, threshold)
    previous = threshold
  }

  bytes
}

pub fn Header.parse(edit input: cursor.Cursor) -> Header fails BadBytes | cursor.Error {
  claim never panics
  claim terminates

  // If a header comes next, it's the one that's read.
  claim every header: Header {
    if (old input.rest).starts_with(header.encoding()) {
      succeeds and result == header and old input.rest == header.encoding() + input.rest
    }
  }

  tolerance = u32.of(input.varint()) else fail BadBytes.damaged
  lowest = i32.of(input.zigzag_varint()) else fail BadBytes.damaged
  highest = read_rise(edit input, lowest, i32.max_value())
  base = read_rise(edit input, lowest, highest)
  prove every header: Header {
    if (old input.rest).starts_with(header.encoding()) {
      tolerance == header.grid.tolerance
        and lowest == header.grid.lowest
        and highest == header.grid.highest
        and base == header.base
        and old input.rest == header.numbers() + input.rest
        and input.rest.starts_with(counted_rises(lowest, header.grid.thresholds))
        and are_rising(header.grid.thresholds, lowest, highest)
    }
  }

  thresholds = read_rises(edit input, lowest, highest)
  Header { grid: Grid { tolerance, thresholds, lowest, highest }, base }
}

fn read_rises(edit input: cursor.Cursor, from: i32, limit: i32) -> List<i32> {
  claim never panics
  claim terminates
  claim if succeeds { are_rising(result, from, limit) }
  claim every numbers: List<i32> {
    if are_rising(numbers, from, limit)
        and (old input.rest).starts_with(counted_rises(from, numbers)) {
      succeeds and result == numbers and old input.rest == counted_rises(from, numbers) + input.rest
    }
  }

  count = input.varint_size()
  var found = List<i32>()
  for at in 0..count {
    invariant every numbers: List<i32> {
      if are_rising(numbers, from, limit)
          and (old input.rest).starts_with(counted_rises(from, numbers)) {
        count == numbers.size
          and found == numbers[..at]
          and input.rest
            == rises(found.last() else from, numbers[at..])
              + (old input.rest)[counted_rises(from, numbers).size..]
      }
    }

    found.push(read_rise(edit input, found.last() else from, limit))
  }

  found
}

fn put_rise(edit bytes: List<u8>, from: i32, to: i32) {
  leb128.put(edit bytes, u64(Int(to) - from))
}

fn read_rise(edit input: cursor.Cursor, from: i32, limit: i32) -> i32 {
  claim never panics
  claim if succeeds { from <= result <= limit }
  claim every to: i32 {
    if from <= to <= limit and (old input.rest).starts_with(rise(from, to)) {
      succeeds and result == to and old input.rest == rise(from, to) + input.rest
    }
  }

  number = input.varint_size() + from
  if number > limit { fail BadBytes.damaged }
  i32(number)
}
