// What a phone needs before any layer. It's sent at the start of the first one, as LEB128 varints:
//
//   the tolerance
//   the lowest reading, in zigzag form
//   the highest reading and then the base, each less the lowest
//   how many thresholds there are, and then each less the one before, starting from the lowest reading

import cursor
import leb128
import ./framing { BadSnapshot }
import ./rounding { Grid }
import ./wavelet

// `base` is the prediction for a monitor that has no online one before it.
pub data Header { grid: Grid, base: i32 } where grid.lowest <= base <= grid.highest

// Takes the readings in the order of the slots, and the thresholds in any order.
pub fn Header.new(readings: [i32?], tolerance: u32, thresholds: [i32]) -> Header {
  // With every monitor offline, the base is never used.
  base = (readings.first_where(reading => reading is not none) else none) else 0
  var lowest = base, highest = base
  for reading in readings {
    lowest = min(lowest, reading else base)
    highest = max(highest, reading else base)
  }

  // Values stay within the range, so a threshold outside it can't be crossed.
  var inside = thresholds.filter(threshold => lowest < threshold <= highest).sorted()
  inside.dedup()
  Header { grid: Grid { tolerance, thresholds: inside, lowest, highest }, base }
}

// Whether every value is from the lowest reading to the highest.
pub spec fn Header.spans(self, values: [i32?]) -> Bool {
  wavelet.is_within(values, @grid.lowest, @grid.highest)
}

pub fn Header.bytes(self) -> List<u8> {
  var bytes = List<u8>(), previous = @grid.lowest
  leb128.put(edit bytes, @grid.tolerance)
  leb128.put_zigzag(edit bytes, @grid.lowest)
  put_rise(edit bytes, @grid.lowest, @grid.highest)
  put_rise(edit bytes, @grid.lowest, @base)
  leb128.put(edit bytes, u64(@grid.thresholds.size))
  for threshold in @grid.thresholds {
    put_rise(edit bytes, previous, threshold)
    previous = threshold
  }

  bytes
}

pub fn Header.parse(edit input: cursor.Cursor) -> Header fails BadSnapshot | cursor.Error {
  claim never panics
  claim terminates

  tolerance = u32.of(input.varint()) else fail BadSnapshot.damaged
  lowest = i32.of(input.zigzag_varint()) else fail BadSnapshot.damaged
  highest = read_rise(edit input, lowest, i32.max_value())
  base = read_rise(edit input, lowest, highest)
  var thresholds = List<i32>()
  for _ in 0..input.varint_size() {
    invariant thresholds.is_sorted() and every threshold in thresholds { threshold <= highest }

    thresholds.push(read_rise(edit input, thresholds.last() else lowest, highest))
  }

  Header { grid: Grid { tolerance, thresholds, lowest, highest }, base }
}

fn put_rise(edit bytes: List<u8>, from: i32, to: i32) {
  leb128.put(edit bytes, u64(Int(to) - from))
}

fn read_rise(edit input: cursor.Cursor, from: i32, limit: i32) -> i32 {
  claim if succeeds { from <= result <= limit }

  number = input.varint_size() + from
  if number > limit { fail BadSnapshot.damaged }
  i32(number)
}
