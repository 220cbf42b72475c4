// Rounds a reading's difference from its prediction, without moving the reading further than the
// tolerance or across a threshold.
//
// The numbers around a prediction are cut into bins of 2 * tolerance + 1, and a reading is sent as
// the count of steps to its bin. If a threshold splits that bin, the count of thresholds between
// the bin's low end and the reading is sent too.

part proofs/rounding

// There are only this many different readings, so no sender has more thresholds. The writer needs
// a limit, since it sends a count of them as one number, and the range coder can't take just any.
pub const max_thresholds = 1 << 32

// How values are rounded. Here a threshold is just a number that rounding never crosses, and a
// category is the numbers from one threshold up to the next. They needn't be the user's warning
// ones, and a phone never asks what a threshold is for.
//
// In a snapshot or an ordinary round (see `Header.new`):
// - The tolerance is the settings'.
// - The thresholds are the warning ones that are in range, and a fence that keeps the other values
//   out of any part of the range that only the dips reach.
// - The range is from the lowest reading, even a dip, to the highest that's no spike or dip.
//
// In a steady round (see fitting.stet):
// - The tolerance is half of the settings', or 0.
// - The thresholds only hold the values in place, and the warning ones aren't sent.
// - The range is widened to take in the kept values, so its ends may not be readings.
pub data Grid { tolerance: u32, thresholds: List<i32>, lowest: i32, highest: i32 }
  where lowest <= highest, thresholds.is_sorted()

// The readings that round to one count of steps. `category` is the one that `low` is in.
pub data Bin { low: i32, high: i32, center: Int, category: Size } where low <= high

// Counts the thresholds that a reading has reached.
pub fn category(thresholds: [i32], reading: i32) -> Size {
  thresholds.partition_point(threshold => threshold <= reading)
}

pub fn Grid.step(self) -> Int { 2 * Int(@tolerance) + 1 }

pub fn Grid.steps_to(self, reading: i32, prediction: i32) -> Int {
  (Int(reading) - prediction + @tolerance).floor_div(@step())
}

// Returns the multiple of the step that's nearest to a value, of those that fit in 32 bits.
pub inline fn Grid.multiple_near(self, value: i32) -> i32 {
  claim never panics
  claim result % @step() == 0

  i32.of(@steps_to(value, 0) * @step()) else i32(value / @step() * @step())
}

// Returns none if no reading could be that many steps from the prediction.
pub inline fn Grid.bin(self, prediction: i32, steps: Int) -> Bin? {
  center = try (try steps.checked_mul(@step())).checked_add(prediction)
  if center < Int(@lowest) - @tolerance or center > Int(@highest) + @tolerance { return none }
  low = i32(max(center - @tolerance, Int(@lowest)))
  high = i32(min(center + @tolerance, Int(@highest)))
  Bin { low, high, center, category: category(@thresholds, low) }
}

// Returns the first threshold that splits a bin, if its readings aren't all in one category.
pub inline fn Grid.split(self, bin: Bin) -> i32? {
  threshold = try @thresholds.get(bin.category)
  if threshold <= bin.high { threshold } else { none }
}

// Counts the thresholds between a bin's low end and a reading in it.
pub fn Grid.crossings(self, bin: Bin, reading: i32) -> Int {
  category(@thresholds, reading) - bin.category
}

// Returns the value nearest to a bin's center that's past exactly that many of its thresholds, or
// none if the bin has no such value.
pub inline fn Grid.restore(self, bin: Bin, crossings: Size) -> i32? {
  wanted = bin.category + crossings
  if wanted > @thresholds.size { return none }

  var low = Int(bin.low), high = Int(bin.high)
  if crossings > 0 { low = max(low, Int(@thresholds[wanted - 1])) }
  if wanted < @thresholds.size { high = min(high, Int(@thresholds[wanted]) - 1) }
  if low > high { return none }
  i32(bin.center.clamp(low, high))
}

// What a phone ends up with for a reading. The snapshot's writer makes these calls with the range
// coder between them, and is proved to get the same value.
pub fn Grid.round_trip(self, reading: i32, prediction: i32) -> i32? {
  require @lowest <= reading <= @highest

  claim never panics
  claim result is not none
  claim if result is some(value) { -Int(@tolerance) <= Int(value) - reading <= @tolerance }
  claim if result is some(value) { @lowest <= value <= @highest }

  // It crosses no threshold.
  claim if result is some(value) {
    every threshold in @thresholds { (value >= threshold) == (reading >= threshold) }
  }

  bin = try @bin(prediction, @steps_to(reading, prediction))
  crossings = if @split(bin) is none { 0 } else { @crossings(bin, reading) }
  @restore(bin, crossings)
}
