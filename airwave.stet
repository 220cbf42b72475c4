// Compresses the readings of irregularly placed air quality monitors.

pub module

// Returns a reading's warning category, counting from 0. Each threshold is the lowest reading of
// a category.
pub fn category(thresholds: [i32], reading: i32) -> Size {
  thresholds.count(threshold => threshold <= reading)
}
