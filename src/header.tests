fn parsed(bytes: [u8]) -> Header {
  var input = cursor.new(bytes)
  Header.parse(edit input)
}

test "a header's bytes, worked by hand" {
  header = Header.new([none, 30, 10, 50], 2, [99, 50, 20, 10, 20])
  expect header.bytes() == [2, 20, 40, 20, 2, 10, 30]
}

test "a dip lowers the range, and the lowest of the other readings becomes a threshold" {
  header = Header.new([none, 30, 10, 50], 2, [20], spike_readings: [900, -5])
  expect header.grid == Grid { tolerance: 2, thresholds: [10, 20], lowest: -5, highest: 50 }
  expect header.base == 30
}

test "a header reads back as it was written" (
  readings: List<i32?>,
  tolerance: u32,
  thresholds: List<i32>,
  spike_readings: List<i32>,
) {
  header = Header.new(readings, tolerance, thresholds, spike_readings)
  expect parsed(header.bytes()) == header
}

test "a base or a threshold above the highest reading is refused" {
  expect parsed([2, 20, 40, 41, 0]) fails BadBytes.damaged
  expect parsed([2, 20, 40, 20, 2, 10, 31]) fails BadBytes.damaged
}
