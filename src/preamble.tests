fn parsed(bytes: [u8]) -> Preamble {
  var input = cursor.new(bytes)
  Preamble.parse(edit input)
}

test "a preamble's bytes, worked by hand" {
  expect Preamble { number: 300, update: none }.bytes() == [0xac, 2, 0]
  update = Update { base_number: 5, base_digest: 99, floor: -3, toggles_offline: true }
  expect Preamble { number: 7, update }.bytes() == [7, 2, 99, 5, 1]
}

test "a preamble reads back as it was written" (preamble: Preamble) {
  expect parsed(preamble.bytes()) == preamble
}

test "a base below round 0, a floor that's no reading, or an unknown flag is refused" {
  expect parsed([7, 8, 99, 5, 1]) fails BadBytes.damaged
  expect parsed([7, 2, 99, 0x80, 0x80, 0x80, 0x80, 0x10, 1]) fails BadBytes.damaged
  expect parsed([7, 2, 99, 5, 2]) fails BadBytes.damaged
}
