// What a header's bytes are.

part of header

// Whether every value is within the grid's range.
pub spec fn Header.spans(self, values: [i32?]) -> Bool {
  wavelet.is_within(values, @grid.lowest, @grid.highest)
}

pub spec fn Header.encoding(self) -> List<u8> {
  opaque
  @numbers() + counted_rises(@grid.lowest, @grid.thresholds)
}

spec fn Header.numbers(self) -> List<u8> {
  leb128.encoding(@grid.tolerance)
    + leb128.encoding(leb128.zigzag(@grid.lowest))
    + rise(@grid.lowest, @grid.highest)
    + rise(@grid.lowest, @base)
}

spec fn counted_rises(from: Int, numbers: [i32]) -> List<u8> {
  leb128.encoding(numbers.size) + rises(from, numbers)
}

spec fn rise(from: Int, to: Int) -> List<u8> { leb128.encoding(max(to - from, 0)) }

spec fn rises(from: Int, numbers: [i32]) -> List<u8> {
  decreases numbers.size

  if numbers.size == 0 { [] } else { rise(from, numbers[0]) + rises(numbers[0], numbers[1..]) }
}

spec fn are_rising(numbers: [i32], from: Int, limit: Int) -> Bool {
  numbers.is_sorted() and every number in numbers { from <= number <= limit }
}
