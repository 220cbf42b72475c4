import random

fn written(numbers: [Number]) -> List<u8> {
  var writer = Writer.new(), model = Model.new()
  for number in numbers { writer.number(edit model, number) }
  writer.finish()
}

fn read_back(bytes: [u8], count: Size) -> List<Number> {
  var reader = Reader.new(bytes), model = Model.new()
  List.filled_by(count, _ => reader.number(edit model))
}

test "numbers read back as they were written" (numbers: List<Number>) {
  expect read_back(written(numbers), numbers.size) == numbers
}

test "the first and last numbers of every width read back" {
  for width in 1..=max_width {
    numbers: List<Number> = [1 << (width - 1), 0, (1 << width) - 1]
    expect read_back(written(numbers), 3) == numbers
  }
}

test "a long stream, with runs and surprises, reads back" (seed: u8) {
  var rng = random.new(seed), numbers = List<Number>()
  for _ in 0..40 {
    numbers.grow_by(rng.below(100), rng.below(1 << rng.below(12)))
    for _ in 0..rng.below(20) { numbers.push(rng.below(1 << rng.below(max_width))) }
  }

  expect read_back(written(numbers), numbers.size) == numbers
}

test "a stamp changes the bytes, and not what's read" (numbers: List<Number>, stamp: u64) {
  var writer = Writer.new(), model = Model.new()
  for number in numbers { writer.number(edit model, number) }
  bytes = writer.finish_with(stamp)
  expect read_back(bytes, numbers.size) == numbers
  for bit in 0..stamp_width { expect writer.finish_with(stamp ^ (u64(1) << bit)) != bytes }
}

test "a carry runs back through full bytes" {
  var writer = Writer { bytes: [7, 255, 255], low: (1 << window) + (9 << 48), range: 1 << 48 }
  expect writer.finish() == [8, 0, 0, 9]
}

test "skewed numbers take within 5% of their entropy" {
  // Number n has a chance of 1 in 2^(n + 1), which is 2 bits for each.
  var rng = random.new(4)
  numbers: List<Number> = List.filled_by(8_000, _ => rng.next().trailing_zeros())
  expect written(numbers).size < 2_100
}

// It can't be free, since learning stalls when 1/128 of the way is less than one part.
test "a number that never changes takes a hundredth of a bit" {
  expect written(List.filled(8_000, 1)).size <= 10
}

test "a model learns as a plain one does, and never rules a token out" (runs: List<(Token, u8)>) {
  var model = Model.new(), plain = first_starts.map(start => Int(start)), seen = 0
  for (token, length) in runs.first_items(8) {
    for _ in 0..length {
      model = model.taught(token)
      seen += 1
      divisor = 1 << min((seen + 1).bit_width(), 7)
      for k in 0..tokens {
        goal = if k <= token { k } else { 32_752 + k }
        plain[k] += (goal - plain[k]).floor_div(divisor)
      }
    }

    expect model.starts.map(start => Int(start)) == plain
    for k in 0..tokens {
      (start, size) = model.span(k)
      expect size > 0
      expect model.token_at(i16(start)) == k and model.token_at(i16(start + size - 1)) == k
    }
  }
}

test "any bytes give numbers or are refused" (bytes: List<u8>) {
  numbers = read_back(bytes, 50) catch Invalid(_) { return }
  expect numbers.size == 50
}

expect read_back(List.filled(40, u8(255)), 50) fails Invalid {}
