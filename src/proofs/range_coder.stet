// The terms and lemmas behind the range coder's claims.

part of range_coder

// ## The terms that other modules use

// A model once it has seen a number.
pub spec fn Model.after(self, number: Int) -> Model {
  opaque
  if 0 <= number < 1 << max_width { @taught(token_of(number)) } else { self }
}

// A reader's place in some bytes. It can be moved past any numbers, and it still fits only if
// those are the ones that the bytes have there.
pub spec data Stream { code: Int, range: Int, rest: List<u8> }

pub spec fn Stream.of(bytes: [u8]) -> Stream {
  opaque
  Stream { code: front(bytes, window / 8), range: 1 << window, rest: dropped(bytes, window / 8) }
}

pub spec fn Stream.fits(self) -> Bool { 0 <= @code < @range }

pub spec fn Stream.past(self, model: Model, number: Int) -> Stream {
  opaque

  claim if result.fits() { @fits() }

  if not (0 <= number < 1 << max_width) { return Stream { ..self, range: 0 } }
  (start, size) = model.span(token_of(number))
  if number < small_tokens {
    @past_span(start, size)
  } else {
    @past_span(start, size).past_rest(number)
  }
}

// Where a reader of `bytes` would be, once it had been moved past all that's written so far.
pub spec fn Writer.place_in(self, bytes: [u8]) -> Stream {
  opaque
  size = @bytes.size + window / 8
  code = front(bytes, size) - (big_endian(@bytes) << window) - @low
  Stream { code, range: @range, rest: dropped(bytes, size) }
}

pub spec fn Reader.place(self) -> Stream {
  opaque
  Stream { code: @code, range: @range, rest: @rest }
}

// ## A model's tokens stay in order

spec fn rises_from_zero(starts: [i16; tokens]) -> Bool {
  opaque
  starts[0] == 0 and every k in 1..tokens { starts[k - 1] < starts[k] }
}

proof fn stays_in_order(before: [i16; tokens], after: [i16; tokens], token: Token, slowness: Int) {
  require rises_from_zero(before), 0 <= slowness <= 7
  require every k in 0..tokens { after[k] == moved(before[k], sure_of[token][k], slowness) }

  claim rises_from_zero(after)

  goals_rise(token)
  prove every k in 1..tokens { after[k - 1] < after[k] } by {
    moves_in_order(before[k - 1], before[k], sure_of[token][k - 1], sure_of[token][k], slowness)
  }
}

proof fn goals_rise(token: Token) { claim rises_from_zero(sure_of[token]) }

proof fn moves_in_order(start: i16, next: i16, goal: i16, next_goal: i16, slowness: Int) {
  require 0 <= start < next, 0 <= goal < next_goal, 0 <= slowness <= 7

  claim moved(start, goal, slowness) < moved(next, next_goal, slowness)
}

// ## Bytes as one long number

spec fn byte_at(bytes: [u8], at: Int) -> Int {
  if 0 <= at < bytes.size { bytes[at] } else { 0 }
}

// The number in the first `count` bytes, which go on as zeros.
spec fn front(bytes: [u8], count: Int) -> Int {
  claim result >= 0

  if count <= 0 { 0 } else { 256 * front(bytes, count - 1) + byte_at(bytes, count - 1) }
}

spec fn dropped(bytes: [u8], count: Int) -> List<u8> { bytes[min(max(count, 0), bytes.size)..] }

proof fn front_goes_on(bytes: [u8], at: Int, count: Int) {
  require at >= 0, 0 <= count <= 4

  claim front(bytes, at + count)
    == (front(bytes, at) << (8 * count)) + front(dropped(bytes, at), count)
  claim dropped(dropped(bytes, at), count) == dropped(bytes, at + count)

  if count > 0 { front_goes_on(bytes, at, count - 1) }
}

proof fn same_fronts(a: [u8], b: [u8], count: Int) {
  require every i in 0..count { byte_at(a, i) == byte_at(b, i) }

  claim front(a, count) == front(b, count)
}

proof fn front_is_whole(bytes: [u8], count: Int) {
  require 0 <= count <= bytes.size

  claim front(bytes, count) == big_endian(bytes[..count])
}

proof fn zeros_are_zero(bytes: [u8], count: Int) {
  require every byte in bytes { byte == 0 }

  claim front(bytes, count) == 0
}

proof fn byte_changes(bytes: [u8], at: Int, byte: u8) {
  require 0 <= at < bytes.size
  decreases bytes.size

  claim big_endian(bytes.with_item_at(at, byte))
    == big_endian(bytes) + (byte - bytes[at]) * pow256(bytes.size - 1 - at)

  if at < bytes.size - 1 { byte_changes(bytes[..bytes.size - 1], at, byte) }
}

proof fn ends_in_range(low: Int, range: Int, end: Int) {
  require min_range <= range <= 1 << window, 0 <= low <= 2 << window
  require end == low.round_up(1 << (range.bit_width() - 1))

  claim low <= end < low + range and end % min_range == 0 by { cases range.bit_width() }
}

// ## Moving a stream on

spec fn is_span(start: Int, size: Int) -> Bool {
  0 <= start and 0 < size and start + size <= certain
}

// The part of its range that a stream's code is in.
spec fn Stream.part(self) -> Int {
  if @range >= certain { @code / (@range >> precision) } else { -1 }
}

spec fn Stream.past_span(self, start: Int, size: Int) -> Stream {
  opaque

  claim if result.fits() { @fits() and start <= @part() < start + size }

  if not is_span(start, size) { return Stream { ..self, range: 0 } }
  part = @range >> precision
  code = @code - part * start
  range = part * size
  if range >= min_range { return Stream { code, range, rest: @rest } }
  prove front(@rest, 4) < 1 << 32 by { unfold front(@rest, 4) 4 }
  Stream { code: (code << 32) + front(@rest, 4), range: range << 32, rest: dropped(@rest, 4) }
}

// The `taken` bits of a value that are above its lowest `left`.
spec fn piece_of(value: Int, left: Int, taken: Int) -> Int {
  require left >= 0, taken >= 0

  (value >> left) % (1 << taken)
}

spec fn Stream.past_bits(self, value: Int, count: Int) -> Stream {
  decreases count
  claim if result.fits() { @fits() }

  if count <= 0 { return self }
  taken = min(count, precision)
  size = certain >> taken
  @past_span(piece_of(value, count - taken, taken) * size, size).past_bits(value, count - taken)
}

// Moves past what follows a number's token.
spec fn Stream.past_rest(self, number: Number) -> Stream {
  require number >= small_tokens
  claim if result.fits() { @fits() }

  width = number.bit_width()
  after_width = if width >= escape_width { @past_bits(width - escape_width, 5) } else { self }
  after_width.past_bits(number - (1 << (width - 1)), width - 1)
}

spec fn has_piece(stream: Stream, value: Int, left: Int, taken: Int) -> Bool {
  require left >= 0, 0 < taken <= precision

  piece = piece_of(value, left, taken)
  0 <= stream.part() < certain
    and stream.part() >> (precision - taken) == piece
    and value >> left == ((value >> (left + taken)) << taken) + piece
}

proof fn starts_with_piece(stream: Stream, value: Int, left: Int, taken: Int) {
  require value >= 0, 0 <= left < max_width, 0 < taken == min(left + taken, precision)
  require stream.past_bits(value, left + taken).fits()

  claim has_piece(stream, value, left, taken)
}
