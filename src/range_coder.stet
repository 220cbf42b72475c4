// An adaptive range coder for whole numbers, which spends well under a bit on a likely one.
//
// A number is one of 16 tokens, and then some plain bits:
//
//   tokens 0 to 7    the number itself
//   tokens 8 to 14   a number that's 4 to 10 bits wide. Its bits below the top one follow
//   token 15         a wider number. Its width less 11 follows in 5 bits, and then its lower bits
//
// With 16 tokens, finding one and learning from it are each a few vector instructions and no
// branch.

const tokens = 16
const small_tokens = 8
const escape_width = 11
const max_width = escape_width + 31

pub type Number = Int where 0 <= it < 1 << max_width

// Probabilities are counted in parts of 2^15.
const precision = 15
const certain = 1 << precision

// The coder works in a window of 56 bits, and moves it on by 32 when its range is under 24.
const window = 56
const min_range = 1 << (window - 32)

// The bytes aren't any that a Writer could have written.
pub data Invalid {}

// What has been learned about one kind of number. Token k has the parts from starts[k] up to the
// next token's, and always has at least one.
pub type Model { starts: [i16; tokens], seen: u8 }
  claim rises_from_zero(@starts)

spec fn rises_from_zero(starts: [i16; tokens]) -> Bool {
  opaque
  starts[0] == 0 and every k in 1..tokens { starts[k - 1] < starts[k] }
}

// It starts by expecting small numbers.
const first_starts: [i16; tokens] = [
  0, 10240, 15360, 19456, 22016, 24064, 25600, 26880,
  27904, 29952, 30976, 31488, 31744, 32000, 32256, 32512,
]

pub fn Model.new() -> Model { Model { starts: first_starts, seen: 0 } }

// Row t has the starts that would make token t as likely as it can be.
const sure_of = sure_starts()

fn sure_starts() -> [[i16; tokens]; tokens] {
  var rows = [[i16(0); tokens]; tokens]
  for token in 0..tokens {
    for k in 0..tokens {
      rows[token][k] = i16(if k <= token { k } else { certain - tokens + k })
    }
  }

  rows
}

type Token = Int where 0 <= it < tokens

inline fn Model.span(self, token: Token) -> (Int, Int) {
  claim 0 <= result.0 and 0 < result.1 and result.0 + result.1 <= certain

  end = if token == tokens - 1 { certain } else { Int(@starts[token + 1]) }
  (Int(@starts[token]), end - @starts[token])
}

inline fn Model.token_at(self, part: i16) -> Token {
  proved require part >= 0
  claim never panics
  claim @span(result).0 <= part < @span(result).0 + @span(result).1

  var reached = i16(0)
  for k in 0..tokens { reached = reached +% i16(@starts[k] <= part) }
  Int(reached) - 1
}

// Moves a quarter of the way toward the token at first, and slows to 1/128 as it sees more. All the
// numbers are from 0 to 2^15 - 1, so the wrapping operators never wrap. They only save the guards,
// which would keep the loop from being vectorized.
inline fn Model.taught(self, token: Token) -> Model {
  claim never panics

  seen = min(@seen, 62) + 1
  slowness = (Int(seen) + 1).bit_width()
  var starts = @starts
  for k in 0..tokens { starts[k] = moved(@starts[k], sure_of[token][k], slowness) }
  proof stays_in_order(@starts, starts, token, slowness)
  Model { starts, seen }
}

inline fn moved(start: i16, goal: i16, slowness: Int) -> i16 {
  require 0 <= slowness <= 7

  start +% ((goal -% start) >> slowness)
}

proof fn stays_in_order(before: [i16; tokens], after: [i16; tokens], token: Token, slowness: Int) {
  require rises_from_zero(before), 0 <= slowness <= 7
  require every k in 0..tokens { after[k] == moved(before[k], sure_of[token][k], slowness) }

  claim rises_from_zero(after)

  goals_rise(token)
  unfold rises_from_zero(before)
  unfold rises_from_zero(sure_of[token])
  prove every k in 0..tokens { before[k] >= 0 and sure_of[token][k] >= 0 }
  prove every k in 1..tokens { after[k - 1] < after[k] } by {
    moves_in_order(before[k - 1], before[k], sure_of[token][k - 1], sure_of[token][k], slowness)
  }
}

proof fn goals_rise(token: Token) {
  claim rises_from_zero(sure_of[token]) by { cases token }
}

proof fn moves_in_order(start: i16, next: i16, goal: i16, next_goal: i16, slowness: Int) {
  require 0 <= start < next, 0 <= goal < next_goal, 0 <= slowness <= 7

  claim moved(start, goal, slowness) < moved(next, next_goal, slowness) by { cases slowness }
}

pub type Writer { bytes: List<u8> = [], low: Int = 0, range: Int = 1 << window }

pub fn Writer.new() -> Writer { Writer {} }

pub inline fn Writer.number(edit self, edit model: Model, number: Number) {
  width = number.bit_width()
  token = if number < small_tokens { number } else { min(width + 4, tokens - 1) }
  (start, size) = model.span(token)
  @narrow(start, size)
  model = model.taught(token)
  if token >= small_tokens { @rest_of(number, width) }
}

fn Writer.rest_of(edit self, number: Number, width: Int) {
  if width >= escape_width { @bits(width - escape_width, 5) }
  @bits(number - (1 << (width - 1)), width - 1)
}

// Writes bits that can't be predicted, highest first.
fn Writer.bits(edit self, value: Int, count: Int) {
  var left = count
  while left > 0 {
    taken = min(left, precision)
    left -= taken
    size = certain >> taken
    @narrow(((value >> left) & ((1 << taken) - 1)) * size, size)
  }
}

inline fn Writer.narrow(edit self, start: Int, size: Int) {
  part = @range >> precision
  @low += part * start
  @range = part * size
  if @range < min_range {
    @write_top()
    @low = (@low & (min_range - 1)) << 32
    @range <<= 32
  }
}

// Writes the top 32 bits of the window.
fn Writer.write_top(edit self) {
  // The low end has overflowed into the bytes that are already written.
  if @low >= 1 << window {
    var at = @bytes.size - 1
    while @bytes[at] == 255 {
      @bytes[at] = 0
      at -= 1
    }

    @bytes[at] += 1
  }

  @bytes.put_be32(u32.wrap(@low >> (window - 32)))
}

// Ends on a round number within the range, and leaves off the zeros, which a Reader supplies. One
// byte always stays, since a layer with none wouldn't move the checksum on (see framing.stet).
pub fn Writer.finish(take self) -> List<u8> {
  claim result.size > 0

  @low = @low.round_up(1 << (@range.bit_width() - 1))
  @write_top()
  while @bytes.size > 1 and @bytes.last() == 0 { _ = @bytes.pop() }
  @bytes
}

// `code` is how far the written number is above the low end of the range.
pub type Reader { rest: [u8], code: Int, range: Int }
  claim 0 <= @code < @range and min_range <= @range <= 1 << window

pub fn Reader.new(bytes: [u8]) -> Reader {
  claim never panics

  var reader = Reader { rest: bytes, code: 0, range: 1 << window }
  reader.pull(window / 8)
  reader
}

pub fn Reader.number(edit self, edit model: Model) -> Number fails Invalid {
  claim never panics
  claim terminates

  token = model.token_at(@part())
  (start, size) = model.span(token)
  @narrow(start, size)
  model = model.taught(token)
  if token < small_tokens { token } else { @rest_of(token) }
}

fn Reader.rest_of(edit self, token: Token) -> Number fails Invalid {
  width = if token == tokens - 1 { escape_width + @bits(5) } else { token - 4 }
  (1 << (width - 1)) + @bits(width - 1)
}

fn Reader.bits(edit self, count: Int) -> Int fails Invalid {
  proved require 0 <= count < max_width
  claim never panics
  claim if succeeds { 0 <= result < 1 << count }

  var left = count, value = 0
  while left > 0 {
    invariant 0 <= left <= count and 0 <= value < 1 << (count - left)

    taken = min(left, precision)
    left -= taken
    size = certain >> taken
    part = @part()
    piece = Int(part) >> (precision - taken)
    prove 0 <= piece < 1 << taken and piece * size <= part < piece * size + size <= certain by {
      cases taken
    }

    prove (value + 1) << taken <= 1 << (count - left) by { cases taken }
    @narrow(piece * size, size)
    value = (value << taken) + piece
  }

  value
}

// Returns the part of the range that the written number is in.
inline fn Reader.part(self) -> i16 fails Invalid {
  i16.of(@code / (@range >> precision)) else fail Invalid {}
}

inline fn Reader.narrow(edit self, start: Int, size: Int) {
  proved require 0 <= start <= @code / (@range >> precision) < start + size <= certain
  claim never panics

  part = @range >> precision
  @code -= part * start
  @range = part * size
  if @range < min_range {
    @range <<= 32
    @pull(4)
  }
}

inline fn Reader.pull(edit self, count: Size) {
  proved require count <= window / 8 and (@code + 1) << (8 * count) <= @range
  claim never panics

  for k in 0..count { @code = (@code << 8) + (@rest.get(k) else 0) }
  @rest = @rest[min(count, @rest.size)..]
}
