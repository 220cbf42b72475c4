// An adaptive range coder for whole numbers, which spends well under a bit on a likely one.
//
// A number is one of 16 tokens, and then some plain bits:
//
//   tokens 0 to 7    the number itself
//   tokens 8 to 14   a number that's 4 to 10 bits wide. Its bits below the top one follow
//   token 15         a wider number. Its width less 11 follows in 5 bits, and then its lower bits
//
// With 16 tokens, finding one and learning from it are each a few vector instructions and no
// branch.

part proofs/range_coder

const tokens = 16
const small_tokens = 8
const escape_width = 11
const max_width = escape_width + 31

pub type Number = Int where 0 <= it < 1 << max_width

// Probabilities are counted in parts of 2^15.
const precision = 15
const certain = 1 << precision

// The coder works in a window of 56 bits, and moves it on by 32 when its range is under 24.
const window = 56
const min_range = 1 << (window - 32)

// It's wider than a checksum, so that two stamps which happen to match add little to its misses.
const stamp_width = 40

// The bytes aren't any that a Writer could have written.
pub data Invalid {}

// What has been learned about one kind of number. Token k has the parts from starts[k] up to the
// next token's, and always has at least one.
pub type Model { starts: [i16; tokens], seen: u8 }
  claim rises_from_zero(@starts)

// It starts by expecting small numbers.
const first_starts: [i16; tokens] = [
  0, 10240, 15360, 19456, 22016, 24064, 25600, 26880,
  27904, 29952, 30976, 31488, 31744, 32000, 32256, 32512,
]

pub fn Model.new() -> Model { Model { starts: first_starts, seen: 0 } }

// Row t has the starts that would make token t as likely as it can be.
const sure_of = sure_starts()

fn sure_starts() -> [[i16; tokens]; tokens] {
  var rows = [[i16(0); tokens]; tokens]
  for token in 0..tokens {
    for k in 0..tokens {
      rows[token][k] = i16(if k <= token { k } else { certain - tokens + k })
    }
  }

  rows
}

type Token = Int where 0 <= it < tokens

inline fn Model.span(self, token: Token) -> (Int, Int) {
  claim 0 <= result.0 and 0 < result.1 and result.0 + result.1 <= certain

  end = if token == tokens - 1 { certain } else { Int(@starts[token + 1]) }
  (Int(@starts[token]), end - @starts[token])
}

inline fn Model.token_at(self, part: i16) -> Token {
  proved require part >= 0
  claim never panics
  claim @span(result).0 <= part < @span(result).0 + @span(result).1

  var reached = i16(0)
  for k in 0..tokens { reached = reached +% i16(@starts[k] <= part) }
  Int(reached) - 1
}

// Moves a quarter of the way toward the token at first, and slows to 1/128 as it sees more. All the
// numbers are from 0 to 2^15 - 1, so the wrapping operators never wrap. They only save the guards,
// which would keep the loop from being vectorized.
inline fn Model.taught(self, token: Token) -> Model {
  claim never panics

  seen = min(@seen, 62) + 1
  slowness = (Int(seen) + 1).bit_width()
  var starts = @starts
  for k in 0..tokens { starts[k] = moved(@starts[k], sure_of[token][k], slowness) }
  proof stays_in_order(@starts, starts, token, slowness)
  Model { starts, seen }
}

inline fn moved(start: i16, goal: i16, slowness: Int) -> i16 {
  require 0 <= slowness <= 7

  start +% ((goal -% start) >> slowness)
}

// The token that a number begins with.
inline fn token_of(number: Number) -> Token {
  if number < small_tokens { number } else { min(number.bit_width() + 4, tokens - 1) }
}

pub type Writer { bytes: List<u8> = [], low: Int = 0, range: Int = 1 << window }
  claim 0 <= @low and min_range <= @range <= 1 << window and @low + @range <= 2 << window

  // So a carry never runs off the front.
  claim (big_endian(@bytes) << window) + @low + @range <= pow256(@bytes.size) << window

pub fn Writer.new() -> Writer {
  claim every bytes: List<u8> { result.place_in(bytes) == Stream.of(bytes) }

  Writer {}
}

pub fn Writer.number(edit self, edit model: Model, number: Number) {
  claim never panics
  claim terminates
  claim model == (old model).after(number)
  claim every bytes: List<u8> {
    @place_in(bytes) == (old self).place_in(bytes).past(old model, number)
  }

  token = token_of(number)
  (start, size) = model.span(token)
  @narrow(start, size)
  model = model.taught(token)
  if token >= small_tokens { @rest_of(number) }
}

fn Writer.rest_of(edit self, number: Number) {
  proved require number >= small_tokens
  claim never panics
  claim terminates
  claim every bytes: List<u8> {
    @place_in(bytes) == (old self).place_in(bytes).past_rest(number)
  }

  width = number.bit_width()
  if width >= escape_width { @bits(width - escape_width, 5) }
  @bits(number - (1 << (width - 1)), width - 1)
}

// Writes bits that can't be predicted, highest first.
fn Writer.bits(edit self, value: Int, count: Int) {
  proved require value >= 0, 0 <= count < max_width
  claim never panics
  claim terminates
  claim every bytes: List<u8> {
    @place_in(bytes) == (old self).place_in(bytes).past_bits(value, count)
  }

  var left = count
  while left > 0 {
    invariant every bytes: List<u8> {
      @place_in(bytes).past_bits(value, left) == (old self).place_in(bytes).past_bits(value, count)
    }

    taken = min(left, precision)
    left -= taken
    size = certain >> taken
    piece = (value >> left) & ((1 << taken) - 1)
    prove piece == piece_of(value, left, taken)
    @narrow(piece * size, size)
  }
}

inline fn Writer.narrow(edit self, start: Int, size: Int) {
  proved require is_span(start, size)
  claim never panics
  claim terminates
  claim every bytes: List<u8> {
    @place_in(bytes) == (old self).place_in(bytes).past_span(start, size)
  }

  part = @range >> precision
  @low += part * start
  @range = part * size
  if @range < min_range {
    write_top(edit @bytes, @low)
    @low = (@low & (min_range - 1)) << 32
    @range <<= 32
  }

  prove every bytes: List<u8> {
    @place_in(bytes) == (old self).place_in(bytes).past_span(start, size)
  } by {
    front_goes_on(bytes, old @bytes.size + window / 8, 4)
  }
}

// Writes the top 32 bits of the window.
fn write_top(edit bytes: List<u8>, low: Int) {
  proved require 0 <= low < 2 << window
  proved require (big_endian(bytes) << window) + low < pow256(bytes.size) << window
  claim never panics
  claim terminates
  claim bytes.size == old bytes.size + 4
  claim big_endian(bytes) == (big_endian(old bytes) << 32) + (low >> (window - 32))
  claim pow256(bytes.size) == pow256(old bytes.size) << 32

  // The low end has overflowed into the bytes that are already written.
  if low >= 1 << window { carry(edit bytes) }
  top = u32.wrap(low >> (window - 32))
  bytes.put_be32(top)
}

fn carry(edit bytes: [u8]) {
  proved require big_endian(bytes) + 1 < pow256(bytes.size)
  claim never panics
  claim terminates
  claim big_endian(bytes) == big_endian(old bytes) + 1

  var at = bytes.size - 1
  while bytes[at] == 255 {
    invariant big_endian(bytes) + pow256(bytes.size - 1 - at) == big_endian(old bytes) + 1

    proof byte_changes(bytes, at, 0)
    bytes[at] = 0
    at -= 1
  }

  bytes[at] += 1
}

// Ends on a round number within the range, and leaves off the zeros, which a Reader supplies. A
// layer mustn't be empty or end in 0 (see framing.stet), so a stream of nothing but zeros ends in a
// 1 that's too far down to change what's read.
pub fn Writer.finish(take self) -> List<u8> {
  claim never panics
  claim terminates
  claim result.last() is some(byte) and byte != 0
  claim @place_in(result).fits()

  low = @low.round_up(1 << (@range.bit_width() - 1))
  proof ends_in_range(@low, @range, low)
  var bytes = take @bytes
  write_top(edit bytes, low)
  spec whole = bytes
  if bytes.all(byte => byte == 0) {
    proof zeros_are_zero(whole, whole.size)
    bytes.push(1)
  } else {
    while bytes.last() == 0 { _ = bytes.pop() }
  }

  proof {
    same_fronts(bytes, whole, whole.size)
    front_is_whole(whole, whole.size)
    unfold front(bytes, whole.size + 3) 3
  }

  bytes
}

// Ends with the low 40 bits of a stamp. Nothing reads them, and they don't change what's read
// before them.
pub fn Writer.finish_with(take self, stamp: u64) -> List<u8> {
  claim never panics
  claim terminates
  claim result.last() is some(byte) and byte != 0
  claim @place_in(result).fits()

  @bits(Int(stamp & ((1 << stamp_width) - 1)), stamp_width)
  @finish()
}

// `code` is how far the written number is above the low end of the range.
pub type Reader { rest: [u8], code: Int, range: Int }
  claim 0 <= @code < @range and min_range <= @range <= 1 << window

pub fn Reader.new(bytes: [u8]) -> Reader {
  claim never panics
  claim result.place() == Stream.of(bytes)

  var reader = Reader { rest: bytes, code: 0, range: 1 << window }
  reader.pull(window / 8)
  reader
}

pub inline fn Reader.number(edit self, edit model: Model) -> Number fails Invalid {
  claim never panics
  claim terminates

  // If a number comes next, it's the one that's read.
  claim every number: Int {
    if (old self).place().past(old model, number).fits() {
      succeeds
        and result == number
        and model == (old model).after(number)
        and @place() == (old self).place().past(old model, number)
    }
  }

  part = @part()
  token = model.token_at(part)
  prove every number: Number {
    if @place().past(model, number).fits() { token_of(number) == token }
  }

  (start, size) = model.span(token)
  @narrow(start, size)
  model = model.taught(token)
  if token < small_tokens { token } else { @rest_of(token) }
}

fn Reader.rest_of(edit self, token: Token) -> Number fails Invalid {
  proved require token >= small_tokens
  claim never panics
  claim terminates
  claim every number: Number {
    if token_of(number) == token and (old self).place().past_rest(number).fits() {
      succeeds and result == number and @place() == (old self).place().past_rest(number)
    }
  }

  width = if token == tokens - 1 { escape_width + @bits(5) } else { token - 4 }
  (1 << (width - 1)) + @bits(width - 1)
}

fn Reader.bits(edit self, count: Int) -> Int fails Invalid {
  proved require 0 <= count < max_width
  claim never panics
  claim if succeeds { 0 <= result < 1 << count }
  claim every bits: Int {
    if 0 <= bits < 1 << count and (old self).place().past_bits(bits, count).fits() {
      succeeds and result == bits and @place() == (old self).place().past_bits(bits, count)
    }
  }

  var left = count, value = 0
  while left > 0 {
    invariant 0 <= left <= count and 0 <= value < 1 << (count - left)
    invariant every bits: Int {
      if 0 <= bits < 1 << count and (old self).place().past_bits(bits, count).fits() {
        value == bits >> left
          and @place().past_bits(bits, left) == (old self).place().past_bits(bits, count)
      }
    }

    taken = min(left, precision)
    left -= taken
    size = certain >> taken
    prove every bits: Int {
      if bits >= 0 and @place().past_bits(bits, left + taken).fits() {
        has_piece(@place(), bits, left, taken)
      }
    } by {
      starts_with_piece(@place(), bits, left, taken)
    }

    part = @part()
    piece = Int(part) >> (precision - taken)
    prove 0 <= piece < 1 << taken and piece * size <= part < piece * size + size <= certain

    @narrow(piece * size, size)
    value = (value << taken) + piece
  }

  value
}

// Returns the part of the range that the written number is in.
inline fn Reader.part(self) -> i16 fails Invalid {
  i16.of(@code / (@range >> precision)) else fail Invalid {}
}

inline fn Reader.narrow(edit self, start: Int, size: Int) {
  proved require 0 <= start <= @code / (@range >> precision) < start + size <= certain
  claim never panics
  claim @place() == (old self).place().past_span(start, size)

  part = @range >> precision
  @code -= part * start
  @range = part * size
  if @range < min_range {
    @range <<= 32
    @pull(4)
  }
}

inline fn Reader.pull(edit self, count: Size) {
  proved require count <= window / 8 and (@code + 1) << (8 * count) <= @range
  claim never panics
  claim @code == (old @code << (8 * count)) + front(old @rest, count)
  claim @rest == dropped(old @rest, count) and @range == old @range

  for k in 0..count {
    invariant @code == (old @code << (8 * k)) + front(@rest, k) and front(@rest, k) < 1 << (8 * k)

    @code = (@code << 8) + (@rest.get(k) else 0)
  }

  @rest = @rest[min(count, @rest.size)..]
}
