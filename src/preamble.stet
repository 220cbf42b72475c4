// What begins a message's first layer, as LEB128 varints:
//
//   the round's number
//   how far below that its base's number is, or 0 for a full message, which ends here
//   the base's digest
//   the floor, in zigzag form
//   1 if the first layer lists the slots that have gone offline or come back, and otherwise 0

part proofs/preamble

import cursor
import leb128
import ./framing { BadBytes }

pub data Preamble { number: u64, update: Update? }
  where update.map(own => own.base_number < number) else true

// `floor` is the new round's lowest value, apart from its dips.
pub data Update { base_number: u64, base_digest: u64, floor: i32, toggles_offline: Bool }

pub fn Preamble.bytes(self) -> List<u8> {
  claim never panics
  claim terminates
  claim result == @encoding()

  var bytes = List<u8>()
  leb128.put(edit bytes, @number)
  if @update is some(update) {
    leb128.put(edit bytes, @number - update.base_number)
    leb128.put(edit bytes, update.base_digest)
    leb128.put_zigzag(edit bytes, update.floor)
    leb128.put(edit bytes, u64(update.toggles_offline))
  } else {
    leb128.put(edit bytes, 0)
  }

  bytes
}

pub fn Preamble.parse(edit input: cursor.Cursor) -> Preamble fails BadBytes | cursor.Error {
  claim never panics
  claim terminates

  // If a preamble comes next, it's the one that's read.
  claim every preamble: Preamble {
    if (old input.rest).starts_with(preamble.encoding()) {
      succeeds and result == preamble and old input.rest == preamble.encoding() + input.rest
    }
  }

  number = input.varint()
  gap = input.varint()
  if gap == 0 { return Preamble { number, update: none } }
  if gap > number { fail BadBytes.damaged }
  base_digest = input.varint()
  floor = i32.of(input.zigzag_varint()) else fail BadBytes.damaged
  toggles = input.varint()
  if toggles > 1 { fail BadBytes.damaged }
  update = Update { base_number: number - gap, base_digest, floor, toggles_offline: toggles == 1 }
  Preamble { number, update }
}
