// What a preamble's bytes are.

part of preamble

pub spec fn Preamble.encoding(self) -> List<u8> {
  opaque
  update = @update else return leb128.encoding(@number) + leb128.encoding(0)
  leb128.encoding(@number)
    + leb128.encoding(@number - update.base_number)
    + leb128.encoding(update.base_digest)
    + leb128.encoding(leb128.zigzag(update.floor))
    + leb128.encoding(Int(update.toggles_offline))
}
