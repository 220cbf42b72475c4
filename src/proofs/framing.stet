// The terms and lemmas behind the claims about bytes that are cut short.

part of framing

// Whether two runs of bytes are the same as far as both go.
spec fn agree(a: [u8], b: [u8]) -> Bool { a.is_prefix_of(b) or b.is_prefix_of(a) }

pub proof fn frames_grow(format: Format, fingerprint: u32, layers: [[u8]], fewer: Int, more: Int) {
  require 0 <= fewer <= more <= layers.size

  claim framed(format, fingerprint, layers, fewer)
    .is_prefix_of(framed(format, fingerprint, layers, more))
}

// Whether the bytes begin with a size, or else end inside one.
spec fn begins_with_size(bytes: [u8], size: Size) -> Bool {
  width = leb128.encoding(size).size
  if bytes.size >= width {
    leb128.end(bytes, 0) == width and leb128.first(bytes) == size
  } else {
    leb128.end(bytes, 0) == 0 and bytes.size < 10
  }
}

proof fn size_reads_back(bytes: [u8], layer: [u8], checksum: u32) {
  require layer.size <= 1 << 48, agree(bytes, frame(layer, checksum))

  claim begins_with_size(bytes, layer.size)
}
