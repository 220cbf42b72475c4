// What the framed bytes are, and the lemmas about those that are cut short.

part of framing

// The bytes that are sent, up to the end of the first `count` layers.
pub spec fn framed(format: Format, fingerprint: u32, layers: [[u8]], count: Int) -> List<u8> {
  decreases count

  if count <= 0 or count > layers.size { return [format.byte] + four_bytes(fingerprint) }
  framed(format, fingerprint, layers, count - 1)
    + frame(layers[count - 1], checksum_after(format, fingerprint, layers, count))
}

spec fn have_bytes(layers: [[u8]]) -> Bool {
  every layer in layers { layer.size > 0 }
}

// Whether the bytes are some or all of those that are sent for these `count` layers.
spec fn is_cut_from(
  bytes: [u8],
  format: Format,
  fingerprint: u32,
  layers: [[u8]],
  count: Int,
) -> Bool {
  layers.size == count
    and have_bytes(layers)
    and bytes.is_prefix_of(framed(format, fingerprint, layers, count))
}

spec fn frame(layer: [u8], checksum: u32) -> List<u8> {
  leb128.encoding(layer.size) + layer + four_bytes(checksum)
}

spec fn checksum_after(format: Format, fingerprint: u32, layers: [[u8]], count: Int) -> u32 {
  decreases count

  if count <= 0 or count > layers.size { return format.first_checksum(fingerprint) }
  crc.crc32_of(checksum_after(format, fingerprint, layers, count - 1), layers[count - 1])
}

spec fn four_bytes(n: u32) -> List<u8> {
  [u8.wrap(n), u8.wrap(n >> 8), u8.wrap(n >> 16), u8.wrap(n >> 24)]
}

// Whether the first `count` layers end within `size` bytes, and the next one doesn't.
pub spec fn are_all_that_fit(
  format: Format,
  fingerprint: u32,
  layers: [[u8]],
  count: Int,
  size: Int,
) -> Bool {
  (count == 0 or framed(format, fingerprint, layers, count).size <= size)
    and (count == layers.size or size < framed(format, fingerprint, layers, count + 1).size)
}

// Whether two runs of bytes are the same as far as both go.
spec fn agree(a: [u8], b: [u8]) -> Bool { a.is_prefix_of(b) or b.is_prefix_of(a) }

pub proof fn frames_grow(format: Format, fingerprint: u32, layers: [[u8]], fewer: Int, more: Int) {
  require 0 <= fewer <= more <= layers.size

  claim framed(format, fingerprint, layers, fewer)
    .is_prefix_of(framed(format, fingerprint, layers, more))
}

// Whether the bytes begin with a size, or else end inside one.
spec fn begins_with_size(bytes: [u8], size: Size) -> Bool {
  width = leb128.encoding(size).size
  if bytes.size >= width {
    leb128.end(bytes, 0) == width and leb128.first(bytes) == size
  } else {
    leb128.end(bytes, 0) == 0 and bytes.size < 10
  }
}

proof fn size_reads_back(bytes: [u8], layer: [u8], checksum: u32) {
  require layer.size <= 1 << 48, agree(bytes, frame(layer, checksum))

  claim begins_with_size(bytes, layer.size)
}
