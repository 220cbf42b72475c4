// Wraps the layers of a snapshot or a message so that a phone can tell which have arrived whole.
//
//   1 byte       the format
//   4 bytes      the network's fingerprint, lowest byte first
//   each layer   its size as a LEB128 varint, its bytes, and a 4-byte checksum
//
// A checksum is the CRC-32 of that layer and all those before it, starting from the fingerprint
// XOR the format's salt. So a layer is also refused unless it follows the very layers that it was
// sent after.
//
// An empty layer would escape that, since its frame is just a 0 and the last checksum again, so
// it's refused. Released phones still read one. So the sender also never ends a layer in 0, which
// would make the last five bytes of its frame look like one.

part proofs/framing

import crc
import cursor
import leb128

// No checksum covers the format's byte, so the salt keeps one format's layers from passing for the
// other's.
pub table Format | byte: u8 | salt: u32 {
  snapshot       | 0xA2     | 0
  message        | 0xA4     | 0xffff_ffff
}

fn Format.first_checksum(self, fingerprint: u32) -> u32 { fingerprint ^ @salt }

// A snapshot or a message, ready to send. `bytes[..layer_ends[k]]` has the layers up to and
// including k.
pub data Framed { bytes: List<u8>, layer_ends: List<Size> }

// Its own name isn't public, so it prints under one that is.
Framed is Shown {
  fn text(self) -> LogLine {
    "Snapshot \{ bytes: {@bytes.map(byte => Int(byte))}, layer_ends: {@layer_ends} }"
  }
}

// Why bytes are refused. Each format passes this on as a failure of its own.
pub type BadBytes = unknown_format | wrong_network | damaged

pub fn wrap(fingerprint: u32, layers: [List<u8>], format: Format) -> Framed {
  claim never panics
  claim terminates
  claim result.bytes == framed(format, fingerprint, layers, layers.size)
  claim result.layer_ends.size == layers.size and result.layer_ends.is_sorted()
  claim every k, end in result.layer_ends { end == framed(format, fingerprint, layers, k + 1).size }

  var bytes: List<u8> = [format.byte]
  var layer_ends = List<Size>()
  var checksum = format.first_checksum(fingerprint)
  bytes.put_le32(fingerprint)
  for at, layer in layers {
    invariant bytes == framed(format, fingerprint, layers, at)
      and checksum == checksum_after(format, fingerprint, layers, at)

    checksum = crc.crc32(checksum, layer)
    cursor.put_length_prefixed(edit bytes, layer)
    bytes.put_le32(checksum)
    layer_ends.push(bytes.size)
  }

  Framed { bytes, layer_ends }
}

// Returns the layers that have arrived whole, out of `layer_count`.
pub fn unwrap(bytes: [u8], fingerprint: u32, layer_count: Size, format: Format) -> List<[u8]>
    fails BadBytes {
  claim never panics
  claim terminates
  claim if succeeds { result.size <= layer_count and have_bytes(result) }

  claim if layer_count > 0 and succeeds {
    first_layer(bytes, fingerprint, format) == result.first()
  }

  // Nothing is read with a network whose fingerprint isn't the one that it names.
  claim if bytes.first() == format.byte and bytes.le32(1) is some(named) and named != fingerprint {
    fails :wrong_network
  }

  // Bytes that are cut anywhere give just the layers that are whole.
  claim every sent: List<List<u8>> {
    if is_cut_from(bytes, format, fingerprint, sent, layer_count) {
      succeeds
        and result == sent[..result.size]
        and are_all_that_fit(format, fingerprint, sent, result.size, bytes.size)
    }
  }

  var input = cursor.new(bytes)
  var layers = List<[u8]>()
  var checksum = format.first_checksum(fingerprint)
  prove every sent: List<List<u8>> {
    if sent.size == layer_count {
      framed(format, fingerprint, sent, 0)
        .is_prefix_of(framed(format, fingerprint, sent, layer_count))
    }
  }

  if not read_opening(edit input, fingerprint, format) { return layers }
  spec start = input
  for at in 0..layer_count {
    invariant layers.size == at
    invariant if at == 0 {
      identical(input, start) and checksum == format.first_checksum(fingerprint)
    } else {
      first_layer(bytes, fingerprint, format) == layers[0]
    }

    invariant every sent: List<List<u8>> {
      if is_cut_from(bytes, format, fingerprint, sent, layer_count) {
        layers == sent[..at]
          and checksum == checksum_after(format, fingerprint, sent, at)
          and bytes == framed(format, fingerprint, sent, at) + input.rest
      }
    }

    prove every sent: List<List<u8>> {
      if is_cut_from(bytes, format, fingerprint, sent, layer_count) {
        agree(input.rest, frame(sent[at], crc.crc32_of(checksum, sent[at])))
      }
    } by {
      frames_grow(format, fingerprint, sent, at + 1, layer_count)
    }

    layers.push(read_frame(edit input, edit checksum) else return layers)
  }

  if not input.is_at_end() { fail BadBytes.damaged }
  layers
}

// Returns the first layer once it's whole and sound, whatever follows it.
pub fn first_layer(bytes: [u8], fingerprint: u32, format: Format) -> [u8]? fails BadBytes {
  claim never panics
  claim terminates
  claim every sent: List<List<u8>> {
    if sent.size > 0 and is_cut_from(bytes, format, fingerprint, sent, sent.size) {
      succeeds
        and (result is none) == (bytes.size < framed(format, fingerprint, sent, 1).size)
        and if result is some(found) { found == sent[0] }
    }
  }

  var input = cursor.new(bytes), checksum = format.first_checksum(fingerprint)
  prove every sent: List<List<u8>> {
    if sent.size > 0 and is_cut_from(bytes, format, fingerprint, sent, sent.size) {
      agree(
        bytes,
        framed(format, fingerprint, sent, 0) + frame(sent[0], crc.crc32_of(checksum, sent[0])),
      )
    }
  } by {
    frames_grow(format, fingerprint, sent, 1, sent.size)
  }

  if not read_opening(edit input, fingerprint, format) { return none }
  read_frame(edit input, edit checksum)
}

// Reads the format and the fingerprint. Returns false if the bytes end inside them.
fn read_opening(edit input: cursor.Cursor, fingerprint: u32, format: Format) -> Bool {
  if (input.u8() catch _ { return false }) != format.byte { fail BadBytes.unknown_format }
  if (input.le32() catch _ { return false }) != fingerprint { fail BadBytes.wrong_network }
  true
}

// Returns none if the bytes end inside the frame.
fn read_frame(edit input: cursor.Cursor, edit checksum: u32) -> [u8]? {
  from input
  claim never panics
  claim terminates
  claim if succeeds and result is some(found) { found.size > 0 }
  claim every layer: List<u8> {
    spec whole = frame(layer, crc.crc32_of(old checksum, layer))
    if layer.size > 0 and agree(old input.rest, whole) {
      succeeds
        and if result is some(found) {
          found == layer
            and checksum == crc.crc32_of(old checksum, layer)
            and old input.rest == whole + input.rest
        } else {
          old input.rest.size < whole.size
        }
    }
  }

  spec start = input.rest
  prove every layer: List<u8> {
    if agree(start, frame(layer, crc.crc32_of(checksum, layer))) {
      begins_with_size(start, layer.size)
    }
  } by {
    size_reads_back(start, layer, crc.crc32_of(checksum, layer))
  }

  layer = input.length_prefixed() catch error {
    if error.kind is :truncated { return none }
    fail BadBytes.damaged
  }

  checksum = crc.crc32(checksum, layer)
  if (input.le32() catch _ { return none }) != checksum { fail BadBytes.damaged }
  if layer.is_empty() { fail BadBytes.damaged }
  layer
}
