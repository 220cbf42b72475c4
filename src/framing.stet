// Wraps a snapshot's layers so that a phone can tell which have arrived whole.
//
//   1 byte       the format, which is 0xA2
//   4 bytes      the network's fingerprint, lowest byte first
//   each layer   its size as a LEB128 varint, its bytes, and a 4-byte checksum
//
// A checksum is the CRC-32 of that layer and all those before it, starting from the fingerprint. So
// a layer is also refused if it's out of order or from another snapshot. That needs every layer to
// have some bytes. An empty one is still read, because the first release sent them.

import crc
import cursor

const format: u8 = 0xA2

// `bytes[..layer_ends[k]]` has the layers up to and including k.
pub data Snapshot { bytes: List<u8>, layer_ends: List<Size> }

pub type BadSnapshot = unknown_format | wrong_network | damaged | incomplete

BadSnapshot is Shown {
  fn text(self) -> Text {
    match self {
      :unknown_format => "these bytes aren't a snapshot in a format that this version knows"
      :wrong_network => "the snapshot was made for another network"
      :damaged => "the snapshot is damaged"
      :incomplete => "the snapshot's final layer hasn't arrived"
    }
  }
}

pub fn wrap(fingerprint: u32, layers: [List<u8>]) -> Snapshot {
  var bytes: List<u8> = [format], layer_ends = List<Size>(), checksum = fingerprint
  bytes.put_le32(fingerprint)
  for layer in layers {
    checksum = crc.crc32(checksum, layer)
    cursor.put_length_prefixed(edit bytes, layer)
    bytes.put_le32(checksum)
    layer_ends.push(bytes.size)
  }

  Snapshot { bytes, layer_ends }
}

// Returns the layers that have arrived whole, out of `layer_count`.
pub fn unwrap(bytes: [u8], fingerprint: u32, layer_count: Size) -> List<[u8]> fails BadSnapshot {
  claim never panics
  claim terminates
  claim if succeeds { result.size <= layer_count }

  var input = cursor.new(bytes), layers = List<[u8]>(), checksum = fingerprint
  {
    if input.u8() != format { fail BadSnapshot.unknown_format }
    if input.le32() != fingerprint { fail BadSnapshot.wrong_network }
    for _ in 0..layer_count {
      layer = input.length_prefixed()
      checksum = crc.crc32(checksum, layer)
      if input.le32() != checksum { fail BadSnapshot.damaged }
      layers.push(layer)
    }
  } catch cursor.Error(error) {
    if error.kind is :truncated { return layers }
    fail BadSnapshot.damaged
  }

  if not input.is_at_end() { fail BadSnapshot.damaged }
  layers
}
