// Spoils bytes, by accident or on purpose.

import airwave { Network }
import random
import ../src/framing { Format }

pub fn flipped(bytes: [u8], bit: Size) -> List<u8> {
  var changed = bytes.list()
  changed[bit / 8] ^= u8(1) << (bit % 8)
  changed
}

// Changes one layer, and writes checksums that match.
pub fn forged(network: Network, bytes: [u8], format: Format, edit rng: random.Rng) -> List<u8> {
  sound = framing.unwrap(bytes, network.fingerprint, network.layer_count(), format)
  var layers = sound.map(layer => layer.list())
  edit layer = layers[rng.below(layers.size)]
  at = rng.below(layer.size)
  match rng.below(3) {
    0 => layer[at] = u8(rng.below(256))
    1 => layer = layer[..at] + rng.bytes(rng.below(40))
    else => layer = layer[..at] + List.filled(rng.below(12), u8(255)) + layer[at..]
  }

  framing.wrap(network.fingerprint, layers, format).bytes
}
