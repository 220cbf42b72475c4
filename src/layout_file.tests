import ./layering
import ./nearest { Position }
import ../tests/mishaps { flipped }
import ../tests/scenes { street_positions }

const sample = Layout {
  monitors: [2, 0, 1],
  links: [Links.of([]), Links.of([(0, 255)]), Links.of([(1, 255), (0, 40)])],
  layer_ends: [2, 3],
}

const sample_body: List<u8> = [0xA1, 2, 2, 1, 2, 0, 0, 1, 0, 255, 1, 2, 2, 255, 1, 40]

fn sealed(body: [u8]) -> List<u8> { concat([body, crc.crc32(0, body).le_bytes()]) }

test "a layout's bytes, worked by hand" {
  expect encode(sample) == sealed(sample_body)
  expect decode(sealed(sample_body)) == sample
}

test "a layout reads back as it was written" (positions: List<Position>) {
  layout = layering.lay_out(positions, [])
  expect decode(encode(layout)) == layout
}

test "a file that's cut short or has a flipped bit is refused" {
  bytes = encode(sample)
  for size in 0..bytes.size { expect decode(bytes[..size]) fails :damaged }
  for bit in 8..8 * bytes.size { expect decode(flipped(bytes, bit)) fails :damaged }

  expect decode("<html>") fails :unknown_format
}

test "an impossible layout is refused, even with the right checksum" {
  (at, byte) = each(
    (2, 100),  // It has more monitors than bytes.
    (4, 3),    // A monitor doesn't exist.
    (6, 2),    // A monitor comes twice.
    (7, 7),    // A slot has too many links.
    (8, 2),    // A slot is linked to itself.
    (8, 1),    // A link is before the first slot.
    (9, 0),    // A link has no weight.
  )

  var changed = copy sample_body
  changed[at] = u8(byte)
  expect decode(sealed(changed)) fails :damaged
  expect decode(sealed(sample_body + [0])) fails :damaged
  expect decode(sealed([format, 0])) fails :damaged
}

test "the fingerprint covers the whole of a large layout" {
  layout = layering.lay_out(street_positions(1_000), [])
  var monitors = copy layout.monitors
  var links = copy layout.links
  var layer_ends = copy layout.layer_ends
  slot = each(2, 500, 999)
  match each(0..4) {
    0 => monitors.swap(slot - 1, slot)
    1 => links[slot].weights[0] -= 1
    2 => links[slot].slots[0] ^= 1
    else => layer_ends[layer_ends.size - 2] += 1
  }

  expect fingerprint(Layout { monitors, links, layer_ends }) != fingerprint(layout)
}
