// The bytes in which a network's layout is sent to phones. Numbers are LEB128 varints.
//
//   1 byte      the format, which is 0xA1
//   a number    how many layers there are, and then a number for the size of each
//   each slot   its monitor, a byte that counts its links, and then for each link:
//                 its slot less that of the link written before it, in zigzag form
//                 a byte for its weight, which isn't 0
//   4 bytes     the CRC-32 of all the above, lowest byte first

part proofs/layout_file

import crc
import cursor
import leb128
import ./layering { Layout }
import ./wavelet { Links, max_links }

const format: u8 = 0xA1

pub type BadNetwork = unknown_format | damaged

BadNetwork is Shown {
  fn text(self) -> Text {
    match self {
      :unknown_format => "these bytes aren't a network in a format that this version knows"
      :damaged => "the network is damaged or cut short"
    }
  }
}

pub fn encode(layout: Layout) -> List<u8> {
  var bytes = body(layout)
  bytes.put_le32(crc.crc32(0, bytes))
  bytes
}

// Tells one layout from another, so that a snapshot isn't read with the wrong one.
pub fn fingerprint(layout: Layout) -> u32 {
  claim never panics

  crc.crc32(0, body(layout))
}

fn body(layout: Layout) -> List<u8> {
  var bytes: List<u8> = [format], start = 0, previous = 0
  leb128.put(edit bytes, u64(layout.layer_ends.size))
  for end in layout.layer_ends {
    leb128.put(edit bytes, u64(end - start))
    start = end
  }

  for slot, links in layout.links {
    leb128.put(edit bytes, layout.monitors[slot])
    bytes.push(u8(links.count()))
    for k in 0..links.count() {
      leb128.put_zigzag(edit bytes, links.slots[k] - previous)
      bytes.push(links.weights[k])
      previous = links.slots[k]
    }
  }

  bytes
}

pub fn decode(bytes: [u8]) -> Layout fails BadNetwork {
  claim never panics
  claim if succeeds { has_each_once(result.monitors) }

  if bytes.first() is some(tag) and tag != format { fail :unknown_format }
  if bytes.size < 5 { fail :damaged }
  end = bytes.size - 4
  if crc.crc32(0, bytes[..end]) != bytes.load_le32(end) { fail :damaged }

  // Anyone can write a matching checksum, so what it covers is still checked.
  read_body(bytes[1..end]) catch cursor.Error(_) { fail BadNetwork.damaged }
}

fn read_body(bytes: [u8]) -> Layout {
  claim never panics
  claim if succeeds { has_each_once(result.monitors) }

  var input = cursor.new(bytes), layer_ends = List<Size>(), count = 0
  for _ in 0..input.varint_size() {
    invariant 0 <= count <= u32.max_value() and (layer_ends.last() else 0) == count

    // Each monitor takes some bytes, so a small file can't ask for a lot of memory.
    count += input.varint_size()
    if count > min(bytes.size, Int(u32.max_value())) { fail BadNetwork.damaged }
    layer_ends.push(count)
  }

  var monitors = List<u32>(), links = List<Links>(), previous = 0
  var is_seen = List.filled(count, false)
  for slot in 0..count {
    invariant monitors.size == slot and links.size == slot and is_seen.size == count
    invariant every monitor in monitors { monitor < count and is_seen[monitor] }
    invariant every i, own in links {
      own.is_before(i) and every target in own.slots { target < count }
    }

    monitor = input.varint_size()
    if monitor >= count or is_seen[monitor] { fail BadNetwork.damaged }
    is_seen[monitor] = true
    monitors.push(u32(monitor))
    links.push(read_links(edit input, slot, edit previous))
  }

  if layer_ends.is_empty() or not input.is_at_end() { fail BadNetwork.damaged }
  Layout { monitors, links, layer_ends }
}

fn read_links(edit input: cursor.Cursor, slot: Size, edit previous: Int) -> Links {
  proved require slot <= u32.max_value()
  claim never panics
  claim if succeeds {
    every target in result.slots { target < max(slot, 1) }
  }

  count = input.u8()
  if count > max_links { fail BadNetwork.damaged }

  var pairs = [(u32(0), u8(0)); max_links]
  for k in 0..count {
    invariant every pair in pairs { pair.0 < max(slot, 1) }

    target = input.zigzag_varint().checked_add(previous) else fail BadNetwork.damaged
    weight = input.u8()
    if not (0 <= target < slot) or weight == 0 { fail BadNetwork.damaged }
    pairs[k] = (u32(target), weight)
    previous = target
  }

  Links.of(pairs[..count])
}
