const layers: List<List<u8>> = [[1, 2, 3], [0], [4]]

fn wrapped(sent: [List<u8>]) -> Framed { wrap(77, sent, :snapshot) }

fn unwrapped(bytes: [u8]) -> List<List<u8>> {
  unwrap(bytes, 77, 3, :snapshot).map(layer => layer.list())
}

test "each cut gives just the layers that are whole" {
  snapshot = wrapped(layers)
  expect snapshot.layer_ends == [13, 19, 25]
  for size in 0..=25 {
    whole = snapshot.layer_ends.count(end => end <= size)
    expect unwrapped(snapshot.bytes[..size]) == layers[..whole]
  }
}

test "other bytes, another network's snapshot and extra bytes are refused" {
  expect unwrapped("<html>") fails :unknown_format
  expect unwrapped(wrap(78, layers, :snapshot).bytes) fails :wrong_network
  expect unwrapped(wrapped(layers).bytes + [0]) fails :damaged
}

test "a layer with no bytes is refused as soon as it's whole" {
  empty = each(0..3)
  var sent = copy layers
  sent[empty] = []
  snapshot = wrapped(sent)
  end = snapshot.layer_ends[empty]
  expect unwrapped(snapshot.bytes[..end - 1]) == layers[..empty]
  for size in end..=snapshot.bytes.size { expect unwrapped(snapshot.bytes[..size]) fails :damaged }
}

test "a download that resumes in a newer snapshot is refused" {
  newer = wrapped([[9, 9, 9], [0], [4]])
  expect unwrapped(concat([wrapped(layers).bytes[..13], newer.bytes[13..]])) fails :damaged
}

// Earlier senders wrote layers that today's doesn't, so these may be any at all.
test "whatever the layers, a download that resumes anywhere gives only those that were sent" (
  drawn: [List<u8>; 3],
) {
  sent = drawn.map(layer => layer.first_items(8).list())
  bytes = wrapped(sent).bytes
  has_empty_layer = sent.any(layer => layer.is_empty())
  for stop in 0..=bytes.size {
    for resume in 0..=bytes.size {
      // An empty layer that's lost leaves no trace, which is why no supported sender writes one.
      if has_empty_layer and resume > stop { break }
      received = bytes[..stop] + bytes[resume..]
      for size in stop..=received.size {
        found = unwrapped(received[..size]) catch _ { break }
        expect found == sent[..found.size]
      }
    }
  }
}

test "neither format is read as the other, even if its opening bytes are the other's" {
  (format, other) = each((Format.snapshot, Format.message), (Format.message, Format.snapshot))
  bytes = wrap(77, layers, format).bytes
  expect unwrap(bytes, 77, 3, format).map(layer => layer.list()) == layers
  expect unwrap(bytes, 77, 3, other) fails :unknown_format
  expect unwrap([other.byte] + bytes[1..], 77, 3, other) fails :damaged
}

expect "{Framed { bytes: [162, 7], layer_ends: [2] }}"
  == "Snapshot \{ bytes: [162, 7], layer_ends: [2] }"
