const layers: List<List<u8>> = [[1, 2, 3], [], [4]]

fn unwrapped(bytes: [u8]) -> List<List<u8>> { unwrap(bytes, 77, 3).map(layer => layer.list()) }

test "each cut gives just the layers that are whole" {
  snapshot = wrap(77, layers)
  expect snapshot.layer_ends == [13, 18, 24]
  for size in 0..=24 {
    whole = snapshot.layer_ends.count(end => end <= size)
    expect unwrapped(snapshot.bytes[..size]) == layers[..whole]
  }
}

test "other bytes, another network's snapshot and extra bytes are refused" {
  expect unwrapped("<html>") fails :unknown_format
  expect unwrapped(wrap(78, layers).bytes) fails :wrong_network
  expect unwrapped(wrap(77, layers).bytes + [0]) fails :damaged
}

test "a download that resumes in a newer snapshot is refused" {
  newer = wrap(77, [[9, 9, 9], [], [4]])
  expect unwrapped(concat([wrap(77, layers).bytes[..13], newer.bytes[13..]])) fails :damaged
}
