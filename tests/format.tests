// Phones aren't updated when the sender is. If a change alters what these bytes decode to, it needs
// a new format byte. A round trip can't see that, since both sides change together.

import airwave { Network, Round, Settings }
import codec
import ../src/layout_file
import ../src/layering { Layout }
import ../src/wavelet { Links }
import ./phone { message_previews }
import ./scenes { street_grid }

const layout = Layout {
  monitors: [3, 0, 6, 1, 2, 4, 5],
  links: [
    Links.of([]),
    Links.of([(0, 255)]),
    Links.of([(0, 255), (1, 30)]),
    Links.of([(1, 255), (0, 100)]),
    Links.of([(0, 255), (1, 90)]),
    Links.of([(0, 255), (2, 80)]),
    Links.of([(2, 255), (0, 120)]),
  ],
  layer_ends: [3, 7],
}

test "a released snapshot keeps its meaning, and today's adds only a stamp" {
  network = Network.from_bytes(layout_file.encode(layout))
  settings = Settings { tolerance: 5, thresholds: [91], spike_height: 300 }
  bytes = airwave.encode(network, [70, 92, 2_500, 88, none, 140, 161], settings).bytes
  expect codec.hex(bytes)
    == "a20a50d80713058c015b12011570a494da8ed6a2244e73c9380180484401829775f7a6"
  released = codec.from_hex("a20a50d8070e058c015b12011570a494da8ed6a0eef02aee01820ee8e896")
    else panic("it's hex")

  // Worked by hand: 88 is the base, and the step is 11. Monitor 1 is predicted as 75, and rounds to
  // 97. Monitor 0 rounds to 66, which is raised to the lowest reading.
  expect airwave.decode(network, bytes) == [70, 97, 2_500, 88, none, 138, 161]
  expect airwave.decode(network, released) == [70, 97, 2_500, 88, none, 138, 161]
}

test "messages keep their bytes and their meaning" {
  network = Network.from_bytes(layout_file.encode(layout))
  settings = Settings { tolerance: 5, thresholds: [91], spike_height: 300 }
  base = Round.new(network, [70, 92, 2_500, 88, none, 140, 161], settings, 5)
  round = Round.new(network, [81, 110, 100, 99, none, 150, 172], settings, 7)
  full = airwave.encode_full(network, base)
  update = airwave.encode_update(network, base, round)
  expect codec.hex(full.bytes)
    == "a40a50d807150500058c015b12011570a494da8ed69de8c9546b50ddc4149d01664d912c8e"
  expect codec.hex(update.bytes)
    == "a40a50d8071d0702948eddc78ce5a5b1ea01a2010105a2015b12010a0bd82f25a6b8801db1dd940194b809f246"

  // Worked by hand: the first layer's monitors go from 88, 70 and 161 to 99, 81 and 172. So
  // monitors 1 and 5 are guessed to rise by 11 too, from 91 and 143. Monitor 2 was a spike, and is
  // guessed from its links' new values: (255 * 99 + 90 * 81) / 345.
  expect message_previews(network, base, update)[0].shown.estimates
    == [:settled(81), :guess(102), :guess(94), :settled(99), :offline, :guess(154), :settled(172)]
  expect airwave.receive(network, base, update.bytes).values == [81, 110, 99, 99, none, 154, 172]
}

// The reader from before there were steady rounds gives the same values for these bytes.
test "a steady round is sent in the format that phones already read" {
  network = street_grid()
  settings = Settings { tolerance: 10, thresholds: [91], spike_height: 300 }
  base = Round.new(network, List.filled_by(300, i => some(i32(80 + i / 100 * 25))), settings, 5)
  readings = List.filled_by(300, i => some(i32(88 + i / 100 * 30)))
  round = Round.steady(network, readings, settings, 6, base)
  full = airwave.encode_full(network, round).bytes
  update = airwave.encode_update(network, base, round).bytes
  expect codec.hex(full)
    == "a4a3b6e34516060005a8014004010102337c8d1fa45760b110a98ac0f323d8890635c5b1ec3e40da85ccee06072c6111b63c39d33cfe0a0302e4cc82d098252ec079babf790c13199ded8c0ff2f1fabb9c8e10f30825"
  expect codec.hex(update)
    == "a4a3b6e3451f06019a8cccb1a29f98b42ca8010005a8014004010101e66031ce4b4ecad8586f2e8a7f020033c476bac003001240ef521e35041b8c45c0dac4cf3b04000029c083c740dc"

  // Worked by hand: the base has 84, 105 and 126, and only 84 is within 10 of its reading. With a
  // step of 11, 118 rounds to 121, and 148 to 143.
  values = List.filled_by(300, i => some(i32([84, 121, 143][i / 100])))
  expect airwave.receive(network, none, full).values == values
  expect airwave.receive(network, base, update).values == values
}
