// Snapshots of 300 monitors that the first release wrote, which phones in the field can read. They
// reach the parts of the format that the small one in format.tests can't: every model, numbers of
// many widths, and learning that has slowed down.
//
// If one of these fails, don't write the files again. The change needs a new format byte.

import airwave { Network, Round, Settings }
import crc
import ../src/framing

const network_file: [u8] = embed "released/network.bin"
const smoke_file: [u8] = embed "released/smoke.txt"
const files = embed "released/"

const warnings: List<i32> = [91, 355, 555, 1255, 2255]

// `shown` is the CRC-32 of all that a phone shows after each layer, guesses included.
table Sample | tolerance: u32 | spike_height: u32 | shown: u32 {
  exact      | 0              | 200               | 0x51d5_93be
  rounded    | 10             | 200               | 0xf518_16da
  outage     | 10             | 200               | 0x8ab8_a676
  banded     | 40             | 200               | 0xe659_81ee
  steep      | 0              | 1_400             | 0x6638_dc54
  wild       | 1              | 1_000_000         | 0x5495_b045
}

// Each sample is made from the same readings, of a city with a cloud of smoke. A dash is offline.
fn Sample.readings(self) -> List<i32?> {
  smoke = smoke_file.words().map(word => word.to_int())
  List.filled_by(smoke.size, monitor => {
    reading = try smoke[monitor]
    match self {
      :exact | :rounded | :banded => i32(reading)
      :outage => if monitor % 5 == 0 { i32(reading) } else { none }
      :steep => i32(13 * reading)
      :wild => i32((reading - 150) * (1 << (monitor % 20)))
    }
  })
}

fn Sample.settings(self) -> Settings {
  // These bands are narrower than a bin, so a reading may cross several.
  thresholds = if self is :banded { List.filled_by(40, i => i32(17 * i)) } else { warnings }
  Settings { tolerance: @tolerance, thresholds, spike_height: @spike_height }
}

fn released(name: Str) -> [u8] {
  (files.first_where(file => file.0 == "{name}.bin") else panic("there's no file for {name}")).1
}

test "a released network keeps its bytes and its fingerprint" {
  network = Network.from_bytes(network_file)
  expect network.to_bytes() == network_file
  expect network.fingerprint == 0xcdcb_e042
}

test "today's sender writes the released layers, but for the stamp that ends the first" {
  sample = each(Sample.all.filter(sample => sample is not :wild))
  network = Network.from_bytes(network_file)
  bytes = airwave.encode(network, sample.readings(), sample.settings()).bytes
  written = framing.unwrap(bytes, network.fingerprint, network.layer_count(), :snapshot)
  saved =
    framing.unwrap(released(sample.name), network.fingerprint, network.layer_count(), :snapshot)
  expect written[1..] == saved[1..]

  // A stream's last byte is rounded off, so the stamp changes it.
  expect written[0].starts_with(saved[0][..saved[0].size - 1])
  expect written[0].size <= saved[0].size + 6
  expect checksum_of_previews(bytes) == sample.shown
}

// The first release's sender left this sample's dips in. Its phone, given today's bytes, showed
// this.
test "today's sender writes dips in a way that a released phone can read" {
  sample = Sample.wild
  snapshot = airwave.encode(Network.from_bytes(network_file), sample.readings(), sample.settings())
  expect crc.crc32c(0, snapshot.bytes) == 0x3246_842e
  expect checksum_of_previews(snapshot.bytes) == 0xa114_19cd
}

test "today's phone shows what a released one does, after every layer" {
  sample = each(Sample.all)
  expect checksum_of_previews(released(sample.name)) == sample.shown
}

test "today's phone refuses the layers with no bytes that the first release sent" {
  network = Network.from_bytes(network_file)
  expect airwave.decode(network, released("empty_layers")) fails :damaged
  expect airwave.preview(network, released("empty_layers")) fails :damaged
}

test "today's sender and phone show what released ones did of a round that had empty layers" {
  settings = Settings { tolerance: 150, thresholds: [], spike_height: 200 }
  snapshot = airwave.encode(Network.from_bytes(network_file), Sample.exact.readings(), settings)
  expect checksum_of_previews(snapshot.bytes) == 0x32f3_4f2e
}

test "today's phone reads the single 0 that later senders wrote in place of an empty layer" {
  network = Network.from_bytes(network_file)

  // The two layers between these are the empty ones.
  bytes = released("empty_layers")
  padded: List<List<u8>> = [bytes[6..42], [0], [0], bytes[57..59]]
  expect checksum_of_previews(framing.wrap(network.fingerprint, padded, :snapshot).bytes)
    == 0x32f3_4f2e
}

// These come from the first sender of messages. A saved round is a full message, so it's pinned
// too.
test "the messages between the released samples keep their bytes" {
  network = Network.from_bytes(network_file)
  var rounds = List<Round>(), checksum = u32(0)
  for sample in Sample.all {
    round = Round.new(network, sample.readings(), sample.settings(), u64(Int(sample)))
    checksum = crc.crc32c(checksum, airwave.encode_full(network, round).bytes)
    for base in rounds {
      update = airwave.encode_update(network, base, round).bytes
      expect airwave.receive(network, base, update) == round
      checksum = crc.crc32c(checksum, update)
    }

    rounds.push(round)
  }

  expect checksum == 0x965b_7810
}

fn checksum_of_previews(bytes: [u8]) -> u32 {
  network = Network.from_bytes(network_file)
  var checksum = u32(0), layers = 0
  for size in 0..=bytes.size {
    shown = airwave.preview(network, bytes[..size]) else continue
    if shown.layers == layers { continue }
    layers = shown.layers
    for estimate in shown.estimates { checksum = crc.crc32(checksum, words_for(estimate)) }
  }

  expect layers == network.layer_count()
  checksum
}

fn words_for(estimate: airwave.Estimate) -> Text {
  match estimate {
    :offline => "offline;"
    :guess(value) => "guess {value};"
    :settled(value) => "settled {value};"
    :spike(value) => "spike {value};"
  }
}
