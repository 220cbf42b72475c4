import ./header { Header }
import ./left_out { write_slots, write_spikes }
import ./range_coder { Model, Writer }
import ./spikes { Spike }
import ../tests/scenes { small_city }

// A snapshot of three monitors that all read 50, apart from those that it lists.
fn forged(net: Network, offline: [Size], spikes: [Spike]) -> List<u8> {
  var writer = Writer.new(), model = Model.new()
  write_slots(edit writer, offline)
  write_spikes(edit writer, spikes, 50)
  for _ in 0..3 { writer.number(edit model, 0) }
  framing.wrap(
    net.fingerprint,
    [Header.new([50], 0, []).bytes() + writer.finish()],
    :snapshot,
  ).bytes
}

test "a spike or a dip at an offline monitor is refused" {
  (net, _) = small_city(3)
  slot = each(0..3)
  spike = Spike { slot, reading: 900 }
  expect decode(net, forged(net, [], [spike]))[net.layout.monitors[slot]] == 900
  expect decode(net, forged(net, [slot], []))[net.layout.monitors[slot]] is none
  expect decode(net, forged(net, [slot], [spike])) fails :damaged
  expect preview(net, forged(net, [slot], [spike])) fails :damaged
}

test "an offline monitor or a spike that's past the last slot is refused" {
  (net, _) = small_city(3)
  expect decode(net, forged(net, [1, 3], [])) fails :damaged
  expect decode(net, forged(net, [], [Spike { slot: 3, reading: 900 }])) fails :damaged
}
