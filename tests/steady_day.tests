// A day of steady rounds from 5,000 monitors that waver.

import airwave { Network, Round, Settings }
import ./phone { delivered }
import ./scenes { campaign, campaign_settings, wavering_readings }

fn ordinary(network: Network, number: Int) -> Round {
  Round.new(network, wavering_readings(number), campaign_settings, u64(number))
}

fn steady_after(network: Network, previous: Round) -> Round {
  number = previous.number + 1
  Round.steady(network, wavering_readings(Int(number)), campaign_settings, number, previous)
}

// Counts the monitors that have a value in both rounds, but not the same one.
fn changes(before: Round, after: Round) -> Int {
  var count = 0
  for monitor, value in after.values {
    if value is some(now) and before.values[monitor] is some(then) and now != then { count += 1 }
  }

  count
}

test "ordinary rounds flicker" {
  set_time_limit(120s)
  network = campaign()
  var sent = ordinary(network, 0), changed = 0, updates = 0
  for number in 1..=288 {
    round = ordinary(network, number)
    changed += changes(sent, round)
    updates += airwave.encode_update(network, sent, round).bytes.size
    sent = round
  }

  expect changed == 253_293
  expect updates == 193_870
}

test "steady rounds change far less, make smaller updates, and reach every phone alike" {
  set_time_limit(120s)
  network = campaign()
  first = ordinary(network, 0)
  at_first = delivered(network, none, first)
  var sent = copy first, following = copy at_first, changed = 0, updates = 0, fulls = 0
  for _ in 1..=288 {
    round = steady_after(network, sent)
    update = airwave.encode_update(network, sent, round).bytes
    full = airwave.encode_full(network, round).bytes
    following = airwave.receive(network, following, update)
    expect following == round
    expect airwave.receive(network, none, full) == round
    expect airwave.receive(network, at_first, airwave.encode_update(network, first, round).bytes)
      == round

    changed += changes(sent, round)
    updates += update.size
    fulls += full.size
    sent = round
  }

  expect changed == 29_600
  expect updates <= 120_000
  expect fulls <= 850_000
}

test "a sender that saves round 100 and opens it again goes on to write the same bytes" {
  set_time_limit(120s)
  network = campaign()
  var sent = ordinary(network, 0)
  for _ in 1..=100 { sent = steady_after(network, sent) }

  var restarted = Round.from_bytes(network, sent.to_bytes(network))
  for _ in 101..=288 {
    (round, again) = (steady_after(network, sent), steady_after(network, restarted))
    expect airwave.encode_update(network, restarted, again)
      == airwave.encode_update(network, sent, round)
    expect airwave.encode_full(network, again) == airwave.encode_full(network, round)
    sent = round
    restarted = again
  }
}

test "updates stay small when the values were kept from a much finer round" {
  network = campaign()
  (former, tolerance) = each((0, 10), (0, 50), (5, 50))
  settings = Settings { ..campaign_settings, tolerance: u32(tolerance) }
  first =
    Round.new(network, wavering_readings(0), Settings { ..settings, tolerance: u32(former) }, 0)
  round = Round.steady(network, wavering_readings(1), settings, 1, first)
  update = airwave.encode_update(network, first, round).bytes
  expect airwave.receive(network, first, update) == round
  expect update.size <= 400
}
