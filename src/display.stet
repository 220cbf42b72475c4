// Chooses what an app's map shows while a message downloads.
//
// A first layer can't tell one monitor's rise from a district's, so a guess may move a monitor that
// hasn't changed. The map keeps the value that it has until the new one is known.

import ./estimates { Estimate }
import ./message { MessagePreview }
import ./network { Network, WrongCount }
import ./round { Round, own_round }

pub fn map_values(net: Network, held: Round?, preview: MessagePreview?) -> List<i32?>
    fails WrongCount {
  count = net.monitor_count()
  var values = if own_round(net, held) is some(round) {
    copy round.values
  } else {
    List<i32?>.filled(count, none)
  }

  estimates = (preview else return values).shown.estimates
  if estimates.size != count { fail WrongCount { expected: count, actual: estimates.size } }
  for monitor, estimate in estimates { values[monitor] = on_map(estimate, values[monitor]) }

  values
}

fn on_map(estimate: Estimate, held: i32?) -> i32? {
  match estimate {
    :offline => none
    :guess(guess) => held else guess
    :settled(value) | :spike(value) => value
  }
}
