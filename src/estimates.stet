// What a phone shows of a snapshot or a message whose layers may not all have arrived.

part proofs/estimates

import ./contents { Contents }
import ./network { Network }
import ./promises
import ./spikes

// What a phone knows of a monitor.
pub type Estimate =
  | offline
  | guess(i32)    // It's only predicted from coarser layers, so it may be far off.
  | settled(i32)  // It's within the tolerance and in the right category, and won't change.
  | spike(i32)    // It's the exact reading, which is far above or far below those around it.

// The city as it looks after the first `layers` layers. With `is_final`, there are no guesses.
pub data Preview { layers: Size, is_final: Bool, estimates: List<Estimate> }

pub fn preview_of(net: Network, contents: Contents, layers: Size) -> Preview {
  proved require contents.is_sound(net.monitor_count()), 0 < layers <= net.layer_count()

  estimates = estimates_of(net, contents, net.layout.layer_ends[layers - 1])
  Preview { layers, is_final: layers == net.layer_count(), estimates }
}

// The slots from `settled_end` on have only been predicted.
fn estimates_of(net: Network, contents: Contents, settled_end: Size) -> List<Estimate> {
  proved require contents.is_sound(net.monitor_count())
  claim never panics
  claim terminates
  claim result.size == net.monitor_count()
  claim every monitor, estimate in result {
    estimate == estimate_at(contents, net.slots[monitor], settled_end)
  }

  var estimates = net.slots.map(slot => estimate_of(contents.values[slot], slot < settled_end))
  for at, spike in contents.outline.spikes {
    invariant estimates.size == net.monitor_count()
    invariant every monitor, slot in net.slots {
      if spikes.reading_at(contents.outline.spikes[..at], slot) is some(reading) {
        estimates[monitor] == :spike(reading)
      } else {
        estimates[monitor] == estimate_of(contents.values[slot], slot < settled_end)
      }
    }

    estimates[net.layout.monitors[spike.slot]] = :spike(spike.reading)
  }

  estimates
}

fn estimate_of(value: i32?, is_settled: Bool) -> Estimate {
  number = value else return :offline
  if is_settled { :settled(number) } else { :guess(number) }
}
