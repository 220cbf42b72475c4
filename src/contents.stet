// What a snapshot or a message says, apart from how it's written (see layers.stet).

part proofs/contents

import ./header { Header }
import ./left_out { are_slots, offline_slots }
import ./network { Network }
import ./promises { is_faithful }
import ./rounding { max_thresholds }
import ./spikes { Spike, are_in_order, find_spikes, has_slot }

pub data Settings {
  // How far a reading may move. At 0, nothing is lost.
  tolerance: u32,

  // The lowest reading of each warning category but the first, in any order.
  thresholds: List<i32>,

  // A reading that's more than this above its neighbors is a spike, and one that far below them is
  // a dip. Either is sent exactly, in the first layer, and isn't used to predict others. Set it
  // well above their everyday differences.
  spike_height: u32,
}

// What the first layer says before any details. `spikes` has the dips too.
pub data Outline { header: Header, offline: List<Size>, spikes: List<Spike> }

// A slot's value is none if it's left out of the transform, as offline, a spike or a dip.
pub data Contents { outline: Outline, values: List<i32?> }

// Takes the readings in the order of the slots, and leaves the spikes and dips out of the values.
// Nothing is rounded yet.
pub fn sort_out(net: Network, take readings: List<i32?>, settings: Settings) -> Contents {
  proved require readings.size == net.monitor_count()
  claim never panics
  claim terminates
  claim result.outline.can_be_written()
    and result.is_sound(readings.size)
    and result.outline.suits(settings)
    and result.outline.leaves_out(readings)
  claim every slot, value in result.values { value is none or value == readings[slot] }
  claim result.has_range_of(readings)

  offline = offline_slots(readings)
  spikes = find_spikes(net.peers, readings, settings.spike_height)
  var values = readings
  for spike in spikes { values[spike.slot] = none }

  spike_readings = spikes.map(spike => spike.reading)
  header = Header.new(values, settings.tolerance, settings.thresholds, spike_readings)
  Contents { outline: Outline { header, offline, spikes }, values }
}

// Puts the values in the order of the monitors, with the spikes and dips on top.
pub fn readings_of(net: Network, contents: Contents) -> List<i32?> {
  proved require contents.is_sound(net.monitor_count())
  claim never panics
  claim terminates
  claim result.size == net.monitor_count()
  claim every monitor, reading in result { reading == contents.reading_at(net.slots[monitor]) }

  var readings = net.slots.map(slot => contents.values[slot])
  for at, spike in contents.outline.spikes {
    invariant readings.size == net.monitor_count()
    invariant every monitor, slot in net.slots {
      readings[monitor]
        == (spikes.reading_at(contents.outline.spikes[..at], slot) else contents.values[slot])
    }

    readings[net.layout.monitors[spike.slot]] = spike.reading
  }

  readings
}
