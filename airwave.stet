// Compresses the readings of irregularly placed air quality monitors.
//
// A reading is a whole number, in any unit, and none stands for a monitor that's offline.

pub module

import ./src/contents
import ./src/display
import ./src/estimates
import ./src/layout_file
import ./src/message
import ./src/nearest
import ./src/network as networks
import ./src/promises
import ./src/round as rounds
import ./src/snapshot
import ./src/wavelet

pub type Position = nearest.Position
pub type Network = networks.Network
pub type Placement = networks.Placement
pub type Link = networks.Link
pub type Coefficient = wavelet.Coefficient
pub type Detail = wavelet.Detail
pub type Settings = contents.Settings
pub type Snapshot = snapshot.Snapshot
pub type Preview = estimates.Preview
pub type Estimate = estimates.Estimate
pub type Round = rounds.Round
pub type Message = message.Message
pub type MessagePreview = message.MessagePreview

pub type WrongCount = networks.WrongCount
pub type TooManyMonitors = networks.TooManyMonitors
pub type BadNetwork = layout_file.BadNetwork
pub type BadSnapshot = snapshot.BadSnapshot
pub type BadMessage = message.BadMessage
pub type BadRound = message.BadRound
pub type BadPrevious = rounds.BadPrevious
pub type BadSavedRound = rounds.BadSavedRound

// Compresses one round of readings, which are in the order of the network's positions.
pub fn encode(network: Network, readings: [i32?], settings: Settings) -> Snapshot fails WrongCount {
  claim never panics
  claim terminates
  claim fails == (readings.size != network.monitor_count())

  snapshot.encode(network, readings, settings)
}

// Reads a whole snapshot. Each reading is within the tolerance and in its original category, and
// each offline monitor is none.
pub fn decode(network: Network, bytes: [u8]) -> List<i32?> fails BadSnapshot {
  claim never panics
  claim terminates

  snapshot.decode(network, bytes)
}

// Reads as much of a snapshot as has arrived, which may end anywhere. Returns none until the first
// layer is whole. Call it again, with all the bytes so far, as more arrive.
pub fn preview(network: Network, bytes: [u8]) -> Preview? fails BadSnapshot {
  claim never panics
  claim terminates

  // Whatever the bytes, no monitor that's shown as offline, a spike or a dip predicts another.
  claim if succeeds and result is some(shown) {
    promises.guesses_are_predicted(network, shown.estimates)
  }

  snapshot.preview(network, bytes)
}

// Makes a message from which any phone can get the round, whatever it holds.
pub fn encode_full(network: Network, round: Round) -> Message fails BadRound {
  claim never panics
  claim terminates

  message.encode_full(network, round)
}

// Makes a message from which a phone that holds `base` can get the round. The base has to be an
// earlier round of the same network, and may have other settings.
pub fn encode_update(network: Network, base: Round, round: Round) -> Message fails BadRound {
  claim never panics
  claim terminates

  message.encode_update(network, base, round)
}

// Reads a whole message, given the round that the phone holds, and returns the one to hold next.
// A held round of another network counts as none.
pub fn receive(network: Network, held: Round?, bytes: [u8]) -> Round fails BadMessage {
  claim never panics
  claim terminates

  // Whatever the bytes, a phone never goes back to an older round of its network.
  claim if succeeds { not promises.is_stale(network, held, result.number) }

  message.receive(network, held, bytes)
}

// Reads as much of a message as has arrived, as `preview` does of a snapshot.
pub fn preview_message(network: Network, held: Round?, bytes: [u8]) -> MessagePreview?
    fails BadMessage {
  claim never panics
  claim terminates
  claim if succeeds and result is some(found) { not promises.is_stale(network, held, found.number) }

  message.preview(network, held, bytes)
}

// Returns each monitor's value for a map that doesn't flicker. It's the preview's, except that a
// value in the held round is shown in place of a guess. With no preview, it's the held round's. A
// held round of another network counts as none.
pub fn map_values(network: Network, held: Round?, preview: MessagePreview?) -> List<i32?>
    fails WrongCount {
  claim never panics
  claim terminates
  claim fails == (preview is some(found) and found.shown.estimates.size != network.monitor_count())
  claim if succeeds {
    result.size == network.monitor_count() and every monitor, value in result {
      former = promises.held_value(network, held, monitor)
      if preview is some(found) {
        match found.shown.estimates[monitor] {
          :offline => value is none
          :guess(guess) => if former is none { value == guess } else { value == former }
          :settled(known) | :spike(known) => value == known
        }
      } else {
        value == former
      }
    }
  }

  display.map_values(network, held, preview)
}

// Returns a reading's warning category, counting from 0. Each threshold is the lowest reading of
// a category.
pub fn category(thresholds: [i32], reading: i32) -> Size {
  thresholds.count(threshold => threshold <= reading)
}
