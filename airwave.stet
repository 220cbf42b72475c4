// Compresses the readings of irregularly placed air quality monitors.
//
// A reading is a whole number, in any unit, and none stands for a monitor that's offline.

pub module

import ./src/layout_file
import ./src/nearest
import ./src/network as networks
import ./src/wavelet

pub type Position = nearest.Position
pub type Network = networks.Network
pub type Placement = networks.Placement
pub type Link = networks.Link
pub type Coefficient = wavelet.Coefficient
pub type Detail = wavelet.Detail

pub type WrongCount = networks.WrongCount
pub type TooManyMonitors = networks.TooManyMonitors
pub type BadNetwork = layout_file.BadNetwork

// Returns a reading's warning category, counting from 0. Each threshold is the lowest reading of
// a category.
pub fn category(thresholds: [i32], reading: i32) -> Size {
  thresholds.count(threshold => threshold <= reading)
}
