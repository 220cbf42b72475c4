# Notes

## Open questions about the spec
- **Must the start of another snapshot be `:damaged` too?** If a phone that has some layers is given another snapshot from its very first byte, it takes the format byte and the fingerprint for a layer's size. Until that many bytes have come, `decode` fails with `:incomplete`, and `preview` shows the layers that it had. No sender can change that on a released phone, and a new phone does the same.

## Rules that must always hold
1. After the final layer, every reading is within tolerance of what the monitor measured.
2. After the final layer, every reading is in its original warning category.
3. An offline monitor is never given a value, after any layer, and an online one always is.
4. An offline monitor is never used to predict another.
5. Adding the same amount to all readings leaves the unrounded details unchanged.
6. A later layer never takes back a reading that an earlier one settled, and a guess is never passed off as settled.
7. Damaged bytes, layers that are lost, repeated, swapped or from another round, or a snapshot for another network, never put a wrong value on a phone or crash it, and a snapshot that's cut short is never taken for a whole one.
8. Phones aren't updated when the sender is. So a change that would make a released phone read a snapshot or a network differently, or refuse it, needs a new format byte. A released phone reads every new snapshot just as a new phone does.
9. A spike or a dip is exact from the first layer on, and never predicts another monitor in a snapshot.

## Other rules that a user would notice
- A reading is a 32-bit whole number. The sender chooses the settings for each snapshot, and each snapshot stands alone, so missing one does no harm.
- A reading that equals a threshold is in the higher category. Thresholds may come in any order, or twice. `category` counts a repeated one twice, but snapshots are the same either way.
- No value that a phone shows, even a guess, is below the round's lowest reading or above its highest. So rounding never makes a reading negative.
- A spike is more than `spike_height` above at least two of its online peers, and three quarters of them. A dip is that far below them. A monitor's peers are up to six of the finest monitors that it's linked with, and both rules look at their measured readings, even if those are spikes or dips too.
- The other monitors are predicted and rounded just as if the spikes and dips were offline.
- `transform` leaves spikes and dips in, and predicts from the true readings. So its details are the ones that a snapshot rounds only at a tolerance of 0 and with no spikes or dips.
- When all of a monitor's links are offline, spikes or dips, the last usable monitor before it in the network's order predicts it.
- A monitor's links are chosen from the 12 nearest coarser ones. Among monitors at the very same position, those with the closest numbers count as the nearest.
- The first layer has at most 32 monitors, so a network of that size or less has just one layer.
- Adding, moving or removing a monitor needs a new network. A phone that still has the old one gets `:wrong_network`, unless the layers and links came out the same, as they may after a small move. Building it again with another version of this package may change them, so save its bytes.
- The same network, readings and settings give the same bytes. Rounds that differ by less than the tolerance may too, and are then one snapshot, whose layers can be mixed.
- Once a damaged layer has arrived, `preview` fails, even if the layers before it are sound.
- A layer whose size is damaged may look as if it were still arriving. `decode` then fails with `:incomplete`, and `preview` shows the layers before it.
- A whole layer with no bytes fails with `:damaged`, even in a snapshot that the first release saved. Released phones still accept one, so no layer that's sent is empty or ends in a 0 byte.
- A network has at most 2^32 - 1 monitors.
