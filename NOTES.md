# Notes

## Rules that must always hold
They hold for snapshots, full messages and updates alike, and for steady rounds as well as ordinary ones. A message is judged by its own round's readings and settings.

1. After the final layer, every reading is within tolerance of what the monitor measured, and in its original warning category. That's so however many updates came before, and however long a steady round has kept a value.
2. An offline monitor is never given a value, after any layer, and an online one always is. A spike or a dip is exact from the first layer on.
3. An offline monitor, a spike or a dip never predicts another monitor, even by its value in an update's base. Nor does the old value of a monitor that was a spike or a dip in the base.
4. Adding the same amount to all readings leaves the unrounded details unchanged.
5. A later layer never takes back a reading that an earlier one settled, and a guess is never passed off as settled.
6. Damaged bytes, layers that are lost, repeated, swapped or from another round, or bytes for another network, never put a wrong value on a phone or crash it. Bytes that are cut short are never taken for whole ones, and a saved round that's damaged or cut short is refused.
7. Phones aren't updated when the sender is. So a released phone reads every new snapshot just as a new phone does, and a change that would make it read a snapshot or a network differently, or refuse it, needs a new format byte. A phone that reads ordinary rounds reads steady ones, and needs no previous round to do so.
8. A snapshot is never read as a message, or a message as a snapshot, even by a released phone. Both fail as an unknown format.
9. However a phone reaches a round, it holds exactly the round that the sender and every other phone do. A saved round opens as the very round that was saved.
10. A stale message, or an update for another base, never puts a value on a phone. Any other sound full message for its network is accepted. A message is only stale if the phone holds a round of that network whose number is as high or higher.
11. On a map that's drawn by `map_values`, a monitor that has a value in both the held round and the new one changes at most once during a download, and never if its value was kept from the held round.
12. The order of the past rounds never changes a network. Nor does adding the same amount to one past round's readings.

## Other rules that a user would notice

### Networks
- A network has at most 2^32 - 1 monitors. Its first layer has at most 32, so a network of that size or less has just one layer.
- A monitor's links are chosen from the 12 nearest coarser ones. Among monitors at the very same position, those with the closest numbers count as the nearest.
- Adding, moving or removing a monitor needs a new network. Building one again with another version of this package may change its layers and links, so save its bytes.

### Values
- A reading is a 32-bit whole number, and the sender chooses the settings for each snapshot or round.
- A reading that equals a threshold is in the higher category. Thresholds may come in any order, or twice. `category` counts a repeated one twice, but the bytes that are sent are the same either way.
- A spike is more than `spike_height` above at least two of its online peers, and three quarters of them. A dip is that far below them. A monitor's peers are up to six of the finest monitors that it's linked with, and both rules look at their measured readings, even if those are spikes or dips too.
- `transform` leaves spikes and dips in, and predicts from the true readings. So its details are the ones that a snapshot rounds only at a tolerance of 0 and with no spikes or dips.
- An ordinary round's value is the multiple of 2 × tolerance + 1 that's nearest to the reading, moved just enough to stay in the reading's category and the round's range.
- In a steady round, a former spike's or dip's value is kept like any other, and then counts as the monitor's new value.
- In an update, a monitor's guess is its value in the base, plus the weighted mean of its links' changes. If no link has a usable value in both rounds, the last monitor before it that has stands in, and with none it's unchanged. The guess is kept within the range of the monitors that aren't spikes or dips. A monitor that was offline, a spike or a dip in the base is guessed from its links' new values, as in a full message.

### When two things are the same
- The same network, readings, settings and number give the same bytes, and of a steady round's previous one only the values matter. Readings that differ by less than the tolerance may give the same snapshot too, whose layers can then be mixed.
- Two rounds with the same number, values and settings may be different bases, if they were made from different readings. A steady round doesn't record its thresholds, or always its tolerance, so two with other settings but the same values may be one round.

### Failures
- Making a steady round fails on the wrong count of readings, then if the previous round is another network's, and then if its number isn't lower. Making an update also looks at the networks before the numbers. An update that's both stale and for another base fails as stale.
- Once a damaged layer has arrived, a preview fails, even if the layers before it are sound. But a layer whose size is damaged, or the start of another snapshot or message, may look like a layer that's still arriving. Reading it whole then fails with `:incomplete`, and a preview shows the layers before it.
- A whole layer with no bytes fails with `:damaged`. Released phones still accept one, so no layer that's sent is empty or ends in a 0 byte.

### Speed
- Making or reading a message takes at most five times as long as a snapshot. With up to 100 thresholds, making a steady round takes at most five times as long as making an ordinary one.
