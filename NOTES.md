# Notes

## Open questions about the spec
Should positions count in telling networks apart? They don't, since networks with no history have to keep their bytes. So if a monitor is moved or replaced, and the layers and links come out the same, it's still the same network for rules 16 and 17, and its numbers can't start afresh.

## Rules that must always hold
Rules 1 to 4 and 6 to 9 hold for snapshots, full messages and updates alike, and for steady rounds as well as ordinary ones. A message is judged by its own round's readings and settings, however many updates came before it.

1. After the final layer, every reading is within tolerance of what the monitor measured.
2. After the final layer, every reading is in its original warning category.
3. An offline monitor is never given a value, after any layer, and an online one always is.
4. An offline monitor is never used to predict another, even by its value in an update's base.
5. Adding the same amount to all readings leaves the unrounded details unchanged.
6. A later layer never takes back a reading that an earlier one settled, and a guess is never passed off as settled.
7. Damaged bytes, layers that are lost, repeated, swapped or from another round, or a snapshot for another network, never put a wrong value on a phone or crash it, and a snapshot that's cut short is never taken for a whole one.
8. Phones aren't updated when the sender is. So a change that would make a released phone read a snapshot or a network differently, or refuse it, needs a new format byte. A released phone reads every new snapshot just as a new phone does.
9. A spike or a dip is exact from the first layer on, and never predicts another monitor, even by its value in an update's base. Nor does the old value of a monitor that was a spike or a dip in the base.
10. However a phone reaches a round, it holds exactly the values that the sender and every other phone do.
11. A stale message, or an update for another base, never puts a value on a phone.
12. A snapshot is never read as a message, or a message as a snapshot, even by a released phone. Both fail as an unknown format.
13. A saved round opens as the very round that was saved. Saved bytes that are damaged or cut short are refused.
14. However long a steady round's value has been kept, it's within the tolerance of the latest reading.
15. A phone that reads ordinary rounds reads steady ones, with no new app, and needs no previous round to do so.
16. A phone accepts any sound full message for its network, unless it holds a round of that network whose number is as high or higher.
17. On a map that's drawn by `map_values`, a monitor that has a value in both the held round and the new one changes at most once during a download, and never if its value was kept from the held round.
18. The order of the past rounds never changes a network. Nor does adding the same amount to one past round's readings.

## Other rules that a user would notice
- A reading is a 32-bit whole number. The sender chooses the settings for each snapshot or round. A snapshot or a full message stands alone, so missing one does no harm.
- A reading that equals a threshold is in the higher category. Thresholds may come in any order, or twice. `category` counts a repeated one twice, but snapshots are the same either way.
- No value in a round or a preview, even a guess, is below the round's lowest reading or above its highest. So rounding never makes a reading negative. In a steady round, that range widens just enough to take in the kept values.
- A spike is more than `spike_height` above at least two of its online peers, and three quarters of them. A dip is that far below them. A monitor's peers are up to six of the finest monitors that it's linked with, and both rules look at their measured readings, even if those are spikes or dips too.
- The other monitors are predicted and rounded just as if the spikes and dips were offline.
- `transform` leaves spikes and dips in, and predicts from the true readings. So its details are the ones that a snapshot rounds only at a tolerance of 0 and with no spikes or dips.
- When all of a monitor's links are offline, spikes or dips, the last usable monitor before it in the network's order predicts it.
- A monitor's links are chosen from the 12 nearest coarser ones. Among monitors at the very same position, those with the closest numbers count as the nearest.
- The first layer has at most 32 monitors, so a network of that size or less has just one layer.
- Adding, moving or removing a monitor needs a new network. A phone that still has the old one gets `:wrong_network`, unless the layers and links came out the same, as they may after a small move. Building it again with another version of this package may change them, so save its bytes.
- The same network, readings and settings give the same bytes. Rounds that differ by less than the tolerance may too, and are then one snapshot, whose layers can be mixed.
- Once a damaged layer has arrived, `preview` fails, even if the layers before it are sound.
- A layer whose size is damaged may look as if it were still arriving. `decode` then fails with `:incomplete`, and `preview` shows the layers before it.
- A whole layer with no bytes fails with `:damaged`, even in a snapshot that the first release saved. Released phones still accept one, so no layer that's sent is empty or ends in a 0 byte.
- The start of another snapshot or message, arriving in the middle of one, may look incomplete, and `preview` then shows the layers that it had.
- An ordinary round's value is the multiple of 2 × tolerance + 1 that's nearest to the reading, moved just enough to stay in the reading's category and the round's range. So it may differ from a snapshot's.
- In a steady round, a monitor keeps its value from the previous round if that's within the new tolerance of its new reading and in the same category, and the reading isn't a spike or a dip. So warning categories, spikes and dips outrank keeping a value. A former spike's or dip's value is kept like any other, and then counts as the monitor's new value.
- Any other monitor gets what it would in an ordinary round of the same readings at half the tolerance, rounded down. So it stays within the readings' own range.
- Making a steady round fails on the wrong count of readings, then if the previous round is another network's, and then if its number isn't lower. With up to 100 thresholds, it takes at most five times as long as making an ordinary one.
- Of the previous round, only the values matter. With the same ones, the same network, readings, settings and number give the same bytes.
- A held round of another network counts as no round. Otherwise a message is stale if its number isn't above the held round's. An update that isn't stale has the wrong base unless the phone holds its very base. Two rounds with the same number, values and settings may be different bases, if they were made from different readings. A steady round doesn't record its thresholds, or always its tolerance, so two with other settings but the same values may be one round.
- `:stale` and `:wrong_base` come as soon as the first layer is whole and sound, even if the later layers are missing or damaged.
- In an update, a monitor's guess is its value in the base, plus the weighted mean of its links' changes. If no link has a usable value in both rounds, the last monitor before it that has stands in, and with none it's unchanged. The guess is kept within the range of the monitors that aren't spikes or dips.
- A monitor that was offline, a spike or a dip in the base is guessed from its links' new values, as in a full message.
- Making or reading a message takes at most five times as long as a snapshot.
- A network has at most 2^32 - 1 monitors.
