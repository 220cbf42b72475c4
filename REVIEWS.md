# Reviews

## 2027-01-09, at 33f0e45 (after steady rounds)
**No bug found.**

### What I tried
All from a separate program that imports the package.
- 6,000 random networks of 0 to 900 monitors, with 12 rounds each, mostly steady. They had monitors in one spot, outages of up to all monitors, many spikes, changing settings, and readings and tolerances at the 32-bit limits. Steady values matched the rules in NOTES.md. Every full message, update from a random base, preview and saved round was right, on a network opened from its bytes. Mixed layers, downloads resumed in the wrong place and look-alike bases never gave a wrong round.
- The same rounds on older phones. The reader from before steady rounds (9f82885) read every message and preview alike, and the one from before dips (1e959d2) every snapshot. Snapshots' bytes are the same as at 9f82885.
- The limits of five times, on 5 to 50,000 monitors with 11 kinds of readings and settings. At worst, a steady round took 3.0 times as long as an ordinary one. Making it and its update took 3.4 times as long as a snapshot, and reading that 1.8 times.
- `Network.new` on 200,000 monitors in 11 shapes, such as lines, a ring around a crowd and far outliers, took at most 1.5 s. A steady update for three million monitors arrived exactly.
- Runs of 1,200 steady rounds in the demo city, whose full messages ended at 1.1 to 1.6 times an ordinary round's. README.md's three samples run, and the demo and the benchmark give its sizes for the city with history.

### Known gaps, for the owner to decide
README.md or NOTES.md names each of these. Unless it says otherwise, a case has the steady ticket's settings and five monitors.
1. **A changed network can pass for the old one,** since its fingerprint leaves out the positions. Remove the monitor at east 0 and add one at east 500. A phone with the old network accepts the new one's snapshots and updates, so an app that kept the old positions shows the new monitor's warning at east 400. `Round.steady` accepts the old network's round too. The grid of 5,000, moved one column east, also keeps its fingerprint. Should positions count?
2. **Steady rounds still flicker at a threshold, and at a spike,** though the ticket keeps any value within the tolerance. Among readings of 150, a monitor that reads 90, 91, 90, 91 shows just that, and changes category each time. A spike that reads 900, 901, 900, 901 shows just that too. This is NOTES.md's open question.
3. **One round with too high a number locks a phone out.** After a round numbered 1,800,000,000,000, as by a clock in milliseconds, one numbered 1,800,000,300 is `:stale`, even in full and from a new network. README.md says to keep the held round after any failure, so old air would stay on the map. Should an app drop its round when it gets a new network?
4. **An outage can hide a monitor that's stuck at 0.** On the street grid of 300, all reading 900 and half of them offline, a stuck monitor in the first layer wasn't set apart in 33 of 340 tries. That layer then guessed up to 34 monitors below 555. You've accepted this rule, and these are its numbers.
5. **A kept value can stay impossible.** A monitor reads -4 once, in a round at a tolerance of 0, and then 5 like all the others. It still shows -4 after 99 steady rounds, as the ticket asks.
6. **Two snapshots from the sender before dips can still be mixed.** Case 1 of the mending ticket, written by 1e959d2, decodes today with the warning at the wrong monitor. That matters only if such a sender is still running.
