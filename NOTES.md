# Notes

## Open questions about the spec
- **What is a reading?** SPEC.md gives no unit. Here it's a 32-bit whole number in a unit that the campaign picks, such as tenths of a µg/m³, so that the sender and every phone work out exactly the same values.
- **Who sets the tolerance, the warning categories and what counts as a spike?** SPEC.md doesn't say, so the sender does, for each snapshot.
- **How does a phone learn the links?** SPEC.md doesn't say. Here it downloads the network once, and each snapshot stands alone after that, so missing one does no harm.

## Rules that must always hold
1. After the final layer, every reading is within tolerance of what the monitor measured.
2. After the final layer, every reading is in its original warning category.
3. An offline monitor is never given a value, after any layer, and an online one always is.
4. An offline monitor is never used to predict another.
5. Adding the same amount to all readings leaves the unrounded details unchanged.
6. A later layer never takes back a reading that an earlier one settled, and a guess is never passed off as settled.
7. A snapshot that's damaged, cut short or made for another network is never shown as the city's readings, and never crashes the phone.
