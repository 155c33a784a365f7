# Notes

## Open questions
- **What does "recoverable" mean?** It could be what the base has decoded, or what it could decode if it collected every surviving node. A report gives both.
- **How small is "very small"?** A packet has at most 8 ingredients, a sensor's id is 16 bits and a reading is 64, so that a slot is 32 bytes. The caller chooses the number of slots.
- **What becomes of a round when the next one is measured?** A burned sensor's last reading is in an old round, so old packets aren't all dropped. A new reading takes half of its node's slots, rounded up, starting with the oldest rounds.

## Rules that must always hold
1. Every decoded reading is exactly what its sensor measured.
2. Rounds of measurement are never mixed.
3. A living node always keeps its own reading.
4. A node never exceeds its slots.
5. The base leaves no mixture with just one unknown unsolved.
6. The comparison is fair: plain copying gets the same slots, trades and fire as the growth code.

## Other rules
- A node's own reading is kept beside its slots, and doesn't use one.
- A fifth of the packets of each degree stop growing, so that a base that's behind the schedule can catch up. The paper's protocol doesn't do this.
- A node passes on packets of other rounds unchanged, so a round's mixtures stop growing when the next is measured. A node with one slot keeps nothing of the earlier round.
- Under either strategy, a node doesn't refill its slots with its reading when the copies that it sent out burn.
- In plain copying, nodes swap single readings, and send them to the base, just as they do mixtures.
- The base trusts any packet that names real sensors. If two disagree, the reading that it decoded first stays.
- The simulated radio loses nothing, and the simulated base never burns or forgets a round. A call to a dead neighbor wastes that sensor's turn.
