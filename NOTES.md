# Notes

## Open questions
None.

## Rules that must always hold
1. Every decoded reading is exactly what its sensor measured.
2. Rounds of measurement are never mixed.
3. A living node always keeps its own reading.
4. A node never exceeds its slots.
5. The base leaves no mixture with just one unknown unsolved.
6. The comparison is fair: plain copying gets the same slots, trades, alarms, replacements and fire as the growth code.
7. In a connected plantation where nothing is destroyed or lost, waiting gets the base every reading of the current round. With false alarms, that's once they stop being raised, and if the degree gets to 2. The README says what this asks of a program, such as a pair's coin toss before each send.
8. The growth code keeps its lead in the README's fire.
9. Once a simulated sensor has sent the base a packet during a round, the base has that sensor's reading of that round, under both strategies.
10. A slot takes at most 32 bytes.
11. An urgent packet is always one unmixed reading. It stays urgent through trades and frames until its holder sends that reading to the base.
12. An alarm or a new reading never overwrites an urgent packet while sparing an ordinary one.
13. If no alarm is raised, every answer is what it was before there were alarms, for every seed.
14. If no sensor is replaced, every answer is what it was before there were replacements, for every seed, apart from those that rule 16 changes.
15. A round is disputed just when the base has decoded every ingredient of a packet that it took in that round, and the packet isn't their XOR. So one whose packets were all made from one reading for each sensor never is.
16. A node makes urgent copies of each reading once at most. A replacement sensor starts afresh.

## Other rules
- A node's own reading is kept beside its slots, and doesn't use one. That packet is never urgent.
- The copies that a new reading or an alarm makes go in the first slots, and the turns start again from there.
- A fifth of the packets of each degree are settled and don't grow, so that a base that's behind the schedule can catch up. The paper's protocol doesn't do this.
- A node mixes into a settled packet anyway if the last 16 that it accepted of its round, apart from those that set out from it, were all settled single readings.
- A node takes its reading out of a mixture that it offers, unless that's the mixture's first ingredient. The paper's protocol doesn't do this either.
- A node leaves about one offer in 16 as it is, without mixing its reading in or taking it out. It never does so with a packet for the base.
- A node's slots take turns. Once it has made more trades than it has slots, it skips a slot after about one trade in 16.
- A node passes on packets of other rounds unchanged, so a round's mixtures stop changing when the next is measured. A node with one slot keeps nothing of the earlier round.
- Under either strategy, a node doesn't refill its slots with its reading when the copies that it sent out burn.
- In plain copying, nodes swap single readings, and send them to the base, just as they do mixtures.
- The base trusts any packet that names real sensors. If two disagree, the reading that it decoded first stays, and it goes on peeling with that one, even in a disputed round. A packet that it refuses, or that's only given to `decodable_with`, disputes nothing.
- When a simulated sensor sends its own reading, that counts as one of the packets that the base hears in the tick. Its slots stay as they were, with the same one next in turn, so its urgent copies stay urgent.
- The simulated senders are drawn at random, whether or not they've sent before. If a sensor dies or its round ends before it's drawn, nothing is sent to make up for that.
- A fire's warning comes once, so an alarm that a program lowers after it stays lowered. A sensor that burns at tick 0 gets no alarm, and its last reading is that of round 0.
- A replacement with a different reading is refused even if every copy of the old one's has since been lost, which depends on the strategy, and which no crew could know.
- A new sensor's first packet to the base is its own reading, even if the old one sent the same in that round.
- A fire that reaches a place at the tick that has just been run has already arrived, and spares a sensor that's put there afterward.
- A replaced sensor's readings no longer count as rescued, in any round, unless the new one dies too. Only the new one's last reading is then listed.
- The simulated radio loses nothing, and the simulated base never burns or forgets a round. A call to a dead neighbor wastes that sensor's turn.
- A simulated plantation of just two sensors has one trade in a tick.
