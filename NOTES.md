# Notes

## Open questions
None.

## Rules that must always hold
1. Every decoded reading is exactly what its sensor measured, and rounds of measurement are never mixed.
2. A living node always keeps its own reading, and never exceeds its slots, each of which takes at most 32 bytes.
3. The base leaves no mixture with just one unknown unsolved.
4. A round is disputed just when the base has decoded every ingredient of a packet that it took in that round, and the packet isn't their XOR. So one whose packets were all made from one reading for each sensor never is.
5. An urgent packet is always one unmixed reading. It stays urgent through trades and frames until its holder sends that reading to the base. An alarm or a new reading never overwrites it while sparing an ordinary packet.
6. A node makes urgent copies of each reading once at most. A replacement sensor starts afresh.
7. In a connected plantation where nothing is destroyed or lost, waiting gets the base every reading of the current round. With false alarms, that's once they stop being raised, and if the degree gets to 2. The README says what this asks of a program, such as a pair's coin toss before each send.
8. Once a simulated sensor has sent the base a packet during a round, the base has that sensor's reading of that round, under both strategies.
9. The comparison is fair: plain copying gets the same slots, trades, sends, alarms, replacements and fire as the growth code, and differs only in that it never mixes.
10. The growth code keeps its lead in the README's first example.

## Other rules
Nodes:
- A node's `own_packet` is never urgent, even during an alarm.
- A node's slots take turns. Once it has made more trades than it has slots, it skips a slot after about one trade in 16. The copies that a new reading or an alarm makes go in the first slots, and the turns start again from there.
- A fifth of the packets of each degree are settled and don't grow, so that a base that's behind the schedule can catch up. A node mixes into one anyway if the last 16 packets that it accepted of its round, apart from those that set out from it, were all settled single readings. The paper's protocol has no settled packets.
- A node takes its reading out of a mixture that it offers, unless that's the mixture's first ingredient, which the paper's protocol doesn't do. It leaves about one offer in 16 as it is, without mixing its reading in or taking it out, but never a packet for the base.
- A node passes on packets of other rounds unchanged, so a round's mixtures stop changing when the next is measured. A node with one slot keeps nothing of the earlier round.

The base:
- If two packets disagree, the base goes on peeling with the reading that it decoded first, even in a disputed round. A packet that it refuses, or that's only given to `decodable_with`, disputes nothing.

The simulation:
- The senders are drawn at random, whether or not they've sent before. If a sensor dies or its round ends before it's drawn, nothing is sent to make up for that.
- When a sensor sends its own reading, that counts as one of the packets that the base hears in the tick. Its slots stay as they were, with the same one next in turn, so its urgent copies stay urgent. A new sensor's first packet is its own reading too, even if the old one sent the same in that round.
- A fire's warning comes once, so an alarm that a program lowers after it stays lowered. A sensor that burns at tick 0 gets no alarm, and its last reading is that of round 0.
- A fire that reaches a place at the tick that has just been run has already arrived, and spares a sensor that's put there afterward.
- A replacement with a different reading is refused even if every copy of the old one's has since been lost, which depends on the strategy, and which no crew could know.
- A replaced sensor's readings no longer count as rescued, in any round, unless the new one dies too. Only the new one's last reading is then listed.
- The radio loses nothing, and the base never burns or forgets a round. A call to a dead neighbor wastes that sensor's turn, and a plantation of just two sensors has one trade in a tick.
