# Reviews

## 2027-01-08, after alarms and replacements
One narrow bug, in nodes that a program runs itself. None was found in the simulation, the base or the frames.

### Bug: after one false alarm, a pair of nodes never delivers a healthy sensor's reading
Two nodes have two slots each. In every tick, each calls its only neighbor, and the base hears one of them. The other has raised its alarm, and measures a tick late.
```stet
import local/growthcode { Base, Node, Schedule }

fn main() {
  var near = Node.new(sensor: 0, slots: 2, round: 0, reading: 100)
  var far = Node.new(sensor: 1, slots: 2, round: 0, reading: 101)
  far.raise_alarm()
  near.measure(round: 1, reading: 200)
  near.trade(edit far, degree: 1)
  far.trade(edit near, degree: 1)
  far.measure(round: 1, reading: 201)

  var base = Base.new(sensors: 2)
  _ = base.receive(near.own_packet())
  for tick in 0..1_000_000 {
    degree = Schedule.new(2).degree_after(tick)
    near.trade(edit far, degree)
    far.trade(edit near, degree)
    _ = base.receive(near.send_copy(degree))
  }

  Console.print("{base.decoded(1)}")
}
```
**The right answer** is `[0, 1]`, with 201 for sensor 1, by rule 7 in NOTES.md and the README's "Getting every reading". Nothing is lost, no more alarms are raised, each node calls a neighbor, and the degree gets to 2, so they "may then measure at different moments". The README does warn that a fixed order can trap an urgent packet. But it says that calling a random neighbor is enough, and only asks "two nodes of one slot" to make a random number of trades.

**It printed** `[0]`. After a million ticks, sensor 1's `newest_reading` is still the 101 of round 0. So the reading that's missing is the one taken during the alarm.

The same happens in each of rounds 1 to 200, and if the alarm is lowered just after measuring. Both readings arrive with no alarm, if the two measure together, or with a random number of trades. Random runs also stalled with slots of 1 and 2, 1 and 3, 1 and 4, and 2 and 4. None stalled where both had 3 or more, or with three or more nodes.

### For the owner to decide
The README or NOTES.md names all of these but the last. "The middle fire" is the one in the README's "Replacing dead sensors".
1. **In one long round, no burned sensor can be replaced with a new reading.** After 400 ticks of the middle fire, `replace` refused all 284. The ticket only speaks of refusing the living. This is the open question in NOTES.md, and calling `measure` first gets around it.
2. **A real node that restarts within a round spoils other sensors' readings, with no warning.** The base had 612 XOR 287, and the second sensor restarted and sent 290. The first then decoded as 601. When its true 612 arrived, `receive` returned 0 and kept the 601. Should it report the disagreement?
3. **One packet from a round far ahead hides a sensor's real readings.** After a packet of round 1,000,000, and then 100 real rounds, it was still the `newest_reading`, and still in a node's slot.
4. **An urgent packet that doesn't reach the base is soon gone from its sender.** A relay called `send_copy`, the packet was dropped, and its next `measure` overwrote its only copy.
5. **Replacing sensors takes their losses out of the reports.** After the middle fire, 60 last readings were lost and 128 rescued. Once all the dead were replaced, both figures were 0.
6. **A simulation that measures in every tick relays nothing.** Every packet is then a sensor's first of the round. In 1,000 ticks of the middle fire, with a warning of 26 and 25 packets a tick, the base heard of just its 25 nearest sensors, and had no last reading. Measuring every second tick gave 249 and 45.
7. **Survivors can go unheard for good.** A fire of radius 27 from the far corner, all at once at tick 100, leaves 96 connected sensors. After 50,000 ticks, plain copying lacked 8 to 15 of their readings and the growth code none, over seeds 0 to 2. That adds to its lead in `decoded`.
8. **A simulation can't forget rounds.** With 65,536 sensors, 1,440 rounds (one a minute for a day) took 2.4 GB.
9. **A longer warning can save fewer last readings,** which the README doesn't say. Its second example averages 161 with a warning of 1, 210 with 26, 140 with 120 and 96 with 300, over seeds 0 to 9.

### What was tried
All from a separate program that added the package as the README says.
- The README's four examples, the demo, the table of warnings and the figures for a radio range of 1. All are as it says.
- 30,000 random simulations of 150 calls, with overlapping fires, warnings, alarms, deaths, rounds and replacements. After each call, the living, the alarms, the readings, the reports and the last readings matched a separate model.
- Waiting for every reading after false alarms, in 200,000 small simulations, which all delivered. Also in nearly 300,000 pairs, lines, rings, stars and trees that were run by hand and measured at different moments, which found the bug.
- `Schedule.new` for every number of sensors. Grids of 65,536 as a square, a row and a column, with the largest ranges and fires, all burned and then replaced. Nothing panicked, and each grid took about 3 seconds.
