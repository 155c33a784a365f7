# Reviews

## 2027-01-08, after alarms and replacements
One narrow bug, in nodes that a program runs itself. None was found in the simulation, the base or the frames.

### Bug: after one false alarm, a pair of nodes never delivers a healthy sensor's reading
Two nodes have two slots each. In every tick, each calls its only neighbor, and the base hears one of them. The other has raised its alarm, and measures a tick late.
```stet
import local/growthcode { Base, Node, Schedule }

fn main() {
  var near = Node.new(sensor: 0, slots: 2, round: 0, reading: 100)
  var far = Node.new(sensor: 1, slots: 2, round: 0, reading: 101)
  far.raise_alarm()
  near.measure(round: 1, reading: 200)
  near.trade(edit far, degree: 1)
  far.trade(edit near, degree: 1)
  far.measure(round: 1, reading: 201)

  var base = Base.new(sensors: 2)
  _ = base.receive(near.own_packet())
  for tick in 0..1_000_000 {
    degree = Schedule.new(2).degree_after(tick)
    near.trade(edit far, degree)
    far.trade(edit near, degree)
    _ = base.receive(near.send_copy(degree))
  }

  Console.print("{base.decoded(1)}")
}
```
**The right answer** is `[0, 1]`, with 201 for sensor 1, by rule 7 in NOTES.md and the README's "Getting every reading". Nothing is lost, no more alarms are raised, each node calls a neighbor, and the degree gets to 2, so they "may then measure at different moments". The README does warn that a fixed order can trap an urgent packet. But it says that calling a random neighbor is enough, and only asks "two nodes of one slot" to make a random number of trades.

**It printed** `[0]`. After a million ticks, sensor 1's `newest_reading` is still the 101 of round 0. So the reading that's missing is the one taken during the alarm.

The same happens in each of rounds 1 to 200, and if the alarm is lowered just after measuring. Both readings arrive with no alarm, if the two measure together, or with a random number of trades. Random runs also stalled with slots of 1 and 2, 1 and 3, 1 and 4, and 2 and 4. None stalled where both had 3 or more, or with three or more nodes.

### For the owner to decide
The README or NOTES.md names all of these but the last. "The middle fire" is the one in the README's "Replacing dead sensors".
1. **In one long round, no burned sensor can be replaced with a new reading.** After 400 ticks of the middle fire, `replace` refused all 284. The ticket only speaks of refusing the living. This is the open question in NOTES.md, and calling `measure` first gets around it.
2. **A real node that restarts within a round spoils other sensors' readings, with no warning.** The base had 612 XOR 287, and the second sensor restarted and sent 290. The first then decoded as 601. When its true 612 arrived, `receive` returned 0 and kept the 601. Should it report the disagreement?
3. **One packet from a round far ahead hides a sensor's real readings.** After a packet of round 1,000,000, and then 100 real rounds, it was still the `newest_reading`, and still in a node's slot.
4. **An urgent packet that doesn't reach the base is soon gone from its sender.** A relay called `send_copy`, the packet was dropped, and its next `measure` overwrote its only copy.
5. **Replacing sensors takes their losses out of the reports.** After the middle fire, 60 last readings were lost and 128 rescued. Once all the dead were replaced, both figures were 0.
6. **A simulation that measures in every tick relays nothing.** Every packet is then a sensor's first of the round. In 1,000 ticks of the middle fire, with a warning of 26 and 25 packets a tick, the base heard of just its 25 nearest sensors, and had no last reading. Measuring every second tick gave 249 and 45.
7. **Survivors can go unheard for good.** A fire of radius 27 from the far corner, all at once at tick 100, leaves 96 connected sensors. After 50,000 ticks, plain copying lacked 8 to 15 of their readings and the growth code none, over seeds 0 to 2. That adds to its lead in `decoded`.
8. **A simulation can't forget rounds.** With 65,536 sensors, 1,440 rounds (one a minute for a day) took 2.4 GB.
9. **A longer warning can save fewer last readings,** which the README doesn't say. Its second example averages 161 with a warning of 1, 210 with 26, 140 with 120 and 96 with 300, over seeds 0 to 9.

### What was tried
All from a separate program that added the package as the README says.
- The README's four examples, the demo, the table of warnings and the figures for a radio range of 1. All are as it says.
- 30,000 random simulations of 150 calls, with overlapping fires, warnings, alarms, deaths, rounds and replacements. After each call, the living, the alarms, the readings, the reports and the last readings matched a separate model.
- Waiting for every reading after false alarms, in 200,000 small simulations, which all delivered. Also in nearly 300,000 pairs, lines, rings, stars and trees that were run by hand and measured at different moments, which found the bug.
- `Schedule.new` for every number of sensors. Grids of 65,536 as a square, a row and a column, with the largest ranges and fires, all burned and then replaced. Nothing panicked, and each grid took about 3 seconds.

## 2027-01-08, a second look at the same code
Two more bugs. No wrong reading was found. The code hasn't changed, so the bug above is still open.

### Bug 1: a program that imports the base or the simulation can't be released
Make a project whose package.stet is `stet 55`, and whose src/main.stet is any of the README's four examples. Then run:

    stet add DIR local/growthcode
    stet release

**The right answer** is a release in out/. SPEC.md asks for "a package that other programs import", this is how the README says to add it, and `stet release` is how a program ships.

**It built nothing,** and exited with 1, for all four examples, with Stet 20270105-b000e3838:

    deps/local.growthcode/packet.stet:175: not proved: no proof was found. The search reached its limit …
    release: FAILED: the claim at deps/local.growthcode/packet.stet:175 isn't proved.

The fourth example fails in the same way in a project from `stet new DIR tool`. So does a program that only gives a `Base` one packet, with or without `must not panic`. With that line, `stet prove` fails too, and warns that `receive` may panic.

The examples all work under `stet run`, and a caller that uses only `Node` and `Frame` is released. The claim isn't false: `stet prove deps` passes in the caller, though its release still fails afterward, and `stet release demo/main.stet` passes inside the package. So the toolchain may share the blame.

### Bug 2: keeping a week of rounds turns half a second of work into minutes
A base replays a year's log from 16 sensors that measure once a minute. After each round, it forgets the one that's now a week old.
```stet
import local/growthcode { Base, Packet }

fn main() {
  for kept in [10, 525_600, 10_080] {
    start = Clock.monotonic()
    var base = Base.new(sensors: 16)
    for round in 0..525_600 {
      for sensor in 0..16 { _ = base.receive(Packet.single(u32(round), u16(sensor), 280)) }
      if round >= kept { base.forget_before(u32(round - kept + 1)) }
    }

    Console.print("{kept} kept: {Clock.monotonic() - start}")
  }
}
```
**The right answer** is a second or so for each, since a call frees just one round. The README's "Speed" says that `newest_reading` looks at each kept round, but gives no such cost for `forget_before`.

**It took 158 s to keep a week,** against 0.4 s to keep ten rounds or the whole year. That's 0.3 ms a call, so it hurts a replay, and a live base wouldn't notice.

### For the owner to decide
These add to the list above. The README or NOTES.md gives the rule behind each of the first five. Figures for the first two examples are the growth code's averages over seeds 0 to 9.
1. **One flickering alarm can halve what the whole plantation saves.** In the README's first example, lowering and raising sensor 66's alarm in every tick cut 434 readings to 197, and in every tenth tick to 404. In the second, with its warning, doing so in every tick cut 210 to 119. A sensor whose heat is at the threshold could do that. An alarm that just stays raised did little harm.
2. **An alarm in the middle of a trade can be lost.** Nodes of one and two slots called `offer`, `raise_alarm` and `accept`. No urgent packet was left, and raising the alarm again did nothing. The README forbids that order, but also says to resend a frame until it arrives. It doesn't say how a node whose neighbor burns during a trade may ever raise its alarm.
3. **Calling `measure` so that `replace` will work loses last readings.** In the README's third example, that one call took the lost from 15 to 60. With one slot, it lost all 63 that were still recoverable. This bears on the open question in NOTES.md.
4. **A base that forgets promptly would refuse many last readings.** In the second example, with its warning, 627 of the ten seeds' 2,101 arrived two or more rounds late, and one was ten late. The README doesn't say how many rounds to keep.
5. **One stray node harms the others' readings.** Among 25 nodes, a 26th with a repeated id made the base decode 409 of the other sensors' 2,400 readings wrongly, over 100 runs, with no warning. With an id that the base didn't have, `receive` failed for 14% of the packets, though every reading still arrived.
6. **More slots can save far fewer readings,** which the README doesn't say. Its first example saves 434 with 4 slots, 398 with 16, 270 with 64 and 60 with 1,000. Plain copying falls too. With one slot, the second example's warning hardly helps: 95 against 86 without it.

### What was tried
All from separate programs that added the package as the README says.
- Proving and releasing those programs, which found bug 1.
- Timing many rounds, many ties and many fires, which found bug 2. Two million waiting mixtures of equal readings took 0.7 s. Starting 65,536 sensors with a fire at each took 12 s.
- 500,000 frames that were whole, cut short, padded, doubled or wrapped in a second checksum, against a separate parser. Schedules for 15 sizes, against the formula. All matched.
- Nearly two million networks of 2 to 8 nodes, run by hand through frames, with unequal slots, degrees and clocks, and the largest round numbers. All delivered exact readings. They leave out pairs with alarms, which are the bug above, and pairs of one slot, which stalled with a fixed number of trades as the README says.
- 630,000 simulated lines and strips, after up to three sensors' alarms had flickered. All delivered.
- Giving a copy of the base all that survived, at each tick of 20 fires. It then had every last reading that was called recoverable, and none that was called lost.
- The first two examples mirrored and transposed, which changed little. The README's figures for the thin bridge, the first sensor to burn and the longest waits, which are as it says.
