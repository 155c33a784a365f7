# growthcode
Sensors in a plantation may burn before their last readings reach the base station. This Stet package spreads each reading among neighboring sensors, so that many outlast a fire. It has the code that the sensors and the base run, and a simulation that shows how many readings they'd save.

## How it works
In each **round** of measurement, every sensor takes one **reading**, which is any 64 bits. A **packet** holds one reading, or a **mixture**, which is the XOR of several sensors' readings from one round. Those readings are its **ingredients**.

Each sensor runs a **node**, which keeps its own reading, and beside that a fixed number of **slots**. A slot holds one packet. Neighbors trade packets, and those near the **base** send it copies. The base **decodes** a reading when it gets it alone, or in a mixture whose other ingredients it knows, which is called peeling.

Under the **growth code**, nodes mix more readings together as a round goes on, since the base is likely to know more of them. The **degree** is how many a packet may have at that moment. Under **plain copying**, nodes trade and send in the same way, but never mix.

A simulation runs both of those strategies side by side, one **tick** at a time. In a tick, each living sensor calls a random neighbor and trades a packet with it, some sensors near the base each send it a packet, and the fires spread. A round lasts until you start the next, however many ticks that is.

## Simulating a fire
In your project, run `stet add DIR local/growthcode`, where DIR is this folder. Put this first example in src/main.stet, and run `stet run`. It burns 512 sensors, from the far corner to the base.
```stet
import local/growthcode { Fire, Place, Plantation, Settings, Simulation }

fn main() {
  plantation = Plantation { columns: 32, rows: 16, radio_range: 3 }
  origin = Place { column: 31, row: 15 }
  fire = Fire { origin, start_tick: 100, ticks_per_gap: 26, radius: 40 }
  readings = List.filled_by(plantation.sensors(), sensor => u64(280 + sensor))
  var simulation = Simulation.new(Settings { plantation, fires: [fire] }, readings)
  for _ in 0..1000 { simulation.step() }
  report = simulation.report(round: 0)
  Console.print("{report.growth.decoded} against {report.copying.decoded}")
}
```
It prints `438 against 389`. Of the 512 readings of round 0, the base decoded 438 under the growth code and 389 under plain copying. Over seeds 0 to 99 the growth code always saved more, with 439 on average against 385.

`report(round)` gives three counts for each strategy. The base has the `decoded` readings, and the `rescued` ones among them are from dead sensors. It would have the `recoverable` ones if it also got all that the living nodes hold, which it may never do. In this folder, `stet run demo/main.stet` prints them as the same fire spreads, and maps whose readings got out.

Between ticks, `measure(readings)` starts the next round, and `destroy(sensor)` kills a sensor. In each round, a sensor's first packet to the base is its own reading, and the later ones come from its slots.

These are the `Settings`. Distances are counted in gaps between sensors, and a range covers that many columns and that many rows.

| Setting | Default | What it sets |
|-|-|-|
| `plantation` | Required | The grid's `columns` and `rows`, and the `radio_range` within which sensors are neighbors. They're numbered row by row from 0, and there can be 65,536 |
| `fires` | `[]` | Each fire spreads in a circle from its `origin` at `start_tick`, takes `ticks_per_gap` to cross a gap, and stops at its `radius` |
| `warning_ticks` | 0 | How many ticks before it burns a sensor raises its alarm. With 0, there's no warning |
| `slots` | 4 | How many slots each node has |
| `final_degree` | 8 | The most readings that the growth code mixes, from 1 to 8 |
| `base_place` | Column 0, row 0 | Where the base stands |
| `base_range` | 4 | The range within which the base hears sensors |
| `base_packets_per_tick` | 1 | How many packets the base hears in a tick, each from a different sensor |
| `seed` | 0 | The random choices, which are the same for both strategies |

### Saving last readings with alarms
A dead sensor's **last reading** is that of the latest round in which it measured, and newer rounds soon overwrite it. So a sensor that feels heat can raise an **alarm**, which puts **urgent** copies of its reading in half of its slots, rounded up. Its new readings are urgent too until the alarm is lowered. Every node passes urgent packets on first, overwrites them last and mixes nothing into them. Once it has sent one to the base, its copies of that one become ordinary.

This second example starts a round every 60 ticks, and counts the last readings that each strategy decodes, with no warning and then with one.
```stet
import local/growthcode { Fire, Place, Plantation, Settings, Simulation }

fn main() {
  plantation = Plantation { columns: 32, rows: 16, radio_range: 3 }
  origin = Place { column: 31, row: 15 }
  fire = Fire { origin, start_tick: 2100, ticks_per_gap: 26, radius: 40 }
  readings = List.filled_by(plantation.sensors(), sensor => u64(280 + sensor))
  for warning_ticks in [0, 26] {
    var simulation = Simulation.new(Settings { plantation, fires: [fire], warning_ticks }, readings)
    for tick in 1..=3000 {
      simulation.step()
      if tick % 60 == 0 { simulation.measure(readings) }
    }

    last = simulation.last_readings()
    Console.print("{last.growth.decoded.size} against {last.copying.decoded.size}")
  }
}
```
It prints `66 against 66`, and then `201 against 201`. `last_readings` lists the dead sensors by whether their last readings are `decoded`, only `recoverable`, or `lost`.

A warning raises a sensor's alarm before the first fire reaches it, or at the start if that moment has passed. `raise_alarm(sensor)` and `lower_alarm(sensor)` do it by hand, and do nothing to a dead sensor. A reading gets urgent copies once at most, so that a flickering alarm can't crowd out other sensors' packets. **So a real alarm after a false one makes no new copies until the next reading,** even if it's a fire's warning.

### Replacing dead sensors
`replace` puts a new sensor in a dead one's place, so that a planner can see which are worth replacing first. The fire in this third example leaves 228 sensors alive, and cuts 106 of them off from the base.
```stet
import local/growthcode { Fire, Place, Plantation, Settings, Simulation }

fn main() {
  plantation = Plantation { columns: 32, rows: 16, radio_range: 3 }
  origin = Place { column: 16, row: 8 }
  fire = Fire { origin, start_tick: 100, ticks_per_gap: 26, radius: 10 }
  readings = List.filled_by(plantation.sensors(), sensor => u64(280 + sensor))
  plans: List<List<u16>> = [[], [10, 11, 12, 13], [12, 15, 18, 21]]
  for plan in plans {
    var simulation = Simulation.new(Settings { plantation, fires: [fire] }, readings)
    for _ in 0..400 { simulation.step() }
    simulation.measure(readings)  // The new sensors join a round that the old ones weren't in.
    for sensor in plan {
      if not simulation.replace(sensor, reading: 290) { Console.print("{sensor} wasn't replaced") }
    }

    for _ in 0..10_000 { simulation.step() }
    report = simulation.report(round: 1)
    Console.print("{report.growth.decoded} against {report.copying.decoded}, of {report.alive}")
  }
}
```
It prints `122 against 122, of 228` for no new sensors, `126 against 126, of 232` for four at the edge of the burn, and `149 against 182, of 232` for four that bridge it and reconnect the rest.

The new sensor has the old one's id and place. It starts afresh, with the given reading in every slot and its alarm lowered, and then counts as living. The next fire to arrive burns it, after the usual warning, which comes at once if its moment has passed. The base keeps what it has from the old sensor, whose packets go on being traded.

`replace` returns false, and changes nothing, if the sensor is alive. It also does so if the old sensor has traded or sent in the current round and the new reading is different, since the base would confuse the two. **So call `measure` between the death and the replacement.**

### Limits to plan for
Unless it says otherwise, an average here is the growth code's, over seeds 0 to 9.
- **The growth code doesn't always help.** It has no lead until the base knows about half of a round, so a shorter round gains nothing. In the first example, either strategy saves the first sensor to burn for about two seeds in three.
- **It can fall behind if packets spread more slowly than the base listens.** With a radio range of 1 and 8 packets a tick, the first example saved 356 against plain copying's 370, or 371 with `final_degree: 2`. The third example's thin bridge is slow too. There it averaged 144 against 179, though it always had all 232 after 50,000 ticks.
- **More slots can save fewer readings.** The first example averages 433.7 with 4 slots, and 270.3 with 64.
- **A survivor beyond the base's range may go unheard,** since it doesn't send its reading out again when the copies burn. When a fire leaves survivors, compare `rescued`, because a lead in `decoded` may be nothing but living sensors' readings.
- **Measuring overwrites packets.** The call of `measure` in the third example takes the growth code's lost last readings from 15 to 60. A simulation that measures in every tick relays nothing, since every packet to the base is then its sender's own reading.
- **A longer warning can save fewer last readings.** The second example averages 210.1 with 26 ticks, and 96.3 with 300.
- **Alarms help plain copying too, and leave the growth code little or no lead.** In the second example both average 70.9 with no warning, and 210.1 with it. In the first, over 100 seeds, a warning of 26 cuts the lead from 53 to 9, and copying was ahead for one seed. There the growth code saves slightly fewer than with no warning.

## Running the nodes and the base yourself
Your program supplies the radio and the clock. A **frame** is a packet's bytes on the radio. This fourth example gets a burned sensor's reading out of its neighbor's mixture, and prints `612`.
```stet
import local/growthcode { Base, Frame, Node }

fn main() {
  var ridge = Node.new(sensor: 0, slots: 1, round: 1, reading: 612)
  var gully = Node.new(sensor: 1, slots: 1, round: 1, reading: 287)
  ridge.trade(edit gully, degree: 1)  // Then the ridge burns.

  var base = Base.new(sensors: 2)
  frame = Frame(gully.send_copy(degree: 2))  // This holds 612 XOR 287.
  _ = base.receive(Frame.parse(frame.bytes()))
  _ = base.receive(gully.own_packet())
  if base.reading(round: 1, sensor: 0) is some(reading) { Console.print("{reading}") }
}
```

| Call | What it does |
|-|-|
| `node.offer(degree)`, `node.accept(packet)` | These are the two halves of `trade`, for nodes that talk by radio |
| `node.send_copy(degree)` | Returns the next packet for the base, which is an urgent one if the node holds any |
| `node.own_packet()` | Returns the node's reading, unmixed |
| `node.measure(round, reading)` | Takes a reading in a later round |
| `node.raise_alarm()`, `node.lower_alarm()` | Set `node.is_alarm_raised`. `packet.is_urgent` marks the urgent copies |
| `Schedule.new(sensors).degree_after(heard)` | Returns the degree to use once the base should have heard that many packets of this round |
| `Frame(packet).bytes()`, `Frame.parse(bytes)` | Write and read a packet as 18 to 32 bytes, or 19 if it's urgent. Its CRC-32 catches noise, but not forgery |
| `base.receive(packet)` | Decodes all that follows from a packet, and returns how many readings were new |
| `base.reading(round, sensor)`, `base.decoded(round)` | Return one reading, or the sensors whose readings are known |
| `base.decodable_with(round, packets)` | Returns what `decoded` would if the base also got those packets |
| `base.is_disputed(round)` | Says whether a packet of that round contradicts the decoded readings |
| `base.newest_reading(sensor)` | Returns the sensor's newest decoded `reading` and its `round`, among the kept rounds, or none |
| `base.forget_before(round)` | Frees the earlier rounds, and refuses their packets from then on |

### What your program has to see to
- **Give each sensor its own id, and one reading in a round.** Don't reuse a round's number after a restart, and start a replacement in a round that the old node never measured in. Otherwise the base can decode wrong readings, for other sensors too.
- **Ask whether a round is disputed before you trust its readings.** It's **disputed** when the base has decoded every ingredient of one of its packets, and the packet isn't their XOR. The base can't know which is right, so its readings stay as they are. An undisputed round can still be wrong, since the packet that would show it may never arrive.
- **Do nothing else with a node between `offer` and `accept`.** It mustn't trade, send, measure or raise its alarm then, and an alarm there can be lost. If its neighbor has burned, it can give the trade up and then raise its alarm, since `offer` changes nothing.
- **Resend a trade's frame until it arrives, and accept it only once.** A one-way trade or a second `accept` overwrites a packet. Frames have no serial number, so your radio has to spot the repeats.
- **Resend an urgent packet until the base acknowledges it,** and only call `send_copy` on a node that the base can hear. That call makes the node's copies ordinary at once, so its next reading may overwrite them. Repeats do the base no harm.
- **Send `own_packet` in each round from every node that the base hears.** After a fire, `send_copy` may never get that reading there.
- **Drop any packet whose round can't have begun yet,** before a node accepts it or the base receives it. `trade` leaves no room for that, so use `offer` and `accept` if a neighbor's rounds could be wrong. Such packets outlast real ones, and pile up in the slots. At the base, each such round costs up to 20 bytes a sensor, stays its sensor's `newest_reading`, and can't be forgotten without the current round.
- **Don't forget rounds promptly,** since last readings often arrive late. In the second example with its warning, over seeds 0 to 9, 627 of the growth code's 2,101 came two or more rounds late, and one was ten late.

### When every reading arrives
If a round lasts long enough, the base gets all of its readings, with any number of slots, because the mixtures never stop changing. That's so after false alarms too, once no more are being raised, whether or not they're lowered. It depends on four things:
- **Nothing is destroyed or lost.** Both halves of each trade are accepted exactly once, and the base keeps the round.
- **Every sensor has a chain of neighbors to one that the base hears.** The nodes go on trading, and those near the base go on calling `send_copy`.
- **The order of the trades is left to chance,** as it is when each of three or more nodes calls a random neighbor. A fixed order can take a packet around the same circle for ever, if it's urgent or the nodes have one slot. Two nodes that only have each other have no such choice, so **any pair, whatever its slots, must toss a coin before each send to the base, and make one extra trade on heads.**
- **The degree gets to at least 2,** as `Schedule.new(sensors)` has it do. If it stays at 1, as in plain copying, a node that measures late or raises an alarm can overwrite another's only packets. Then all of them have to measure before any trades again, and an alarm may cost a reading.

The simulation sees to the last two, even for a pair, except after an alarm in plain copying or with `final_degree: 1`. There's no deadline, because packets wander at random. With one slot, a line of 200 sensors that was heard at one end took up to 58,000 ticks.

## What's proved
The proofs assume the claims of Stet's own libraries. These hold of the nodes, the frames and the base:
- **Every decoded reading is exactly what its sensor measured in that round,** however nodes measure, trade and raise alarms, and however their frames are lost, delayed or repeated (proved.stet). That assumes that no id has two readings in a round, that no frame is forged, and that the checksum catches all damage. Otherwise the base can decode wrong readings, and the round may not be disputed.
- **Rounds are never mixed.** A node only mixes its reading into a packet of the same round, and a packet changes no reading of another round at the base.
- **A node keeps its own reading** until it takes one in a later round, which also goes in half of its slots, rounded up. It never takes another sensor's reading out of a packet, nor the packet's first ingredient. A new reading or an alarm can still overwrite a reading's last copy.
- **A node never exceeds its slots.** Measuring, alarms, trading and sending allocate nothing.
- **A reading gets urgent copies once at most,** in half of the slots, when it's taken during an alarm or first meets one. They're unmixed, and a node offers or sends them unchanged before any ordinary packet. Trades, frames and lowering an alarm leave them urgent. When `send_copy` returns one, the sender's copies of it become ordinary, and no others do.
- **An alarm or a new reading never overwrites an urgent packet while sparing an ordinary one,** nor a packet while sparing an older one of its kind.
- **The base leaves no mixture with just one unknown,** in the rounds that it keeps, and `forget_before` leaves those whole. It only refuses a packet with an unknown sensor or a forgotten round.
- **A round is disputed just when one of its packets contradicts its decoded readings,** and stays so until it's forgotten. One whose packets were all made from one reading for each sensor never is.
- **`decoded`, `newest_reading` and the count from `receive` agree with the base's readings,** as the table above describes them. `decodable_with` misses no reading that the base has or could peel, and unless the packets contradict each other, it lists none that they leave in doubt.
- **Every packet reads back from its frame,** and `Frame.parse` accepts no other bytes.
- **No call of a node, a frame or the base panics,** whatever packets or bytes it's given, as long as memory lasts. A node's `measure` and `raise_alarm`, and the base's `receive`, `decodable_with` and `forget_before`, always end.

These hold of a simulation, with any settings, rounds, alarms, deaths and replacements:
- **Every reading that either base decodes is the one that you gave it,** and no round is ever disputed. Each living node has its latest reading and its set number of slots.
- **Once a sensor has sent the base a packet during a round, both bases have its reading of that round,** and keep it.
- **The comparison is fair.** Wherever the growth code has a packet, in a slot or at the base, plain copying has that packet's first ingredient, unmixed. The same packets are urgent, the same alarms are raised and the same sensors are dead for both.
- **A dead sensor stays dead until it's replaced.** It never measures, trades or sends, and its alarm never changes.
- **A replacement holds nothing but the reading that you gave it,** and changes no other node, and neither base. A living sensor is never replaced, and a refusal changes nothing. A dead one is never refused if it has no reading of this round, or has the same one as the new sensor.
- **A report counts what it says,** and `last_readings` has each dead sensor in just the list where it belongs, in order. In both, what's recoverable is what `decodable_with` lists, given all that the living nodes hold, even those that are cut off from the base.
- **`Fire.arrival_at` is exact.** It gives the first tick by which the front has had time to reach a place, or none beyond its radius.

## What's only tested
The proofs don't say that any sensor gets to send, or that a reading gets to the base by way of other sensors. Tests check these things:
- Waiting gets every reading, even from a pair that tosses its coin, and the growth code keeps its lead. Those are matters of chance, and are tried with many seeds, with alarms and without.
- The base could really peel every reading that `decodable_with` lists, and so every one that's called recoverable.
- Mixtures grow when they should, some packets stop growing, and a node sometimes skips a slot or leaves an offer as it is.
- A simulated sensor calls only its neighbors, and the base hears only those in its range. A sensor, old or new, is warned and burned at the right ticks, and otherwise only dies by `destroy`. A dead one that neither traded nor sent can be replaced with a different reading in the same round.
- Two sets of 50 runs, with warnings and without, give their recorded answers.
- A slot takes at most 32 bytes, and forgetting a round takes little longer when many others are kept.
- A frame's checksum catches every error of one or two bits, in a frame of each size.
- `Schedule`, `Fire` and the simulation don't panic, unless you name a sensor that isn't there, or don't give a reading for each. A number outside its type's range, such as 0 slots, panics in the caller.
- A program that imports the package can be released, even if it says `must not panic`. slow/releases.sh releases the four examples above, and checks what they print.

The decoder, the disputes, a node's slots, the reports, the last readings and the fires are also tested against plain models. AGENTS.md says where the tests are and how to run them, and NOTES.md has the finer rules.

## Speed
`stet build bench/main.stet -o tmp/bench && tmp/bench` times 65,536 sensors. On one core of a shared x86-64 machine, the base took 30 to 110 ns a packet, or up to 1.2 µs if the largest mixtures came first. A tick of both strategies took 6 to 10 ms and a report about 30 ms, all in under 50 MB.

`forget_before` only looks at the rounds that it frees, but `newest_reading` looks at each kept round. A node that holds an urgent packet may look through all of its slots at each trade or send.
