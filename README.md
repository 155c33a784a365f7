# growthcode
Sensors in a plantation may burn before their last readings reach the base. With this package, each node holds a few packets and trades them with its neighbors, starting with single readings and gradually XORing more together. The base peels a mixture apart whenever it knows all but one ingredient. A simulation reports what's recoverable at each moment, compared with plain copying.

To add it to a program, run `stet add DIR local/growthcode`, where DIR is this folder.

## Simulating a fire
```stet
import local/growthcode { Fire, Place, Plantation, Settings, Simulation }

fn main() {
  plantation = Plantation { columns: 32, rows: 16, radio_range: 3 }
  origin = Place { column: 31, row: 15 }
  fire = Fire { origin, start_tick: 100, ticks_per_gap: 26, radius: 40 }
  readings = List.filled_by(plantation.sensors(), sensor => u64(280 + sensor))
  var simulation = Simulation.new(Settings { plantation, fires: [fire] }, readings)
  for _ in 0..1000 { simulation.step() }
  report = simulation.report(round: 0)
  Console.print("{report.growth.decoded} against {report.copying.decoded}")  // 438 against 389
}
```
`measure` starts another round, and `destroy` kills one sensor. `stet run demo/main.stet` follows the same fire, and maps whose readings got out. Here are some of its rows:

                       |          growth code          |         plain copying
     tick alive degree | decoded  rescued  recoverable | decoded  rescued  recoverable
      200   497      1 |     132        0          512 |     132        0          512
      600   232      3 |     327      150          499 |     315      151          491
      800   100      8 |     405      308          481 |     362      275          440
     1000     0      8 |     438      438          438 |     389      389          389

The *degree* is how many readings a packet may mix. The base has the *decoded* readings, and the *rescued* ones among them are from dead sensors. It would have the *recoverable* ones if it also got all that the living nodes hold.

In each round, the first packet that a sensor sends the base is its own reading, unmixed, and the later ones come from its slots. A survivor beyond the base's range may still go unheard, since it doesn't send its reading out again when the copies burn. So the base may never get some recoverable readings. When a fire leaves survivors, `rescued` is the figure to compare, because a lead in `decoded` may be nothing but living sensors' readings.

Over seeds 0 to 99 of this fire, the growth code always saved more: 439 readings on average, against 385. But it doesn't always help:
- It has no lead until the base knows about half of a round, so a shorter round gains nothing.
- It can end up behind if packets spread more slowly than the base listens. In this fire, with a radio range of 1 and 8 packets a tick, it saved 356 against 370. With `final_degree: 2` it saved 371.
- It doesn't help the first sensor to burn here, whose reading either strategy saves for about two seeds in three.

## Alarms and last readings
Real sensors measure all day, and the reading that matters is the last before burning. Newer rounds soon overwrite it, so a sensor that feels heat can raise an *alarm*, which puts *urgent* copies of its reading in half of its slots, rounded up. Its new readings are urgent too until the alarm is lowered. Every node passes urgent packets on first, overwrites them last and mixes nothing into them. Once it has sent one to the base, its copies of that one become ordinary.

A node makes urgent copies of each reading once at most: when it's taken during an alarm, or else at the first alarm of its round. Raising the alarm again in that round does raise it, and changes nothing else, so one that flickers can't crowd out other sensors' packets. **So a real alarm after a false one makes no new copies until the next reading,** even if it's a fire's warning. A replacement sensor starts afresh.
```stet
import local/growthcode { Fire, Place, Plantation, Settings, Simulation }

fn main() {
  plantation = Plantation { columns: 32, rows: 16, radio_range: 3 }
  origin = Place { column: 31, row: 15 }
  fire = Fire { origin, start_tick: 2100, ticks_per_gap: 26, radius: 40 }
  readings = List.filled_by(plantation.sensors(), sensor => u64(280 + sensor))
  for warning_ticks in [0, 26] {
    var simulation = Simulation.new(Settings { plantation, fires: [fire], warning_ticks }, readings)
    for tick in 1..=3000 {
      simulation.step()
      if tick % 60 == 0 { simulation.measure(readings) }
    }

    last = simulation.last_readings()
    Console.print("{last.growth.decoded.size} against {last.copying.decoded.size}")
  }
}
```
This prints `66 against 66`, and then `201 against 201`. Each sensor's alarm is raised `warning_ticks` before the first fire reaches it, or at the start if that moment has passed. The default, 0, means no warning. `simulation.raise_alarm(sensor)` and `lower_alarm(sensor)` do it by hand, for both strategies, and do nothing to a dead sensor.

A dead sensor's *last reading* is that of the latest round in which it measured. `last_readings` lists the dead sensors in order, by whether that reading is `decoded`, not decoded but `recoverable`, or `lost`. These are the average numbers decoded, of 512:

| The run | Warning | Growth code | Plain copying |
|-|-:|-:|-:|
| This example, seeds 0 to 9 | none | 70.9 | 70.9 |
| | 26 | 210.1 | 210.1 |
| The same, if the base hears 8 packets a tick | none | 207.4 | 207.4 |
| | 26 | 465.2 | 465.2 |
| The first example, which is one long round, seeds 0 to 99 | none | 438.6 | 385.4 |
| | 3 | 427.8 | 404.9 |
| | 26 | 436.3 | 427.1 |

**Alarms help plain copying too, and leave the growth code little or no lead.** With a round every 60 ticks, the two save the same number, so all of the gain is the alarms'. In one long round, a warning of 26 cuts the lead from 53 readings to 9, and copying was ahead for one seed of the hundred. There the growth code itself saves slightly fewer than with no warning.

## Replacing dead sensors
This fire leaves 228 sensors alive, and cuts 106 of them off from the base. `replace` puts a new sensor in a dead one's place, for both strategies, so a planner can see which are worth replacing first.
```stet
import local/growthcode { Fire, Place, Plantation, Settings, Simulation }

fn main() {
  plantation = Plantation { columns: 32, rows: 16, radio_range: 3 }
  origin = Place { column: 16, row: 8 }
  fire = Fire { origin, start_tick: 100, ticks_per_gap: 26, radius: 10 }
  readings = List.filled_by(plantation.sensors(), sensor => u64(280 + sensor))
  plans: List<List<u16>> = [[], [10, 11, 12, 13], [12, 15, 18, 21]]
  for plan in plans {
    var simulation = Simulation.new(Settings { plantation, fires: [fire] }, readings)
    for _ in 0..400 { simulation.step() }
    simulation.measure(readings)  // The new sensors join a round that the old ones weren't in.
    for sensor in plan {
      if not simulation.replace(sensor, reading: 290) { Console.print("{sensor} wasn't replaced") }
    }

    for _ in 0..10_000 { simulation.step() }
    report = simulation.report(round: 1)
    Console.print("{report.growth.decoded} against {report.copying.decoded}, of {report.alive}")
  }
}
```
With no new sensors this prints `122 against 122, of 228`. Four at the edge of the burn only add their own readings: `126 against 126, of 232`. Four that bridge it along the top row reconnect the rest: `149 against 182, of 232`. **Such a thin bridge is slow, and the growth code is behind at first.** Over seeds 0 to 9, it averaged 144 readings against 179 after those 10,000 ticks. After 50,000 it always had all 232, and copying averaged 230.

The new sensor has the old one's id and place, and nothing that it held. It starts with the given reading for the current round, an ordinary copy in every slot, and its alarm lowered. From then on it's a living sensor like any other, in the reports too. Fires that have already reached its place don't harm it. The next to arrive burns it, with the usual warning, which comes at once if its moment has passed. The base keeps what it has from the old sensor, whose packets go on being traded.

`replace` returns false, and changes nothing, in two cases:
- **The sensor is alive.**
- **The old sensor has traded or sent in the current round, and the new reading is different.** Packets name a reading by its sensor and round alone, so the base would confuse the two, and decode wrong readings for other sensors too. Call `measure` between the death and the replacement. The same goes for nodes that you run yourself: start a new one in a round that the old one never measured in.

## Using the nodes and the base yourself
```stet
import local/growthcode { Base, Frame, Node }

fn main() {
  var ridge = Node.new(sensor: 0, slots: 1, round: 1, reading: 612)
  var gully = Node.new(sensor: 1, slots: 1, round: 1, reading: 287)
  ridge.trade(edit gully, degree: 1)  // Then the ridge burns.

  var base = Base.new(sensors: 2)
  frame = Frame(gully.send_copy(degree: 2))  // This holds 612 XOR 287.
  _ = base.receive(Frame.parse(frame.bytes()))
  _ = base.receive(gully.own_packet())
  if base.reading(round: 1, sensor: 0) is some(reading) { Console.print("{reading}") }  // 612
}
```

| Call | What it does |
|-|-|
| `node.offer(degree)`, `node.accept(packet)` | The two halves of a trade, with no other trade, send, measurement or raising of the alarm by that node between them. On a lossy radio, resend the same frame until it arrives, and accept it only once. A one-way trade or a second `accept` overwrites a packet. Frames have no serial number, so your radio has to spot the repeats |
| `node.send_copy(degree)` | Returns the next packet for the base, which is an urgent one if the node holds any |
| `node.own_packet()` | Returns the node's reading, unmixed. If the base hears the node, send this in each round too, since after a fire `send_copy` may never get it there |
| `node.measure(round, reading)` | Takes a reading in a later round |
| `node.raise_alarm()`, `node.lower_alarm()`, `node.is_alarm_raised` | Only a reading's first alarm copies it, and lowering an alarm changes no packet. `packet.is_urgent` tells the two kinds apart |
| `Schedule.new(sensors).degree_after(heard)` | The degree to use once the base should have heard that many packets of this round |
| `Frame(packet).bytes()`, `Frame.parse(bytes)` | A packet as 18 to 32 bytes, with a CRC-32. An urgent one takes 19 |
| `base.receive(packet)` | Decodes all that follows from a packet, and returns how many readings were new |
| `base.reading(round, sensor)`, `base.decoded(round)` | One reading, or the sensors whose readings are known |
| `base.is_disputed(round)` | Whether a packet of that round contradicts the decoded readings |
| `base.newest_reading(sensor)` | The sensor's newest decoded `reading` and its `round`, among the kept rounds, or none |
| `base.forget_before(round)` | Frees the earlier rounds |

A reading is any 64 bits, and there can be up to 65,536 sensors. A slot takes 32 bytes and mixes at most 8 readings. Give each sensor its own id, and don't reuse a round's number after a restart. The checksum catches noise, but not forgery.

**Ask whether a round is disputed before you trust its readings.** If a sensor restarts and sends a second reading in one round, the base can decode wrong readings, for other sensors too. A round is *disputed* just when the base has decoded every ingredient of some packet that it took in that round, and the packet isn't their XOR, whichever came first. The base can't know which is right, so its readings stay as they are, and the round stays disputed until it's forgotten. **An undisputed round can still be wrong,** since the packet that would show it may never arrive. From 612 XOR 287 and then 290, the base decodes 601, and there's no dispute until it hears 612 or 287.

**On a lossy radio, resend an urgent packet until the base acknowledges it.** `send_copy` makes the node's copies ordinary as soon as it returns the packet, so the node won't hurry that reading again, and its next reading may overwrite it. For the same reason, only call `send_copy` on a node that the base can hear. Repeats do the base no harm.

**Check a packet's round before a node accepts it, and before the base receives it.** They take any round, since only your program knows the time. Drop any packet whose round can't have begun yet. `trade` leaves no room for that, so use `offer` and `accept` if a neighbor's rounds could be wrong. Without the check:
- **Nodes lose slots.** `measure` replaces the oldest rounds of each kind first, so packets from far ahead outlast the real ones, and pile up. Among 25 nodes of four slots, one whose round numbers ran a million ahead came to fill over a quarter of the slots.
- **The base loses memory.** A round's first packet costs it up to 20 bytes for each of its sensors, and `forget_before` can't free a round that's ahead without forgetting the current one too. Such a round also stays its sensor's `newest_reading`.

## Getting every reading
If a round lasts long enough, the base gets all of its readings, with any number of slots. That's so after false alarms too, once no more are being raised, whether or not they're lowered. Mixtures never stop changing, since a node takes its reading back out of one that returns to it, and now and then passes one on as it is. So the base goes on hearing new ones until it can peel them. This depends on four things:
- **Nothing is destroyed or lost.** Both halves of each trade are accepted exactly once, and the base keeps the round.
- **Every sensor has a chain of neighbors to one that the base hears.** The nodes go on trading, and those near the base go on calling `send_copy`.
- **The order of the trades is left to chance,** as it is when each of three or more nodes calls a random neighbor. With one slot, a fixed order can take a packet around the same circle for ever, and with any number it can do so to an urgent packet. Two nodes that only have each other have no such choice. An urgent packet goes first, so every second trade can take it away from the sender again. **So any pair, whatever its slots, must toss a coin before each send to the base, and make one extra trade on heads.**
- **The degree gets to at least 2,** as `Schedule.new(sensors)` has it do. Nodes may then measure at different moments. If the degree stays at 1, all of them have to measure before any trades again, since one that measures late can overwrite another's only packets. An alarm can overwrite them too, so after one, waiting may miss a reading if the degree stays at 1, as it does in plain copying.

The simulation sees to the last two, except after an alarm in plain copying or with `final_degree: 1`. A simulated pair needs no coin, since the base listens after each of its trades. There's no deadline, because packets wander at random. In ten runs of the growth code with one slot and a radio range of 1, a grid of 512 sensors took under 2,300 ticks at 8 packets a tick, and a line of 200 that was heard at one end took up to 58,000.

## What's proved
Of the nodes, the frames and the base:
- **Every decoded reading is exactly what its sensor measured in that round,** however nodes measure, trade and raise alarms, and however their frames are lost, delayed or repeated (proved.stet). Your program has to see that no id has two readings in a round, as it could after a restart, and that no frame is forged. The proof also assumes that the checksum catches all damage. Otherwise the base can decode wrong readings, for other sensors too, and the round may not be disputed.
- **A round is disputed just when one of its packets contradicts its decoded readings,** and stays so until it's forgotten. One whose packets were all made from one reading for each sensor is never disputed.
- **Rounds are never mixed.** A node only mixes its reading into a packet of the same round, and a packet changes no reading of another round at the base.
- **A node keeps its own reading** until it takes one in a later round. The new one also goes in half of its slots, rounded up.
- **A node never exceeds its slots.** Measuring, alarms, trading and sending allocate nothing.
- **The base leaves no mixture with just one unknown,** among all the packets that it has taken in the rounds that it keeps. It only refuses one with an unknown sensor or a forgotten round.
- **A node never takes another sensor's reading out of a packet,** nor the packet's first ingredient. A new reading or an alarm can still overwrite the whole packet, even if it's a reading's last copy.
- **An urgent packet is always one unmixed reading.** A node offers or sends it, unchanged, before any ordinary packet in its slots. Trades, frames and lowering an alarm leave it urgent. When `send_copy` returns it, the sender's copies of it become ordinary, and no others do.
- **Raising an alarm puts urgent copies of the reading in half of the slots,** rounded up, unless that reading has had them already. Then it only raises the alarm. A reading that's taken during an alarm gets its urgent copies at once, and any other gets ordinary ones.
- **An alarm or a new reading never overwrites an urgent packet while sparing an ordinary one,** nor a packet while sparing an older one of its kind.
- **`newest_reading` is the sensor's decoded reading of the latest kept round that has one,** and none only if no round does.
- **The base's counts are right.** `decoded` lists each sensor that has a `reading`, once, and no others, and `receive` returns how many it added.
- **`base.decodable_with(round, packets)` misses no reading** that the base has, or could peel if it also got those packets. Unless the packets contradict each other, it lists none that they leave in doubt.
- **`forget_before` leaves the kept rounds whole,** with their readings and their unsolved mixtures.
- **Every packet reads back from its frame,** and `Frame.parse` accepts no bytes that aren't some packet's frame.
- **No call of a node, a frame or the base panics,** whatever packets or bytes it's given, as long as memory lasts. A node's `measure` and `raise_alarm`, and the base's `receive`, `decodable_with` and `forget_before`, always end.

Of a simulation, with any settings, rounds, alarms, deaths and replacements:
- **Every reading that either base decodes is the one that you gave it,** and each living node has its latest reading and its set number of slots.
- **No round is ever disputed.**
- **Once a sensor has sent the base a packet during a round, both bases have its reading of that round,** and keep it.
- **The comparison is fair.** Wherever the growth code has a packet, in a slot or at the base, plain copying has that packet's first ingredient, unmixed. The same packets are urgent, the same alarms are raised and the same sensors are dead for both.
- **A dead sensor stays dead until it's replaced.** It never measures, trades or sends, and its alarm never changes.
- **A replacement changes no other node, and neither base.** The new sensor is alive under both strategies, and holds nothing but the reading that you gave it.
- **A living sensor is never replaced,** and a refusal changes nothing. A dead one is never refused if it has no reading of this round, or has the same one as the new sensor.
- **A report counts what it says.** `decoded` counts the base's readings of the round, and `rescued` those from sensors that are dead now. `recoverable` counts what `decodable_with` lists, given all that the living nodes hold, even those that are cut off from the base.
- **`last_readings` has each dead sensor in just one list,** in order, and no living one. It's in `decoded` if the base has its last reading, in `recoverable` if that reading is only recoverable, and otherwise in `lost`.
- **`Fire.arrival_at` is exact.** It gives the first tick by which the front has had time to get to a place within its radius, and none for any other place.

The proofs assume the claims of Stet's own libraries. They don't say that any sensor gets to send, or that a reading gets to the base by way of other sensors. These are only tested:
- That waiting gets every reading, even from a pair that tosses its coin, and the growth code's lead, which are matters of chance and are tried with many seeds, with alarms and without.
- That the base could really peel every reading that `decodable_with` lists, and so every one that's called recoverable.
- That with no alarm every packet goes where it did before there were alarms, and likewise with no replacement. Each is tried with 50 seeds.
- That forgetting a round takes little longer when many others are kept.
- That a slot takes at most 32 bytes, which is measured by what `Node.new` allocates.
- That damage changes a frame's checksum, which is tried with every error of one or two bits in a frame of each size.
- When mixtures grow, in a `Schedule` and in a simulation, which packets stop growing, and when a node skips a slot or leaves an offer as it is.
- Which neighbors a simulated sensor calls, which sensors the base hears, when a warning raises an alarm, and that a sensor dies when the first fire arrives or `destroy` is called, and at no other time.
- Which fire burns a new sensor, when its alarm is raised, and that a dead sensor that neither traded nor sent can be replaced with a different reading in the same round.
- That `Schedule`, `Fire` and the simulation as a whole don't panic.
- That a program that imports the package can be released, which proves the claims that it depends on again. `test/release.sh` tries one that says `must not panic`. `slow/releases.sh` tries the examples above, and the gate leaves it out, so run it after changing a claim or a proof.

The decoder, the disputes, a node's slots, the reports, the last readings and the fires are also tested against plain models. The simulation checks as it runs that it's given real sensors and a reading for each, and panics otherwise. A number that's outside its type's range, such as 0 slots, is caught in the caller, and panics there.

## Speed
`stet build bench/main.stet -o tmp/bench && tmp/bench` times 65,536 sensors. On one core of a shared x86-64 machine, the base took 30 to 110 ns a packet, or 0.5 to 1.2 µs if the largest mixtures came first. A tick of both strategies took 6 to 10 ms and a report about 30 ms, all in under 50 MB. In a separate run of as many sensors, which burned over 250 rounds, `last_readings` took about 50 ms. Replacing all 65,536, with another fire to come, took up to 1.2 s. `forget_before` only looks at the rounds that it frees: replaying a year of one-minute rounds from 16 sensors took about 0.2 s, whether the base kept ten rounds, a week or all of them. `newest_reading` looks at each kept round, and a node that holds an urgent packet may look through all of its slots at each trade or send.
