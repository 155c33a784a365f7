import ./helpers { Few, reading_of }
import ./node { Node }
import ./packet { Packet }
import ./simulation_helpers { SmallFire, fires_of, grid, measure, run, start }

const small = grid(4, 3)
const medium = Plantation { columns: 12, rows: 12, radio_range: 3 }

type Event = wait(Few) | measure | destroy(u8) | replace(u8) | raise_alarm(u8) | lower_alarm(u8)

fn Simulation.apply(edit self, event: Event) {
  match event {
    :wait(ticks) => run(edit self, 4 * ticks)
    :measure => measure(edit self)
    :destroy(pick) => @destroy(u16(Int(pick) % @alive.size))
    :replace(pick) => {
      dead = List.filled_by(@alive.size, sensor => sensor).filter(sensor => not @alive[sensor])
      if dead.is_empty() { return }
      sensor = dead[Int(pick) % dead.size]
      expect @replace(u16(sensor), reading_of(@round, sensor))
    }
    :raise_alarm(pick) => @raise_alarm(u16(Int(pick) % @alive.size))
    :lower_alarm(pick) => @lower_alarm(u16(Int(pick) % @alive.size))
  }
}

test "the rules hold through any rounds and deaths" (events: List<Event>, slots: Few, seed: Int) {
  var simulation = start(Settings { plantation: small, slots, base_range: 1, seed })
  for event in events {
    simulation.apply(event)
    latest = simulation.round
    for network in [simulation.growth, simulation.copying] {
      for sensor, held in network.nodes {
        if not simulation.is_alive(u16(sensor)) { continue }
        expect held.own_packet() == Packet.single(latest, u16(sensor), reading_of(latest, sensor))
        expect held.slots.size == slots
      }

      for round in 0..=Int(latest) {
        for sensor in network.base.decoded(u32(round)) {
          expect network.base.reading(u32(round), sensor) == reading_of(u32(round), sensor)
        }
      }
    }
  }
}

test "both strategies see the same trades, and copying never mixes" (
  events: List<Event>,
  seed: Int,
) {
  var simulation = start(Settings { plantation: small, final_degree: 3, seed })
  for event in events { simulation.apply(event) }
  for sensor, copier in simulation.copying.nodes {
    for slot, plain in copier.slots {
      mixed = simulation.growth.nodes[sensor].slots[slot]
      expect plain.ingredients() == mixed.ingredients()[..1] and plain.round == mixed.round
      expect mixed.degree <= 3 and plain.is_urgent == mixed.is_urgent
    }
  }
}

test "without mixing, both bases learn the same things" (events: List<Event>, seed: Int) {
  var simulation = start(Settings { plantation: small, final_degree: 1, seed })
  for event in events { simulation.apply(event) }
  expect simulation.growth.nodes == simulation.copying.nodes
  for round in 0..=Int(simulation.round) {
    expect simulation.growth.base.decoded(u32(round)) == simulation.copying.base.decoded(u32(round))
  }
}

test "a dead sensor measures, trades and sends nothing" {
  // The base can only hear sensor 0.
  var simulation = start(Settings { plantation: small, base_range: 0 })
  simulation.destroy(0)
  measure(edit simulation)
  run(edit simulation, 50)
  for network in [simulation.growth, simulation.copying] {
    expect network.nodes[0] == Node.new(0, 4, 0, reading_of(0, 0))
    expect not network.nodes[1..].any(other => other.slots.any(held => held.has(0)))
    expect network.base.decoded(0).is_empty() and network.base.decoded(1).is_empty()
  }
}

test "a lone sensor reaches the base" {
  var simulation = start(Settings { plantation: grid(1, 1) })
  simulation.step()
  expect simulation.growth.base.reading(0, 0) == reading_of(0, 0)
}

test "each round starts again from single readings" {
  var simulation = start(Settings { plantation: small, base_packets_per_tick: 4 })
  run(edit simulation, 6)
  expect simulation.degree() == 8
  measure(edit simulation)
  expect simulation.degree() == 1
}

// Over 4,000 seeds, the growth code had all 144 readings by then for 93%, and copying for none.
// The limits are far enough from those rates to hold for nearly any 200 seeds.
test "the growth code usually has every reading while copying is still missing some" {
  set_time_limit(120s)
  reports = List.filled_by(200, seed => {
    var simulation = start(Settings { plantation: medium, seed })
    run(edit simulation, 3 * 144)
    simulation.report(0)
  })

  expect reports.count(report => report.growth.decoded == 144) >= 170
  expect reports.sum(report => 144 - report.growth.decoded) <= 40
  expect reports.count(report => report.copying.decoded == 144) <= 3
}

test "a report on two sensors, one of which dies after a trade" {
  var simulation = start(Settings { plantation: grid(2, 1), base_range: 0 })
  expect simulation.report(0).growth == Tally { decoded: 0, rescued: 0, recoverable: 2 }

  // Sensor 0 sends its own reading, and holds a copy of its neighbor's.
  simulation.step()
  simulation.destroy(1)
  both = Tally { decoded: 1, rescued: 0, recoverable: 2 }
  expect simulation.report(0) == Report { tick: 1, alive: 1, growth: both, copying: both }

  simulation.destroy(0)
  expect simulation.report(0).growth == Tally { decoded: 1, rescued: 1, recoverable: 1 }
  expect simulation.report(1).growth == Tally { decoded: 0, rescued: 0, recoverable: 0 }
}

test "a dead sensor's last reading can arrive during the next round" {
  var simulation = start(Settings { plantation: medium })
  run(edit simulation, 10)
  for sensor in 100..144 { simulation.destroy(u16(sensor)) }
  measure(edit simulation)
  before = simulation.report(0)
  run(edit simulation, 300)
  expect simulation.report(0).growth.rescued > before.growth.rescued
  expect simulation.report(1).growth.rescued == 0 and simulation.report(1).growth.recoverable == 100
}

test "mixing leaves more to recover when nearly every sensor is destroyed" {
  var simulation = start(Settings { plantation: medium, seed: each(0..5) })
  run(edit simulation, 170)
  for sensor in 12..144 { simulation.destroy(u16(sensor)) }
  report = simulation.report(0)
  expect report.growth.recoverable > report.copying.recoverable
}

test "a sensor dies when the first fire reaches it" {
  fires: List<Fire> = [
    Fire { origin: Place { column: 0, row: 0 }, start_tick: 0, ticks_per_gap: 2, radius: 3 },
    Fire { origin: Place { column: 4, row: 0 }, start_tick: 1, ticks_per_gap: 0, radius: 1 },
  ]

  var simulation = start(Settings { plantation: grid(7, 1), fires })
  for picture in ["x......", "x..xxx.", "xx.xxx.", "xx.xxx.", "xxxxxx.", "xxxxxx."] {
    expect simulation.alive == picture.bytes.map(mark => mark == '.')
    simulation.step()
  }
}

// The plain version, which compares squares and so needs no floats.
fn has_reached(blaze: Fire, column: Int, row: Int, tick: Int) -> Bool {
  squared = (column - blaze.origin.column).pow(2) + (row - blaze.origin.row).pow(2)
  elapsed = tick - blaze.start_tick
  squared <= Int(blaze.radius).pow(2)
    and elapsed >= 0
    and squared * Int(blaze.ticks_per_gap).pow(2) <= elapsed.pow(2)
}

test "just the sensors that a fire has reached are dead" (drawn: List<SmallFire>) {
  fires = fires_of(drawn, ticks_between_starts: 3)
  var simulation = start(Settings { plantation: small, fires })
  for tick in 0..30 {
    for sensor in 0..12 {
      is_burned = fires.any(blaze => has_reached(blaze, sensor % 4, sensor / 4, tick))
      expect simulation.is_alive(u16(sensor)) != is_burned
    }

    simulation.step()
  }
}

test "the base hears as many of the living sensors in its range as it may, and no others" {
  // Nobody has a neighbor, so each packet is its sender's own reading.
  base_packets_per_tick = u16(each(0..8))
  var simulation = start(Settings {
    plantation: Plantation { ..small, radio_range: 0 },
    base_place: Place { column: 3, row: 1 },
    base_range: 1,
    base_packets_per_tick,
    seed: each(0..5),
  })

  simulation.destroy(6)
  simulation.step()
  heard = simulation.growth.base.decoded(0)
  expect heard.size == min(base_packets_per_tick, 5)
  expect heard.all(sensor => sensor is 2 | 3 | 7 | 10 | 11)
}

test "a last survivor with nobody to trade with still sends the base every slot" {
  var simulation = start(Settings { plantation: medium, base_range: 0 })
  run(edit simulation, 10)
  for sensor in 1..144 { simulation.destroy(u16(sensor)) }
  run(edit simulation, 4)
  for held in simulation.copying.nodes[0].slots {
    expect simulation.copying.base.reading(0, held.ingredients()[0]) == held.payload
  }
}

test "the growth code stays ahead in a round that shares the slots with an earlier one" {
  var simulation = start(Settings { plantation: medium, slots: each(2, 3, 4) })
  run(edit simulation, 50)
  measure(edit simulation)
  run(edit simulation, 144)
  expect simulation.degree() == 1
  run(edit simulation, 4 * 144)
  report = simulation.report(1)
  expect report.growth.decoded > report.copying.decoded
}

test "mixtures grow no faster than the sensors near the base can send" {
  var simulation = start(Settings { plantation: medium, base_range: 0, base_packets_per_tick: 50 })
  run(edit simulation, 50)
  expect simulation.degree() == 1
}

type UpToSix = Int where 1 <= it <= 6

test "a simulation runs with any ranges, places and fires" (
  columns: UpToSix,
  rows: UpToSix,
  slots: UpToSix,
  radio_range: Size,
  base_range: Size,
  base_place: Place,
  base_packets_per_tick: u16,
  fires: List<Fire>,
  warning_ticks: Size,
) {
  plantation = Plantation { columns, rows, radio_range }
  settings = Settings {
    plantation,
    fires,
    warning_ticks: each(0, warning_ticks),
    slots,
    base_place,
    base_range,
    base_packets_per_tick,
  }

  var simulation = Simulation.new(settings, List.filled(plantation.sensors(), u64(7)))
  for _ in 0..10 { simulation.step() }
  report = simulation.report(0)
  for tally in [report.growth, report.copying] {
    expect tally.rescued <= tally.decoded <= tally.recoverable
    expect report.alive <= tally.recoverable <= plantation.sensors()
  }
}
