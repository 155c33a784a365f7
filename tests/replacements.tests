// Putting a new sensor in a dead one's place.

import growthcode {
  Fire, LastReadings, Measurement, Node, Packet, Place, Reading, Round, Settings, Simulation,
}
import random
import ../helpers { reading_of, readings_of }
import ../simulation_helpers {
  SmallFire, expect_alarm, expect_last_readings, fires_of, grid, measure, run, start, third_example,
}

const seeds = 200

fn expect_at_both_bases(simulation: Simulation, round: Round, readings: [Reading?]) {
  for base in [simulation.growth.base, simulation.copying.base] {
    for sensor, reading in readings { expect base.reading(round, u16(sensor)) == reading }
  }
}

// The two are alike now, and stay so into the next round.
fn expect_same_run(take actual: Simulation, take expected: Simulation) {
  for tick in 0..10 {
    expect actual.growth.nodes == expected.growth.nodes
    expect actual.copying.nodes == expected.copying.nodes
    expect actual.last_readings() == expected.last_readings()
    for round in u32(0)..=actual.round { expect actual.report(round) == expected.report(round) }
    actual.step()
    expected.step()
    if tick == 5 {
      measure(edit actual)
      measure(edit expected)
    }
  }
}

// The base hears every sensor in every tick. Sensor 4 died in round 0, with its alarm raised.
fn nine_with_a_dead_center() -> Simulation {
  var simulation =
    start(Settings { plantation: grid(3, 3), base_packets_per_tick: 9, seed: each(0..seeds) })
  simulation.step()
  simulation.raise_alarm(4)
  simulation.destroy(4)
  measure(edit simulation)
  simulation.step()
  simulation
}

test "a new sensor starts afresh, and is heard like any other" {
  var simulation = nine_with_a_dead_center()
  expect simulation.replace(4, 777)
  expect simulation.is_alive(4)
  for node in [simulation.growth.nodes[4], simulation.copying.nodes[4]] {
    expect not node.is_alarm_raised and node.slots == List.filled(4, Packet.single(1, 4, 777))
    expect node == Node.new(4, 4, 1, 777)
  }

  simulation.step()
  for base in [simulation.growth.base, simulation.copying.base] {
    expect base.reading(1, 4) == 777 and base.reading(0, 4) == reading_of(0, 4)
  }

  measure(edit simulation)
  simulation.step()
  for base in [simulation.growth.base, simulation.copying.base] {
    expect base.newest_reading(4) == Measurement { round: 2, reading: reading_of(2, 4) }
  }
}

fn expect_first_round(simulation: Simulation, alive: Int, decoded: Int, rescued: Int) {
  report = simulation.report(0)
  expect report.alive == alive
  for tally in [report.growth, report.copying] {
    expect tally.decoded == decoded and tally.rescued == rescued
  }
}

test "reports count a new sensor as living until it dies too" {
  var simulation = nine_with_a_dead_center()
  expect_first_round(simulation, alive: 8, decoded: 9, rescued: 1)
  expect_last_readings(simulation, LastReadings { decoded: [4], recoverable: [], lost: [] })

  expect simulation.replace(4, 777)
  expect_first_round(simulation, alive: 9, decoded: 9, rescued: 0)
  expect_last_readings(simulation, LastReadings { decoded: [], recoverable: [], lost: [] })

  simulation.destroy(4)
  expect_last_readings(simulation, LastReadings { decoded: [], recoverable: [], lost: [4] })
}

test "replacing a living sensor is refused, and changes nothing" {
  var untouched = nine_with_a_dead_center()
  var tried = copy untouched
  expect not tried.replace(3, each(777, reading_of(1, 3)))
  expect_same_run(tried, untouched)

  expect tried.replace(4, 777) and untouched.replace(4, 777)
  expect_same_run(tried, untouched)
}

test "a new sensor reconnects those that were cut off" {
  var simulation = start(Settings { plantation: grid(3, 1), base_range: 0, seed: each(0..seeds) })
  simulation.destroy(1)
  measure(edit simulation)
  run(edit simulation, 100)
  expect_at_both_bases(simulation, 1, [reading_of(1, 0), none, none])

  expect simulation.replace(1, 777)
  run(edit simulation, 5000)
  expect_at_both_bases(simulation, 1, [reading_of(1, 0), 777, reading_of(1, 2)])
  expect_at_both_bases(simulation, 0, [reading_of(0, 0), none, reading_of(0, 2)])
}

test "a sensor that has traded or sent can't be given another reading in that round" {
  // The lone sensor only sends. Of the pair, one only calls, and the other is only called.
  (columns, base_packets_per_tick, sensor) = each((1, 1, 0), (2, 0, 0), (2, 0, 1))
  var simulation = start(Settings {
    plantation: grid(columns, 1),
    base_packets_per_tick: u16(base_packets_per_tick),
  })

  simulation.step()
  simulation.destroy(u16(sensor))
  run(edit simulation, each(0, 5))
  before = copy simulation
  expect not simulation.replace(u16(sensor), 777)
  expect_same_run(simulation, before)

  measure(edit simulation)
  expect simulation.replace(u16(sensor), 777)
}

test "a sensor that kept its reading to itself can be replaced in the same round" {
  var simulation = start(Settings { plantation: grid(3, 1), base_range: 0, seed: each(0..20) })
  for reading in [u64(555), 777] {
    simulation.destroy(1)
    run(edit simulation, 10)
    expect simulation.replace(1, reading)
  }

  run(edit simulation, 5000)
  expect_at_both_bases(simulation, 0, [reading_of(0, 0), 777, reading_of(0, 2)])
}

test "a new sensor may repeat the reading that the old one shared, which stays the only one" {
  var simulation = start(Settings { plantation: grid(1, 1) })
  simulation.step()
  simulation.destroy(0)
  expect simulation.replace(0, reading_of(0, 0))
  simulation.destroy(0)
  expect not simulation.replace(0, 777)

  // Its first packet is its own reading, so no slot takes a turn.
  expect simulation.replace(0, reading_of(0, 0))
  simulation.step()
  expect simulation.growth.nodes[0] == Node.new(0, 4, 0, reading_of(0, 0))
}

test "the base draws its senders as before once its dead neighbors are replaced" {
  untouched = start(Settings { plantation: grid(3, 3), base_range: 1, seed: each(0..20) })
  var replaced = copy untouched
  for sensor in [u16(3), 0] {
    replaced.destroy(sensor)
    expect replaced.replace(sensor, reading_of(0, sensor))
  }

  expect_same_run(replaced, untouched)
}

test "no replacement makes a base decode a reading that wasn't measured" (seed: Int) {
  plantation = grid(4, 3)
  var simulation = start(Settings { plantation, slots: each(1, 4), base_range: 1, seed })
  var measured: List<List<Reading>> = [readings_of(0, 12)], rng = random.stream(seed, 1)
  for tick in 1..=120 {
    simulation.destroy(u16(rng.below(12)))
    for _ in 0..8 {
      (sensor, reading) = (rng.below(12), rng.next())
      if simulation.replace(u16(sensor), reading) { measured[simulation.round][sensor] = reading }
    }

    run(edit simulation, rng.below(8))
    if tick % 4 == 0 {
      measure(edit simulation)
      measured.push(readings_of(simulation.round, 12))
    }
  }

  for base in [simulation.growth.base, simulation.copying.base] {
    for round, readings in measured {
      for sensor in base.decoded(u32(round)) {
        expect base.reading(u32(round), sensor) == readings[sensor]
      }
    }
  }
}

// Fires reach a lone sensor at ticks 10 and 30, and it's replaced after this many ticks.
fn replaced_after(ticks: Int) -> Simulation {
  origin = Place { column: 0, row: 0 }
  fires = [10, 30].map(start_tick => Fire { origin, start_tick, ticks_per_gap: 1, radius: 1 })
  var simulation =
    start(Settings { plantation: grid(1, 1), fires, warning_ticks: 3, seed: each(0..5) })
  run(edit simulation, ticks)
  measure(edit simulation)
  expect simulation.replace(0, 777)
  simulation
}

test "the next fire burns a new sensor, after the usual warning" {
  var simulation = replaced_after(12)
  for tick in 12..=30 {
    expect_alarm(
      simulation,
      0,
      is_raised: tick >= 27,
      urgent_packets: if tick == 27 { 2 } else { 0 },
    )
    expect simulation.is_alive(0) == (tick < 30)
    simulation.step()
  }
}

test "a new sensor's warning comes at once if its moment has passed" {
  simulation = replaced_after(28)
  expect_alarm(simulation, 0, is_raised: true, urgent_packets: 2)
  for node in [simulation.growth.nodes[0], simulation.copying.nodes[0]] {
    expect node.slots.map(held => held.is_urgent) == [true, true, false, false]
    expect node.slots.all(held => held.payload == 777 and held.round == 1)
  }
}

test "a fire that has just arrived doesn't harm a new sensor" {
  var simulation = replaced_after(30)
  for _ in 30..=100 {
    expect simulation.is_alive(0)
    expect_alarm(simulation, 0, is_raised: false, urgent_packets: 0)
    simulation.step()
  }
}

// The plain version has no fires. It looks at every fire's arrival at every sensor in each tick.
fn burn_by_hand(edit simulation: Simulation, settings: Settings, edit is_warned: [Bool]) {
  for sensor in u16(0)..u16(is_warned.size) {
    for fire in settings.fires {
      arrival = fire.arrival_at(settings.plantation.place_of(sensor)) else continue
      if arrival == simulation.tick { simulation.destroy(sensor) }
    }
  }

  warn_by_hand(edit simulation, settings, edit is_warned)
}

fn warn_by_hand(edit simulation: Simulation, settings: Settings, edit is_warned: [Bool]) {
  for sensor in u16(0)..u16(is_warned.size) {
    for fire in settings.fires {
      arrival = fire.arrival_at(settings.plantation.place_of(sensor)) else continue
      if 0 < arrival - simulation.tick <= settings.warning_ticks and not is_warned[sensor] {
        simulation.raise_alarm(sensor)
        is_warned[sensor] = true
      }
    }
  }
}

fn meddle(edit simulation: Simulation, destroyed: u16, calmed: u16) {
  simulation.destroy(destroyed)
  simulation.lower_alarm(calmed)
  if simulation.tick % 3 == 0 { measure(edit simulation) }
}

test "fires and warnings treat new sensors just as doing it by hand would" (
  drawn: List<SmallFire>,
  seed: Int,
) {
  plantation = grid(4, 3)
  fires = fires_of(drawn, ticks_between_starts: 6)
  settings = Settings { plantation, fires, warning_ticks: each(0, 1, 8), seed }
  var actual = start(settings), by_hand = start(Settings { plantation, seed })
  var is_warned = List.filled(12, false), rng = random.stream(seed, 1)
  for _ in 0..45 {
    burn_by_hand(edit by_hand, settings, edit is_warned)
    (destroyed, calmed) = (u16(rng.below(12)), u16(rng.below(12)))
    meddle(edit actual, destroyed, calmed)
    meddle(edit by_hand, destroyed, calmed)
    for _ in 0..6 {
      sensor = u16(rng.below(12))
      is_replaced = actual.replace(sensor, 777)
      expect by_hand.replace(sensor, 777) == is_replaced
      if is_replaced { is_warned[sensor] = false }
    }

    warn_by_hand(edit by_hand, settings, edit is_warned)
    expect actual.growth.nodes == by_hand.growth.nodes
    expect actual.copying.nodes == by_hand.copying.nodes
    for sensor in u16(0)..12 { expect actual.is_alive(sensor) == by_hand.is_alive(sensor) }
    actual.step()
    by_hand.step()
  }
}

test "in the README's fire, only new sensors that bridge the burn reconnect the far side" {
  set_time_limit(120s)
  plans: List<List<u16>> = [[], [10, 11, 12, 13], [12, 15, 18, 21]]
  (plan, growth, copying) = each((0, 122, 122), (1, 126, 126), (2, 149, 182))
  var simulation = start(third_example)
  run(edit simulation, 400)
  measure(edit simulation)
  for sensor in plans[plan] { expect simulation.replace(sensor, 290) }
  run(edit simulation, 10_000)

  report = simulation.report(1)
  expect report.alive == 228 + plans[plan].size
  expect report.growth.decoded == growth and report.copying.decoded == copying
}
