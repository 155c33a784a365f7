// Alarms in a simulation, whether a program raises them or a fire's warning does.

import growthcode { Fire, Place, Settings, Simulation }
import ../helpers { FewOrNone, reading_of }
import ../simulation_helpers {
  SmallFire, expect_alarm, fires_of, first_example, grid, measure, run, second_example, start,
}

const small = grid(4, 3)

test "a program raises and lowers one sensor's alarm under both strategies" {
  var simulation = start(Settings { plantation: small })
  simulation.raise_alarm(5)
  expect_alarm(simulation, 5, is_raised: true, urgent_packets: 2)
  expect_alarm(simulation, 4, is_raised: false, urgent_packets: 0)
  simulation.lower_alarm(5)
  expect_alarm(simulation, 5, is_raised: false, urgent_packets: 2)
}

test "a dead sensor's alarm can't be raised or lowered" {
  var simulation = start(Settings { plantation: small })
  simulation.raise_alarm(5)
  for sensor in [u16(4), 5] { simulation.destroy(sensor) }
  simulation.raise_alarm(4)
  simulation.lower_alarm(5)
  expect_alarm(simulation, 4, is_raised: false, urgent_packets: 0)
  expect_alarm(simulation, 5, is_raised: true, urgent_packets: 2)
}

test "a sensor sends its own reading first, and then the urgent packet that it holds" {
  var simulation = start(Settings { plantation: grid(2, 1), base_range: 0 })
  simulation.raise_alarm(1)
  simulation.step()
  expect simulation.growth.base.decoded(0) == [0] and simulation.copying.base.decoded(0) == [0]
  expect_alarm(simulation, 0, is_raised: false, urgent_packets: 1)

  simulation.destroy(1)
  simulation.step()
  for base in [simulation.growth.base, simulation.copying.base] { expect base.decoded(0) == [0, 1] }
  expect_alarm(simulation, 0, is_raised: false, urgent_packets: 0)
}

const lone = grid(1, 1)

test "sending its own reading leaves a sensor's urgent copies of it in the slots" {
  var simulation = start(Settings { plantation: lone })
  simulation.raise_alarm(0)
  simulation.step()
  expect_alarm(simulation, 0, is_raised: true, urgent_packets: 2)
  simulation.step()
  expect_alarm(simulation, 0, is_raised: true, urgent_packets: 0)
}

test "a new sensor's alarm makes urgent copies, though the old one's did in the same round" {
  var simulation = start(Settings { plantation: lone })
  simulation.raise_alarm(0)
  simulation.destroy(0)
  expect simulation.replace(0, reading_of(0, 0))
  simulation.raise_alarm(0)
  expect_alarm(simulation, 0, is_raised: true, urgent_packets: 2)
}

fn lone_sensor_in_a_fire(
  start_tick: Size,
  warning_ticks: Size,
  base_packets_per_tick: u16 = 0,
) -> Simulation {
  fire = Fire { origin: Place { column: 0, row: 0 }, start_tick, ticks_per_gap: 1, radius: 1 }
  start(Settings { plantation: lone, fires: [fire], warning_ticks, base_packets_per_tick })
}

test "a warning of 3 raises the alarm 3 ticks before the fire, and only once" {
  var simulation = lone_sensor_in_a_fire(start_tick: 10, warning_ticks: 3)
  run(edit simulation, 6)
  expect_alarm(simulation, 0, is_raised: false, urgent_packets: 0)
  simulation.step()
  expect_alarm(simulation, 0, is_raised: true, urgent_packets: 2)

  simulation.lower_alarm(0)
  run(edit simulation, 5)
  expect_alarm(simulation, 0, is_raised: false, urgent_packets: 2)
}

test "a warning after a false alarm only makes urgent copies of a newer reading" {
  var simulation = lone_sensor_in_a_fire(start_tick: 10, warning_ticks: 3, base_packets_per_tick: 1)
  simulation.raise_alarm(0)
  simulation.lower_alarm(0)
  run(edit simulation, 6)
  expect_alarm(simulation, 0, is_raised: false, urgent_packets: 0)

  has_measured = each(false, true)
  if has_measured { measure(edit simulation) }
  simulation.step()
  expect_alarm(simulation, 0, is_raised: true, urgent_packets: if has_measured { 2 } else { 0 })
}

test "a warning that's already due raises the alarm at the start, if the sensor is alive" {
  warning_ticks = each(10, 50, 1 << 56)
  expect_alarm(lone_sensor_in_a_fire(10, warning_ticks), 0, is_raised: true, urgent_packets: 2)
  expect_alarm(lone_sensor_in_a_fire(0, warning_ticks), 0, is_raised: false, urgent_packets: 0)
}

test "a warning does just what raising each alarm by hand would" (
  drawn: List<SmallFire>,
  destroyed: FewOrNone,
  seed: Int,
) {
  warning_ticks = each(0, 1, 5)
  fires = fires_of(drawn, ticks_between_starts: 3)
  var warned = start(Settings { plantation: small, fires, warning_ticks, seed })
  var by_hand = start(Settings { plantation: small, fires, seed })
  for tick in 0..30 {
    for sensor in u16(0)..12 {
      arrivals = fires.filter_map(fire => fire.arrival_at(small.place_of(sensor)))
      first = arrivals.min() else continue
      if warning_ticks > 0 and tick == max(first - warning_ticks, 0) { by_hand.raise_alarm(sensor) }
    }

    expect warned.growth.nodes == by_hand.growth.nodes
    expect warned.copying.nodes == by_hand.copying.nodes
    warned.destroy(u16(destroyed))
    by_hand.destroy(u16(destroyed))
    warned.step()
    by_hand.step()
  }
}

type Event =
  | step
  | measure
  | raise_alarm(FewOrNone)
  | lower_alarm(FewOrNone)
  | destroy_and_replace(FewOrNone)

fn apply(edit simulation: Simulation, event: Event) {
  match event {
    :step => simulation.step()
    :measure => measure(edit simulation)
    :raise_alarm(sensor) => simulation.raise_alarm(u16(sensor))
    :lower_alarm(sensor) => simulation.lower_alarm(u16(sensor))
    :destroy_and_replace(sensor) => {
      simulation.destroy(u16(sensor))
      expect simulation.replace(u16(sensor), reading_of(simulation.round, sensor))
    }
  }
}

test "it makes no difference whether raised alarms flicker" (events: List<Event>, seed: Int) {
  var steady = start(Settings { plantation: small, slots: each(1, 2, 5), base_range: 1, seed })
  var flickering = copy steady
  for event in events {
    apply(edit steady, event)
    apply(edit flickering, event)
    for node in steady.growth.nodes {
      if not node.is_alarm_raised { continue }
      flickering.lower_alarm(node.sensor)
      flickering.raise_alarm(node.sensor)
    }

    expect flickering.growth.nodes == steady.growth.nodes
    expect flickering.copying.nodes == steady.copying.nodes
  }
}

const with_warning = Settings { ..second_example, warning_ticks: 26 }

table Example    | settings: Settings | ticks: Size | ticks_per_round: Size? {
  one_long_round | first_example      | 1000        | none
  many_rounds    | with_warning       | 3000        | 60
}

// Raises sensor 66's alarm at the end of tick 1. If it flickers, that's done in every tick.
fn run_with_alarm(example: Example, flickers: Bool, seed: Int) -> Simulation {
  var simulation = start(Settings { ..example.settings, seed })
  for tick in 1..=example.ticks {
    simulation.step()
    if example.ticks_per_round is some(ticks) and tick % ticks == 0 { measure(edit simulation) }
    if flickers or tick == 1 {
      simulation.lower_alarm(66)
      simulation.raise_alarm(66)
    }
  }

  simulation
}

test "a flickering alarm saves as many of the README's readings as one that's raised once" {
  set_time_limit(120s)
  (example, total) = each((Example.one_long_round, 4386), (Example.many_rounds, 2077))
  var saved = 0
  for seed in 0..10 {
    (flickering, steady) =
      (run_with_alarm(example, true, seed), run_with_alarm(example, false, seed))
    expect flickering.last_readings() == steady.last_readings()
    for round in u32(0)..=steady.round { expect flickering.report(round) == steady.report(round) }
    saved += flickering.last_readings().growth.decoded.size
  }

  expect saved == total
}
