// Whether every reading gets to a simulation's base if nothing burns.

import growthcode { Degree, Plantation, Settings }
import ./delivery_helpers {
  FalseAlarms, Strategy, expect_delivery, expect_delivery_to_bases, expect_every_reading,
  is_complete, patience,
}
import ../helpers { Few, reading_of }
import ../simulation_helpers { grid, measure, run, start }

test "every reading arrives when the base hears all four sensors" {
  expect_delivery(Settings { plantation: grid(2, 2), seed: each(0..200) })
}

test "every reading arrives along a line" {
  expect_delivery(Settings { plantation: grid(20, 1), seed: each(0..200) })
}

test "every reading arrives through the one sensor that the base hears" {
  expect_delivery(Settings { plantation: grid(8, 1), slots: 2, base_range: 0, seed: each(0..200) })
}

test "every reading arrives from 512 sensors of one slot" {
  set_time_limit(120s)
  expect_delivery(Settings {
    plantation: grid(32, 16),
    slots: 1,
    base_packets_per_tick: 8,
    seed: each(0..5),
  })
}

test "every reading of a later round arrives" {
  expect_delivery(Settings { plantation: grid(20, 1), seed: each(0..200) }, earlier_rounds: [100])
}

test "after false alarms overwrite others' only packets, just mixing gets every reading" {
  set_time_limit(120s)
  var copying_missed = 0
  for seed in 0..200 {
    var simulation = start(Settings { plantation: grid(4, 3), slots: 1, base_range: 0, seed })
    run(edit simulation, 5)
    for sensor in u16(6)..=11 { simulation.raise_alarm(sensor) }
    run(edit simulation, 10_000)
    expect_every_reading(simulation.growth.base, 0)
    copying_missed += Int(not is_complete(simulation.copying.base, 0))
  }

  expect copying_missed >= 190
}

test "every reading of a later round arrives while alarms stay raised" {
  settings = Settings {
    plantation: grid(4, 3),
    slots: each(1, 2, 4),
    base_range: 0,
    seed: each(0..30),
  }

  var simulation = start(settings)
  for sensor in each(u16(0), 6)..12 { simulation.raise_alarm(sensor) }
  for _ in 0..3 {
    run(edit simulation, 5)
    measure(edit simulation)
  }

  expect_delivery_to_bases(simulation, [:growth], patience - simulation.tick)
}

test "every reading arrives once the dead sensors are replaced" (dead: List<u8>, seed: Int) {
  settings = Settings { plantation: grid(4, 3), slots: each(1, 2, 4), base_range: 0, seed }
  var simulation = start(settings)
  run(edit simulation, 20)
  for pick in dead { simulation.destroy(u16(pick % 12)) }
  measure(edit simulation)
  run(edit simulation, each(0, 100))
  for sensor in u16(0)..12 { _ = simulation.replace(sensor, reading_of(1, sensor)) }
  expect_delivery_to_bases(simulation, Strategy.all, patience)
}

type EarlierRounds = List<u8> where it.size <= 3

test "every reading arrives in any connected plantation" (
  columns: Few,
  rows: Few,
  radio_range: Few,
  slots: Few,
  final_degree: Degree,
  base_at: u8,
  base_range: Size,
  base_packets_per_tick: Few,
  earlier_rounds: EarlierRounds,
  alarms: FalseAlarms,
  seed: Int,
) {
  plantation = Plantation { columns, rows, radio_range }
  settings = Settings {
    plantation,
    slots,
    final_degree,
    base_place: plantation.place_of(u16(Int(base_at) % plantation.sensors())),
    base_range: each(0, base_range),
    base_packets_per_tick: u16(base_packets_per_tick),
    seed,
  }

  expect_delivery(settings, earlier_rounds)
  if final_degree >= 2 { expect_delivery(settings, earlier_rounds, alarms) }
}
