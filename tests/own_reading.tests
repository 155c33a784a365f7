// A simulated sensor's first packet to the base in each round is its own reading.

import growthcode { Round, Settings, Simulation }
import ../helpers { reading_of }
import ../simulation_helpers { grid, measure, readme_plantation, run, run_in_rounds, start }

const seeds = 200

// The base hears every sensor in every tick.
const nine_in_range = Settings { plantation: grid(3, 3), base_packets_per_tick: 9 }

// Both bases have these sensors' readings of the round, and no others.
fn expect_decoded(simulation: Simulation, round: Round, sensors: [u16]) {
  for base in [simulation.growth.base, simulation.copying.base] {
    expect base.decoded(round).sorted() == sensors
    for sensor in sensors {
      expect base.reading(round, sensor) == reading_of(round, sensor)
    }
  }
}

test "a last survivor beside the base delivers its own reading" {
  set_time_limit(120s)
  var simulation =
    start(Settings { plantation: readme_plantation, slots: each(1, 4), seed: each(0..seeds) })
  run(edit simulation, 50)
  for sensor in 1..512 { simulation.destroy(u16(sensor)) }
  run(edit simulation, 2000)
  expect simulation.growth.base.reading(0, 0) == reading_of(0, 0)
  expect simulation.copying.base.reading(0, 0) == reading_of(0, 0)
}

test "a base that hears every sensor has a whole round after one tick" {
  everyone = List.filled_by(9, sensor => u16(sensor))
  var simulation = start(Settings { ..nine_in_range, seed: each(0..seeds) })
  simulation.step()
  expect_decoded(simulation, 0, everyone)

  run(edit simulation, 99)
  measure(edit simulation)
  simulation.step()
  expect_decoded(simulation, 1, everyone)
}

test "a sensor's own reading is the one packet that it sends in that tick" {
  var simulation =
    start(Settings { plantation: readme_plantation, base_range: 0, seed: each(0..seeds) })
  simulation.step()
  expect_decoded(simulation, 0, [0])
}

test "nothing is sent for a sensor that dies before it's drawn" {
  var simulation = start(Settings { ..nine_in_range, seed: each(0..seeds) })
  simulation.destroy(4)
  simulation.step()
  expect_decoded(simulation, 0, [0, 1, 2, 3, 5, 6, 7, 8])
}

test "a sensor's second packet comes from its slots" {
  var simulation =
    start(Settings { plantation: grid(2, 1), slots: 1, base_range: 0, seed: each(0..seeds) })
  simulation.step()
  expect_decoded(simulation, 0, [0])

  simulation.destroy(1)
  simulation.step()
  expect_decoded(simulation, 0, [0, 1])
  report = simulation.report(0)
  for tally in [report.growth, report.copying] { expect tally.decoded == 2 and tally.rescued == 1 }
}

test "sending its own reading leaves a sensor's slots as they were, with the same one next" {
  var simulation = start(Settings { plantation: grid(1, 1) })
  for _ in 0..3 {
    before = simulation.growth.nodes
    simulation.step()
    expect simulation.growth.nodes == before and simulation.copying.nodes == before

    // The next packet does take a slot's turn.
    simulation.step()
    expect simulation.growth.nodes != before and simulation.copying.nodes != before
    measure(edit simulation)
  }
}

test "nothing is sent for a round that ends before a sensor is drawn" {
  var simulation = start(Settings { ..nine_in_range, slots: 1, seed: each(0..seeds) })
  measure(edit simulation)
  run(edit simulation, 10)
  expect_decoded(simulation, 0, [])
}

test "a simulation that measures in every tick relays nothing" {
  var simulation = start(Settings { plantation: grid(3, 1), base_range: 0, seed: each(0..seeds) })
  run_in_rounds(edit simulation, 100, ticks_per_round: 1)
  for round in u32(0)..100 { expect_decoded(simulation, round, [0]) }
  expect_decoded(simulation, 100, [])
}
