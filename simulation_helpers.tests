// What the tests of a simulation share.

import ./helpers { readings_of }
import ./network { LastReadings }
import ./plantation { Plantation }
import ./simulation { Settings, Simulation }

// A plantation whose sensors only hear those next to them.
pub fn grid(columns: Int, rows: Int) -> Plantation { Plantation { columns, rows, radio_range: 1 } }

// This and `measure` give each sensor its `reading_of` the round.
pub fn start(settings: Settings) -> Simulation {
  Simulation.new(settings, readings_of(0, settings.plantation.sensors()))
}

pub fn measure(edit simulation: Simulation) {
  simulation.measure(readings_of(simulation.round + 1, simulation.settings.plantation.sensors()))
}

pub fn run(edit simulation: Simulation, ticks: Int) {
  for _ in 0..ticks { simulation.step() }
}

// These check both strategies.

pub fn expect_alarm(simulation: Simulation, sensor: Int, is_raised: Bool, urgent_packets: Int) {
  for node in [simulation.growth.nodes[sensor], simulation.copying.nodes[sensor]] {
    expect node.is_alarm_raised == is_raised
    expect node.slots.count(held => held.is_urgent) == urgent_packets
  }
}

pub fn expect_last_readings(simulation: Simulation, expected: LastReadings) {
  last = simulation.last_readings()
  expect last.growth == expected and last.copying == expected
}
