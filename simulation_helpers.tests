// What the tests of a simulation share.

import ./fire { Fire }
import ./helpers { FewOrNone, readings_of }
import ./network { LastReadings }
import ./plantation { Place, Plantation }
import ./simulation { Settings, Simulation }

pub const readme_plantation = Plantation { columns: 32, rows: 16, radio_range: 3 }

pub const corner_fire = Fire {
  origin: Place { column: 31, row: 15 },
  start_tick: 100,
  ticks_per_gap: 26,
  radius: 40,
}

const middle_fire = Fire { ..corner_fire, origin: Place { column: 16, row: 8 }, radius: 10 }

// The settings of the README's three simulations. The second has no warning here.
pub const first_example = Settings { plantation: readme_plantation, fires: [corner_fire] }

pub const second_example = Settings {
  plantation: readme_plantation,
  fires: [Fire { ..corner_fire, start_tick: 2100 }],
}

pub const third_example = Settings { plantation: readme_plantation, fires: [middle_fire] }

// A fire to generate, which starts in or beside a small grid.
pub data SmallFire {
  column: FewOrNone,
  row: FewOrNone,
  start: FewOrNone,
  ticks_per_gap: FewOrNone,
  radius: FewOrNone,
}

// A longer test spaces the starts more widely, so that fires go on arriving until it ends.
pub fn fires_of(drawn: [SmallFire], ticks_between_starts: Size) -> List<Fire> {
  drawn.map(small => Fire {
    origin: Place { column: u16(small.column), row: u16(small.row) },
    start_tick: ticks_between_starts * small.start,
    ticks_per_gap: u32(small.ticks_per_gap),
    radius: u32(small.radius),
  })
}

// A plantation whose sensors only hear those next to them.
pub fn grid(columns: Int, rows: Int) -> Plantation { Plantation { columns, rows, radio_range: 1 } }

// This and `measure` give each sensor its `reading_of` the round.
pub fn start(settings: Settings) -> Simulation {
  Simulation.new(settings, readings_of(0, settings.plantation.sensors()))
}

pub fn measure(edit simulation: Simulation) {
  simulation.measure(readings_of(simulation.round + 1, simulation.settings.plantation.sensors()))
}

pub fn run(edit simulation: Simulation, ticks: Int) {
  for _ in 0..ticks { simulation.step() }
}

// Measures after each `ticks_per_round` of the ticks.
pub fn run_in_rounds(edit simulation: Simulation, ticks: Int, ticks_per_round: Int) {
  for tick in 1..=ticks {
    simulation.step()
    if tick % ticks_per_round == 0 { measure(edit simulation) }
  }
}

// These check both strategies.

pub fn expect_alarm(simulation: Simulation, sensor: Int, is_raised: Bool, urgent_packets: Int) {
  for node in [simulation.growth.nodes[sensor], simulation.copying.nodes[sensor]] {
    expect node.is_alarm_raised == is_raised
    expect node.slots.count(held => held.is_urgent) == urgent_packets
  }
}

pub fn expect_last_readings(simulation: Simulation, expected: LastReadings) {
  last = simulation.last_readings()
  expect last.growth == expected and last.copying == expected
}
