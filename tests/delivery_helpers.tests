// How the tests wait for a base to get every reading of a round.

import growthcode { Base, Node, Round }
import ../helpers { reading_of }

pub const patience = 20_000  // In ticks.

pub fn is_complete(base: Base, round: Round) -> Bool { base.decoded(round).size == base.sensors }

pub fn expect_every_reading(base: Base, round: Round) {
  expect is_complete(base, round)
  for sensor in 0..base.sensors {
    expect base.reading(round, u16(sensor)) == reading_of(round, sensor)
  }
}

// Runs ticks until the base has the whole round. `run_tick` is given each one's number, and the
// base.
pub fn expect_whole_round(take base: Base, round: Round, ticks: Int, run_tick: fn(Int, edit Base)) {
  for tick in 0..ticks {
    if is_complete(base, round) { break }
    run_tick(tick, edit base)
  }

  expect_every_reading(base, round)
}

pub fn node_in(round: Round, sensor: Int, slots: Int) -> Node {
  Node.new(u16(sensor), slots, round, reading_of(round, sensor))
}
