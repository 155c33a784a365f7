// How the tests run a network until its base has every reading of a round.

import growthcode { Base, Degree, Network, Node, Round, Schedule, Settings, Simulation }
import random
import ../helpers { last_sent, reading_of }
import ../simulation_helpers { measure, run, start }

pub const patience = 20_000  // In ticks.

pub fn is_complete(base: Base, round: Round) -> Bool { base.decoded(round).size == base.sensors }

pub fn expect_every_reading(base: Base, round: Round) {
  expect is_complete(base, round)
  for sensor in 0..base.sensors {
    expect base.reading(round, u16(sensor)) == reading_of(round, sensor)
  }
}

// Runs ticks until the base has the whole round. `run_tick` is given each one's number, and the
// base.
pub fn expect_whole_round(take base: Base, round: Round, ticks: Int, run_tick: fn(Int, edit Base)) {
  for tick in 0..ticks {
    if is_complete(base, round) { break }
    run_tick(tick, edit base)
  }

  expect_every_reading(base, round)
}

// An alarm with no fire behind it, which may be lowered at once.
pub data FalseAlarm { pick: u8, moment: u8, is_lowered: Bool = false }
pub type FalseAlarms = List<FalseAlarm> where 1 <= it.size <= 20

// These run a simulation.

pub type Strategy = growth | copying

fn network_of(simulation: Simulation, strategy: Strategy) -> read Network {
  if strategy is :growth { simulation.growth } else { simulation.copying }
}

// Runs each earlier round for its number of ticks, and then waits for all of the next one. The
// alarms come during that one, and since they overwrite packets, plain copying may miss readings.
pub fn expect_delivery(settings: Settings, earlier_rounds: [u8] = [], alarms: [FalseAlarm] = []) {
  var simulation = start(settings)
  for ticks in earlier_rounds {
    run(edit simulation, ticks)
    measure(edit simulation)
  }

  round_start = simulation.tick
  for alarm in alarms.sorted_by(alarm => alarm.moment) {
    while simulation.tick < round_start + alarm.moment { simulation.step() }
    sensor = u16(Int(alarm.pick) % settings.plantation.sensors())
    simulation.raise_alarm(sensor)
    if alarm.is_lowered { simulation.lower_alarm(sensor) }
  }

  strategies = if alarms.is_empty() { Strategy.all[..] } else { [Strategy.growth][..] }
  for strategy in strategies { expect_delivery_from_slots(simulation, strategy) }
  expect_delivery_to_bases(simulation, strategies, patience)
}

pub fn expect_delivery_to_bases(take simulation: Simulation, strategies: [Strategy], ticks: Int) {
  deadline = simulation.tick + ticks
  for strategy in strategies {
    while simulation.tick < deadline
        and not is_complete(network_of(simulation, strategy).base, simulation.round) {
      simulation.step()
    }

    expect_every_reading(network_of(simulation, strategy).base, simulation.round)
  }
}

// A simulated base is sent its nearest sensors' own readings, which would hide packets that are
// stuck, and a program needn't send those. So this listens beside it, to their slots alone.
fn expect_delivery_from_slots(take simulation: Simulation, strategy: Strategy) {
  (settings, round) = (simulation.settings, simulation.round)
  sensors = settings.plantation.sensors()
  near_base = List.filled_by(sensors, sensor => u16(sensor)).filter(sensor => {
    settings.plantation.place_of(sensor).is_within(settings.base_range, settings.base_place)
  })

  var rng = random.stream(settings.seed, 1)
  expect_whole_round(Base.new(sensors), round, patience, (_, base) => {
    degree = if strategy is :growth { simulation.degree() } else { 1 }
    simulation.step()
    for sensor in rng.sample(near_base, settings.base_packets_per_tick) {
      _ = base.receive(last_sent(network_of(simulation, strategy).nodes[sensor], degree))
    }
  })
}

// These run nodes by hand.

pub fn node_in(round: Round, sensor: Int, slots: Int) -> Node {
  Node.new(u16(sensor), slots, round, reading_of(round, sensor))
}

// Each node calls a random neighbor in every tick, and one of them sends at fixed times.
pub data Routine {
  neighbors: List<List<Int>>,
  slots: List<Int>,
  // How many trades the network has made when each node measures.
  measures_after: List<Int>,
  sender: Int = 0,
  first_send: Int = 0,
  ticks_per_send: Int,
  final_degree: Degree = 8,
}

// Before each trade, `meddle` is given how many the network has made, and its nodes.
pub fn expect_routine_delivery(
  routine: Routine,
  round: Round,
  seed: Int,
  meddle: fn(Int, edit [Node]) = leave_alone,
) {
  sensors = routine.neighbors.size
  schedule = Schedule.new(sensors, routine.final_degree)
  var nodes = List.filled_by(sensors, at => node_in(round - 1, at, routine.slots[at]))
  var rng = random.new(seed)
  expect_whole_round(Base.new(sensors), round, patience, (tick, base) => {
    degree = schedule.degree_after(tick / routine.ticks_per_send)
    for caller, neighbors in routine.neighbors {
      trades = tick * sensors + caller
      for at, moment in routine.measures_after {
        if moment == trades { nodes[at].measure(round, reading_of(round, at)) }
      }

      meddle(trades, edit nodes)
      called = neighbors[rng.below(neighbors.size)]
      nodes.edit_two(caller, called, (a, b) => a.trade(edit b, degree))
    }

    if tick >= routine.first_send and tick % routine.ticks_per_send == 0 {
      _ = base.receive(nodes[routine.sender].send_copy(degree))
    }
  })
}

pub fn leave_alone(_trades: Int, edit _nodes: [Node]) {}
