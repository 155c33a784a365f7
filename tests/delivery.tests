// Whether every reading gets to the base if nothing burns.

import growthcode { Base, Degree, Network, Node, Plantation, Round, Schedule, Settings, Simulation }
import random
import ../helpers { Few, last_sent, reading_of }
import ./delivery_helpers {
  expect_every_reading, expect_whole_round, is_complete, node_in, patience,
}
import ../simulation_helpers { grid, measure, run, start }

// An alarm with no fire behind it, which may be lowered at once.
data FalseAlarm { pick: u8, moment: u8, is_lowered: Bool = false }
type FalseAlarms = List<FalseAlarm> where 1 <= it.size <= 20

// Runs a test both with these alarms and with none.
fn with_and_without(alarms: [FalseAlarm]) -> [FalseAlarm] { alarms[..each(0, alarms.size)] }

fn raise_due(alarms: [FalseAlarm], moment: Int, edit nodes: [Node]) {
  for alarm in alarms {
    if alarm.moment != moment { continue }
    edit node = nodes[Int(alarm.pick) % nodes.size]
    node.raise_alarm()
    if alarm.is_lowered { node.lower_alarm() }
  }
}

type Strategy = growth | copying

fn network_of(simulation: Simulation, strategy: Strategy) -> read Network {
  if strategy is :growth { simulation.growth } else { simulation.copying }
}

// Runs each earlier round for its number of ticks, and then waits for all of the next one. The
// alarms come during that one, and since they overwrite packets, plain copying may miss readings.
fn expect_delivery(settings: Settings, earlier_rounds: [u8] = [], alarms: [FalseAlarm] = []) {
  var simulation = start(settings)
  for ticks in earlier_rounds {
    run(edit simulation, ticks)
    measure(edit simulation)
  }

  round_start = simulation.tick
  for alarm in alarms.sorted_by(alarm => alarm.moment) {
    while simulation.tick < round_start + alarm.moment { simulation.step() }
    sensor = u16(Int(alarm.pick) % settings.plantation.sensors())
    simulation.raise_alarm(sensor)
    if alarm.is_lowered { simulation.lower_alarm(sensor) }
  }

  strategies = if alarms.is_empty() { Strategy.all[..] } else { [Strategy.growth][..] }
  for strategy in strategies { expect_delivery_from_slots(simulation, strategy) }
  expect_delivery_to_bases(simulation, strategies, patience)
}

fn expect_delivery_to_bases(take simulation: Simulation, strategies: [Strategy], ticks: Int) {
  deadline = simulation.tick + ticks
  for strategy in strategies {
    while simulation.tick < deadline
        and not is_complete(network_of(simulation, strategy).base, simulation.round) {
      simulation.step()
    }

    expect_every_reading(network_of(simulation, strategy).base, simulation.round)
  }
}

// A simulated base is sent its nearest sensors' own readings, which would hide packets that are
// stuck, and a program needn't send those. So this listens beside it, to their slots alone.
fn expect_delivery_from_slots(take simulation: Simulation, strategy: Strategy) {
  (settings, round) = (simulation.settings, simulation.round)
  sensors = settings.plantation.sensors()
  near_base = List.filled_by(sensors, sensor => u16(sensor)).filter(sensor => {
    settings.plantation.place_of(sensor).is_within(settings.base_range, settings.base_place)
  })

  var rng = random.stream(settings.seed, 1)
  expect_whole_round(Base.new(sensors), round, patience, (_, base) => {
    degree = if strategy is :growth { simulation.degree() } else { 1 }
    simulation.step()
    for sensor in rng.sample(near_base, settings.base_packets_per_tick) {
      _ = base.receive(last_sent(network_of(simulation, strategy).nodes[sensor], degree))
    }
  })
}

test "every reading arrives when the base hears all four sensors" {
  expect_delivery(Settings { plantation: grid(2, 2), seed: each(0..200) })
}

test "every reading arrives along a line" {
  expect_delivery(Settings { plantation: grid(20, 1), seed: each(0..200) })
}

test "every reading arrives through the one sensor that the base hears" {
  expect_delivery(Settings { plantation: grid(8, 1), slots: 2, base_range: 0, seed: each(0..200) })
}

test "every reading arrives from 512 sensors of one slot" {
  set_time_limit(120s)
  expect_delivery(Settings {
    plantation: grid(32, 16),
    slots: 1,
    base_packets_per_tick: 8,
    seed: each(0..5),
  })
}

test "every reading of a later round arrives" {
  expect_delivery(Settings { plantation: grid(20, 1), seed: each(0..200) }, earlier_rounds: [100])
}

test "every reading arrives from two sensors that can only call each other" {
  settings = Settings { plantation: grid(2, 1), slots: each(1..10), base_range: 0 }
  expect_delivery(settings, earlier_rounds: List.filled(each(0..3), u8(5)))
}

test "after false alarms overwrite others' only packets, just mixing gets every reading" {
  set_time_limit(120s)
  var copying_missed = 0
  for seed in 0..200 {
    var simulation = start(Settings { plantation: grid(4, 3), slots: 1, base_range: 0, seed })
    run(edit simulation, 5)
    for sensor in u16(6)..=11 { simulation.raise_alarm(sensor) }
    run(edit simulation, 10_000)
    expect_every_reading(simulation.growth.base, 0)
    copying_missed += Int(not is_complete(simulation.copying.base, 0))
  }

  expect copying_missed >= 190
}

test "every reading of a later round arrives while alarms stay raised" {
  settings = Settings {
    plantation: grid(4, 3),
    slots: each(1, 2, 4),
    base_range: 0,
    seed: each(0..30),
  }

  var simulation = start(settings)
  for sensor in each(u16(0), 6)..12 { simulation.raise_alarm(sensor) }
  for _ in 0..3 {
    run(edit simulation, 5)
    measure(edit simulation)
  }

  expect_delivery_to_bases(simulation, [:growth], patience - simulation.tick)
}

test "every reading arrives once the dead sensors are replaced" (dead: List<u8>, seed: Int) {
  settings = Settings { plantation: grid(4, 3), slots: each(1, 2, 4), base_range: 0, seed }
  var simulation = start(settings)
  run(edit simulation, 20)
  for pick in dead { simulation.destroy(u16(pick % 12)) }
  measure(edit simulation)
  run(edit simulation, each(0, 100))
  for sensor in u16(0)..12 { _ = simulation.replace(sensor, reading_of(1, sensor)) }
  expect_delivery_to_bases(simulation, Strategy.all, patience)
}

test "packets pass through a node that trades with its two neighbors in turn" {
  slots = each(1..7)
  var nodes = List.filled_by(5, sensor => node_in(0, sensor, slots))
  schedule = Schedule.new(5)
  expect_whole_round(Base.new(5), 0, patience, (tick, base) => {
    degree = schedule.degree_after(tick)
    for at in 1..nodes.size {
      nodes.edit_two(at - 1, at, (a, b) => a.trade(edit b, degree))
    }

    _ = base.receive(nodes[0].send_copy(degree))
  })
}

test "a reading arrives though a neighbor that measured later overwrote its only packet" {
  round = u32(each(1..50))  // In some of these, the packet that's left is settled.
  trades_per_tick = each(1, 2)
  var late = node_in(0, sensor: 0, slots: 1), early = node_in(round, sensor: 1, slots: 1)
  early.trade(edit late, 1)
  late.measure(round, reading_of(round, 0))

  schedule = Schedule.new(2)
  expect_whole_round(Base.new(2), round, patience, (tick, base) => {
    degree = schedule.degree_after(tick)
    for _ in 0..trades_per_tick { early.trade(edit late, degree) }
    _ = base.receive(late.send_copy(degree))
  })
}

test "a pair with single slots delivers if it makes a random number of trades between sends" {
  seed = each(1..50)
  (sender, final_degree) = (each(0, 1), each(1, 2))
  round = u32(seed)
  var nodes = [node_in(0, sensor: 0, slots: 1), node_in(round, sensor: 1, slots: 1)]

  // Only mixing allows a trade before both have measured.
  if final_degree == 2 { nodes.edit_two(0, 1, (a, b) => a.trade(edit b, 1)) }
  nodes[0].measure(round, reading_of(round, 0))

  var rng = random.new(seed)
  schedule = Schedule.new(2, final_degree)
  expect_whole_round(Base.new(2), round, patience, (tick, base) => {
    degree = schedule.degree_after(tick)
    for _ in 0..rng.between(1, 2) { nodes.edit_two(0, 1, (a, b) => a.trade(edit b, degree)) }
    _ = base.receive(nodes[sender].send_copy(degree))
  })
}

// Each node calls a random neighbor in every tick, and one of them sends at fixed times.
data Routine {
  neighbors: List<List<Int>>,
  slots: List<Int>,
  // How many trades the network has made when each node measures.
  measures_after: List<Int>,
  sender: Int = 0,
  first_send: Int = 0,
  ticks_per_send: Int,
  final_degree: Degree = 8,
}

// Before each trade, `meddle` is given how many the network has made, and its nodes.
fn expect_routine_delivery(
  routine: Routine,
  round: Round,
  seed: Int,
  meddle: fn(Int, edit [Node]) = leave_alone,
) {
  sensors = routine.neighbors.size
  schedule = Schedule.new(sensors, routine.final_degree)
  var nodes = List.filled_by(sensors, at => node_in(round - 1, at, routine.slots[at]))
  var rng = random.new(seed)
  expect_whole_round(Base.new(sensors), round, patience, (tick, base) => {
    degree = schedule.degree_after(tick / routine.ticks_per_send)
    for caller, neighbors in routine.neighbors {
      trades = tick * sensors + caller
      for at, moment in routine.measures_after {
        if moment == trades { nodes[at].measure(round, reading_of(round, at)) }
      }

      meddle(trades, edit nodes)
      called = neighbors[rng.below(neighbors.size)]
      nodes.edit_two(caller, called, (a, b) => a.trade(edit b, degree))
    }

    if tick >= routine.first_send and tick % routine.ticks_per_send == 0 {
      _ = base.receive(nodes[routine.sender].send_copy(degree))
    }
  })
}

fn leave_alone(_trades: Int, edit _nodes: [Node]) {}

test "both readings of a pair arrive when the base listens in every other tick" {
  pair = Routine {
    neighbors: [[1], [0]],
    slots: [1, 1],
    measures_after: [0, 0],
    first_send: 2,
    ticks_per_send: 2,
  }

  expect_routine_delivery(pair, round: u32(each(1..50)), seed: 0)
}

test "every reading of a line of three arrives when the base listens in every other tick" {
  line = Routine {
    neighbors: [[1], [0, 2], [1]],
    slots: [1, 1, 1],
    measures_after: [0, 0, 0],
    first_send: 20,
    ticks_per_send: 2,
  }

  seed = each(1..500)
  expect_routine_delivery(line, round: u32(seed), seed: seed)
}

test "every reading arrives after 200 new sensors' alarms have overwritten all the other packets" {
  line = Routine {
    neighbors: [[1], [0, 2], [1]],
    slots: List.filled(3, each(1, 2)),
    measures_after: [0, 0, 0],
    first_send: 70,
    ticks_per_send: 2,
    final_degree: each(2, 8),
  }

  seed = each(1..50)  // In some of these rounds, the packets that are left are settled.
  round = u32(seed)
  expect_routine_delivery(line, round, seed, (trades, nodes) => {
    if trades >= 200 { return }

    // A node only makes urgent copies of a reading once, so each alarm needs a new node.
    nodes[2] = node_in(round, 2, line.slots[2])
    nodes[2].raise_alarm()
  })
}

type EarlierRounds = List<u8> where it.size <= 3

test "every reading arrives in any connected plantation" (
  columns: Few,
  rows: Few,
  radio_range: Few,
  slots: Few,
  final_degree: Degree,
  base_at: u8,
  base_range: Size,
  base_packets_per_tick: Few,
  earlier_rounds: EarlierRounds,
  alarms: FalseAlarms,
  seed: Int,
) {
  plantation = Plantation { columns, rows, radio_range }
  settings = Settings {
    plantation,
    slots,
    final_degree,
    base_place: plantation.place_of(u16(Int(base_at) % plantation.sensors())),
    base_range: each(0, base_range),
    base_packets_per_tick: u16(base_packets_per_tick),
    seed,
  }

  expect_delivery(settings, earlier_rounds)
  if final_degree >= 2 { expect_delivery(settings, earlier_rounds, alarms) }
}

// `link` picks a neighbor among the earlier members, so that all have a chain to the first.
data Member { slots: Few, link: u8, measures_at: u8 }
type Members = List<Member> where 1 <= it.size <= 12

test "every reading arrives in any network that's driven as the README says" (
  members: Members,
  old_round: u16,
  base_starts_at: u8,
  drawn_alarms: FalseAlarms,
  seed: Int,
) {
  alarms = with_and_without(drawn_alarms)
  round = u32(old_round) + 1
  schedule = Schedule.new(members.size, final_degree: each(2, 3, 8))
  var nodes = List.filled_by(members.size, at => node_in(old_round, at, members[at].slots))
  var rng = random.new(seed)
  expect_whole_round(Base.new(members.size), round, patience, (tick, base) => {
    raise_due(alarms, tick, edit nodes)
    for at, member in members {
      if tick == member.measures_at { nodes[at].measure(round, reading_of(round, at)) }
      if rng.chance(0.5) { continue }
      degree = schedule.degree_after(
        if tick < member.measures_at { tick } else { tick - member.measures_at }
      )
      if at > 0 {
        other = Int(member.link) % at
        (sent, returned) = (nodes[at].offer(degree), nodes[other].offer(degree))
        nodes[other].accept(sent)
        nodes[at].accept(returned)
      } else if tick >= base_starts_at {
        _ = base.receive(nodes[at].send_copy(degree))
      }
    }
  })
}

type FewMembers = List<Member> where 2 <= it.size <= 6

test "every reading arrives in any small network that keeps to a routine" (
  members: FewMembers,
  sender: u8,
  first_send: u8,
  ticks_per_send: Few,
  old_round: u16,
  drawn_alarms: FalseAlarms,
  seed: Int,
) {
  var neighbors = List.filled(members.size, List<Int>())
  for at in 1..members.size {
    other = Int(members[at].link) % at
    neighbors[at].push(other)
    neighbors[other].push(at)
  }

  // Single slots leave the least to chance.
  has_single_slots = each(true, false)

  // Two nodes measure together. A fixed routine could leave one with the old round at every send.
  measure_together = members.size == 2 or each(true, false)
  routine = Routine {
    neighbors,
    slots: members.map(member => if has_single_slots { 1 } else { member.slots }),
    measures_after: members.map(member => if measure_together {
      0
    } else {
      Int(member.measures_at)
    }),
    sender: Int(sender) % members.size,
    first_send,
    ticks_per_send,
    final_degree: each(2, 3, 8),
  }

  alarms = with_and_without(drawn_alarms)
  expect_routine_delivery(
    routine,
    u32(old_round) + 1,
    seed,
    (trades, nodes) => raise_due(alarms, trades, edit nodes),
  )
}
