// Whether every reading gets to the base if a program runs the nodes itself, and loses nothing.
// The tests that are just about two nodes are in pairs.tests.

import growthcode { Base, Node, Schedule }
import random
import ./delivery_helpers {
  FalseAlarm, FalseAlarms, Routine, expect_routine_delivery, expect_whole_round, node_in, patience,
}
import ../helpers { Few, reading_of }

test "packets pass through a node that trades with its two neighbors in turn" {
  slots = each(1..7)
  var nodes = List.filled_by(5, sensor => node_in(0, sensor, slots))
  schedule = Schedule.new(5)
  expect_whole_round(Base.new(5), 0, patience, (tick, base) => {
    degree = schedule.degree_after(tick)
    for at in 1..nodes.size {
      nodes.edit_two(at - 1, at, (a, b) => a.trade(edit b, degree))
    }

    _ = base.receive(nodes[0].send_copy(degree))
  })
}

test "every reading of a line of three arrives when the base listens in every other tick" {
  line = Routine {
    neighbors: [[1], [0, 2], [1]],
    slots: [1, 1, 1],
    measures_after: [0, 0, 0],
    first_send: 20,
    ticks_per_send: 2,
  }

  seed = each(1..500)
  expect_routine_delivery(line, round: u32(seed), seed: seed)
}

test "every reading arrives after 200 new sensors' alarms have overwritten all the other packets" {
  line = Routine {
    neighbors: [[1], [0, 2], [1]],
    slots: List.filled(3, each(1, 2)),
    measures_after: [0, 0, 0],
    first_send: 70,
    ticks_per_send: 2,
    final_degree: each(2, 8),
  }

  seed = each(1..50)  // In some of these rounds, the packets that are left are settled.
  round = u32(seed)
  expect_routine_delivery(line, round, seed, (trades, nodes) => {
    if trades >= 200 { return }

    // A node only makes urgent copies of a reading once, so each alarm needs a new node.
    nodes[2] = node_in(round, 2, line.slots[2])
    nodes[2].raise_alarm()
  })
}

// Runs a test both with these alarms and with none.
fn with_and_without(alarms: [FalseAlarm]) -> [FalseAlarm] { alarms[..each(0, alarms.size)] }

fn raise_due(alarms: [FalseAlarm], moment: Int, edit nodes: [Node]) {
  for alarm in alarms {
    if alarm.moment != moment { continue }
    edit node = nodes[Int(alarm.pick) % nodes.size]
    node.raise_alarm()
    if alarm.is_lowered { node.lower_alarm() }
  }
}

// `link` picks a neighbor among the earlier members, so that all have a chain to the first.
data Member { slots: Few, link: u8, measures_at: u8 }
type Members = List<Member> where 1 <= it.size <= 12

test "every reading arrives in any network that's driven as the README says" (
  members: Members,
  old_round: u16,
  base_starts_at: u8,
  drawn_alarms: FalseAlarms,
  seed: Int,
) {
  alarms = with_and_without(drawn_alarms)
  round = u32(old_round) + 1
  schedule = Schedule.new(members.size, final_degree: each(2, 3, 8))
  var nodes = List.filled_by(members.size, at => node_in(old_round, at, members[at].slots))
  var rng = random.new(seed)
  expect_whole_round(Base.new(members.size), round, patience, (tick, base) => {
    raise_due(alarms, tick, edit nodes)
    for at, member in members {
      if tick == member.measures_at { nodes[at].measure(round, reading_of(round, at)) }
      if rng.chance(0.5) { continue }
      degree = schedule.degree_after(
        if tick < member.measures_at { tick } else { tick - member.measures_at }
      )
      if at > 0 {
        other = Int(member.link) % at
        (sent, returned) = (nodes[at].offer(degree), nodes[other].offer(degree))
        nodes[other].accept(sent)
        nodes[at].accept(returned)
      } else if tick >= base_starts_at {
        _ = base.receive(nodes[at].send_copy(degree))
      }
    }
  })
}

type FewMembers = List<Member> where 2 <= it.size <= 6

test "every reading arrives in any small network that keeps to a routine" (
  members: FewMembers,
  sender: u8,
  first_send: u8,
  ticks_per_send: Few,
  old_round: u16,
  drawn_alarms: FalseAlarms,
  seed: Int,
) {
  var neighbors = List.filled(members.size, List<Int>())
  for at in 1..members.size {
    other = Int(members[at].link) % at
    neighbors[at].push(other)
    neighbors[other].push(at)
  }

  // Single slots leave the least to chance.
  has_single_slots = each(true, false)

  // Two nodes measure together. A fixed routine could leave one with the old round at every send.
  measure_together = members.size == 2 or each(true, false)
  routine = Routine {
    neighbors,
    slots: members.map(member => if has_single_slots { 1 } else { member.slots }),
    measures_after: members.map(member => if measure_together {
      0
    } else {
      Int(member.measures_at)
    }),
    sender: Int(sender) % members.size,
    first_send,
    ticks_per_send,
    final_degree: each(2, 3, 8),
  }

  alarms = with_and_without(drawn_alarms)
  expect_routine_delivery(
    routine,
    u32(old_round) + 1,
    seed,
    (trades, nodes) => raise_due(alarms, trades, edit nodes),
  )
}
