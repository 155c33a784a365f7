// Two nodes that only have each other, so that calling a random neighbor leaves nothing to chance.

import growthcode { Base, Node, Round, Schedule, Settings }
import random
import ./delivery_helpers {
  Routine, expect_delivery, expect_routine_delivery, expect_whole_round, node_in, patience,
}
import ../helpers { FewOrNone, reading_of }
import ../simulation_helpers { grid }

const half_patience = patience / 2

// What the README asks of a pair before each send.
fn follow_the_rule(edit near: Node, edit far: Node, degree: Int, edit rng: random.Rng) {
  if rng.chance(0.5) { near.trade(edit far, degree) }
}

fn measure_in(edit node: Node, round: Round) { node.measure(round, reading_of(round, node.sensor)) }

// The far node raises its alarm, and measures late, so its new reading is only in urgent packets.
fn after_a_false_alarm(near_slots: Int, far_slots: Int) -> (Node, Node) {
  var near = node_in(0, 0, near_slots), far = node_in(0, 1, far_slots)
  far.raise_alarm()
  measure_in(edit near, 1)
  near.trade(edit far, 1)
  far.trade(edit near, 1)
  measure_in(edit far, 1)
  (near, far)
}

test "a pair delivers both readings after a false alarm" {
  var (near, far) = after_a_false_alarm(each(1..=4), each(1..=4))
  var base = Base.new(2), rng = random.new(each(0..20))
  _ = base.receive(near.own_packet())
  expect_whole_round(base, 1, half_patience, (tick, station) => {
    degree = Schedule.new(2).degree_after(tick)
    near.trade(edit far, degree)
    far.trade(edit near, degree)
    follow_the_rule(edit near, edit far, degree, edit rng)
    _ = station.receive(near.send_copy(degree))
  })
}

test "without the rule, two trades can take an urgent packet away again before every send" {
  var (near, far) = after_a_false_alarm(2, 2)
  stranded = far.offer(2)
  expect stranded.is_urgent and stranded.payload == reading_of(1, 1)
  for _ in 0..1000 {
    near.trade(edit far, 2)
    expect near.slots.has(stranded)
    far.trade(edit near, 2)
    expect far.slots.has(stranded) and near.send_copy(2).round == 0
  }
}

test "a simulated pair delivers with no coin" {
  settings = Settings { plantation: grid(2, 1), slots: each(1..10), base_range: 0 }
  expect_delivery(settings, earlier_rounds: List.filled(each(0..3), u8(5)))
}

test "both readings of a pair arrive when the base listens in every other tick" {
  pair = Routine {
    neighbors: [[1], [0]],
    slots: [1, 1],
    measures_after: [0, 0],
    first_send: 2,
    ticks_per_send: 2,
  }

  expect_routine_delivery(pair, round: u32(each(1..50)), seed: 0)
}

test "a reading arrives though a neighbor that measured later overwrote its only packet" {
  round = u32(each(1..50))  // In some of these, the packet that's left is settled.
  trades_per_tick = each(1, 2)
  var late = node_in(0, sensor: 0, slots: 1), early = node_in(round, sensor: 1, slots: 1)
  early.trade(edit late, 1)
  measure_in(edit late, round)

  schedule = Schedule.new(2)
  expect_whole_round(Base.new(2), round, patience, (tick, base) => {
    degree = schedule.degree_after(tick)
    for _ in 0..trades_per_tick { early.trade(edit late, degree) }
    _ = base.receive(late.send_copy(degree))
  })
}

test "a pair of single slots that tosses its coin delivers, even with plain copying" {
  seed = each(1..50)
  (sender, final_degree) = (each(0, 1), each(1, 2))
  round = u32(seed)
  var nodes = [node_in(0, sensor: 0, slots: 1), node_in(round, sensor: 1, slots: 1)]

  // Only mixing allows a trade before both have measured.
  if final_degree == 2 { nodes.edit_two(0, 1, (a, b) => a.trade(edit b, 1)) }
  measure_in(edit nodes[0], round)

  var rng = random.new(seed)
  schedule = Schedule.new(2, final_degree)
  expect_whole_round(Base.new(2), round, patience, (tick, base) => {
    degree = schedule.degree_after(tick)
    nodes.edit_two(0, 1, (a, b) => {
      a.trade(edit b, degree)
      follow_the_rule(edit a, edit b, degree, edit rng)
    })

    _ = base.receive(nodes[sender].send_copy(degree))
  })
}

type Side = Int where 0 <= it <= 1
type Slots = Int where 1 <= it <= 9
type Event = trade | measure(Side) | raise_alarm(Side) | lower_alarm(Side) | send(Side)

test "any pair that follows the README delivers, whatever came before" (
  slots: [Slots; 2],
  first_round: u16,
  history: List<Event>,
  trades_per_send: FewOrNone,
  seed: Int,
) {
  var nodes = List.filled_by(2, at => node_in(first_round, at, slots[at]))
  var base = Base.new(2), rng = random.new(seed)
  for event in history {
    match event {
      :trade => nodes.edit_two(0, 1, (a, b) => a.trade(edit b, 2))
      :measure(at) => measure_in(edit nodes[at], nodes[at].round + 1)
      :raise_alarm(at) => nodes[at].raise_alarm()
      :lower_alarm(at) => nodes[at].lower_alarm()
      :send(at) => { _ = base.receive(nodes[at].send_copy(2)) }
    }
  }

  // They come to the same round, but may trade before the second has measured.
  round = max(nodes[0].round, nodes[1].round) + 1
  measure_in(edit nodes[0], round)
  for _ in 0..each(0..4) { nodes.edit_two(0, 1, (a, b) => a.trade(edit b, 1)) }
  measure_in(edit nodes[1], round)

  sender = each(0, 1)
  expect_whole_round(base, round, half_patience, (tick, station) => {
    degree = Schedule.new(2).degree_after(tick)
    nodes.edit_two(0, 1, (a, b) => {
      for _ in 0..trades_per_send { a.trade(edit b, degree) }
      follow_the_rule(edit a, edit b, degree, edit rng)
    })

    _ = station.receive(nodes[sender].send_copy(degree))
  })
}
