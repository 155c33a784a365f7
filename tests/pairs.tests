// Two nodes that only have each other, so that calling a random neighbor leaves nothing to chance.

import growthcode { Base, Node, Round, Schedule }
import random
import ../helpers { FewOrNone, reading_of }

// What the README asks of a pair before each send.
fn follow_the_rule(edit near: Node, edit far: Node, degree: Int, edit rng: random.Rng) {
  if rng.chance(0.5) { near.trade(edit far, degree) }
}

// The far node raises its alarm, and measures late, so its new reading is only in urgent packets.
fn after_a_false_alarm(near_slots: Int, far_slots: Int) -> (Node, Node) {
  var near = Node.new(0, near_slots, 0, 100), far = Node.new(1, far_slots, 0, 101)
  far.raise_alarm()
  near.measure(1, 200)
  near.trade(edit far, 1)
  far.trade(edit near, 1)
  far.measure(1, 201)
  (near, far)
}

test "a pair delivers both readings after a false alarm" {
  var (near, far) = after_a_false_alarm(each(1..=4), each(1..=4))
  var base = Base.new(2), rng = random.new(each(0..20))
  _ = base.receive(near.own_packet())
  for tick in 0..10_000 {
    if base.decoded(1).size == 2 { break }
    degree = Schedule.new(2).degree_after(tick)
    near.trade(edit far, degree)
    far.trade(edit near, degree)
    follow_the_rule(edit near, edit far, degree, edit rng)
    _ = base.receive(near.send_copy(degree))
  }

  expect base.reading(1, 0) == 200 and base.reading(1, 1) == 201
}

test "without the rule, two trades can take an urgent packet away again before every send" {
  var (near, far) = after_a_false_alarm(2, 2)
  stranded = far.offer(2)
  expect stranded.is_urgent and stranded.payload == 201
  for _ in 0..1000 {
    near.trade(edit far, 2)
    expect near.slots.has(stranded)
    far.trade(edit near, 2)
    expect far.slots.has(stranded) and near.send_copy(2).round == 0
  }
}

type Side = Int where 0 <= it <= 1
type Slots = Int where 1 <= it <= 9
type Event = trade | measure(Side) | raise_alarm(Side) | lower_alarm(Side) | send(Side)

fn measure_in(edit node: Node, round: Round) { node.measure(round, reading_of(round, node.sensor)) }

test "any pair that follows the README delivers, whatever came before" (
  slots: [Slots; 2],
  first_round: u16,
  history: List<Event>,
  trades_per_send: FewOrNone,
  seed: Int,
) {
  var nodes =
    List.filled_by(2, at => Node.new(u16(at), slots[at], first_round, reading_of(first_round, at)))
  var base = Base.new(2), rng = random.new(seed)
  for event in history {
    match event {
      :trade => nodes.edit_two(0, 1, (a, b) => a.trade(edit b, 2))
      :measure(at) => measure_in(edit nodes[at], nodes[at].round + 1)
      :raise_alarm(at) => nodes[at].raise_alarm()
      :lower_alarm(at) => nodes[at].lower_alarm()
      :send(at) => { _ = base.receive(nodes[at].send_copy(2)) }
    }
  }

  // They come to the same round, but may trade before the second has measured.
  round = max(nodes[0].round, nodes[1].round) + 1
  measure_in(edit nodes[0], round)
  for _ in 0..each(0..4) { nodes.edit_two(0, 1, (a, b) => a.trade(edit b, 1)) }
  measure_in(edit nodes[1], round)

  sender = each(0, 1)
  for tick in 0..10_000 {
    if base.decoded(round).size == 2 { break }
    degree = Schedule.new(2).degree_after(tick)
    nodes.edit_two(0, 1, (a, b) => {
      for _ in 0..trades_per_send { a.trade(edit b, degree) }
      follow_the_rule(edit a, edit b, degree, edit rng)
    })

    _ = base.receive(nodes[sender].send_copy(degree))
  }

  for sensor in 0..2 {
    expect base.reading(round, u16(sensor)) == reading_of(round, sensor)
  }
}
