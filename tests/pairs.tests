// Two nodes that only have each other, so that calling a random neighbor leaves nothing to chance.

import growthcode { Base, Node, Schedule }
import random

// What the README asks of a pair before each send.
fn follow_the_rule(edit near: Node, edit far: Node, degree: Int, edit rng: random.Rng) {
  has_single_slots = near.slots.size == 1 and far.slots.size == 1
  if has_single_slots and rng.chance(0.5) { near.trade(edit far, degree) }
}

// The far node raises its alarm, and measures late, so its new reading is only in urgent packets.
fn after_a_false_alarm(near_slots: Int, far_slots: Int) -> (Node, Node) {
  var near = Node.new(0, near_slots, 0, 100), far = Node.new(1, far_slots, 0, 101)
  far.raise_alarm()
  near.measure(1, 200)
  near.trade(edit far, 1)
  far.trade(edit near, 1)
  far.measure(1, 201)
  (near, far)
}

test "a pair delivers both readings after a false alarm" {
  var (near, far) = after_a_false_alarm(each(1..=4), each(1..=4))
  var base = Base.new(2), rng = random.new(each(0..20))
  _ = base.receive(near.own_packet())
  for tick in 0..10_000 {
    if base.decoded(1).size == 2 { break }
    degree = Schedule.new(2).degree_after(tick)
    near.trade(edit far, degree)
    far.trade(edit near, degree)
    follow_the_rule(edit near, edit far, degree, edit rng)
    _ = base.receive(near.send_copy(degree))
  }

  expect base.reading(1, 0) == 200 and base.reading(1, 1) == 201
}
