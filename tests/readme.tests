// The README's examples, and the limits and hazards that it warns of.

import growthcode { Base, Frame, LastReadings, Node, Settings }
import random
import ../simulation_helpers {
  first_example, measure, run, run_in_rounds, second_example, start, third_example,
}

test "more slots can save fewer readings" {
  (slots, growth, copying) = each((4, 438, 389), (64, 273, 265))
  var simulation = start(Settings { ..first_example, slots })
  run(edit simulation, 1000)
  report = simulation.report(0)
  expect report.growth.decoded == growth and report.copying.decoded == copying
}

test "a longer warning can save fewer last readings" {
  set_time_limit(120s)
  (warning_ticks, saved) = each((26, 201), (300, 107))
  var simulation = start(Settings { ..second_example, warning_ticks })
  run_in_rounds(edit simulation, 3000, ticks_per_round: 60)
  last = simulation.last_readings()
  expect last.growth.decoded.size == saved and last.copying.decoded.size == saved
}

fn decoded_recoverable_and_lost(last: LastReadings) -> [Int; 3] {
  [last.decoded.size, last.recoverable.size, last.lost.size]
}

test "measuring so that sensors can be replaced loses last readings" {
  var simulation = start(third_example)
  run(edit simulation, 400)
  before = simulation.last_readings()
  expect decoded_recoverable_and_lost(before.growth) == [128, 141, 15]
  expect decoded_recoverable_and_lost(before.copying) == [132, 135, 17]

  measure(edit simulation)
  after = simulation.last_readings()
  expect decoded_recoverable_and_lost(after.growth) == [128, 96, 60]
  expect decoded_recoverable_and_lost(after.copying) == [132, 95, 57]
}

test "the README's nodes and base" {
  var ridge = Node.new(sensor: 0, slots: 1, round: 1, reading: 612)
  var gully = Node.new(sensor: 1, slots: 1, round: 1, reading: 287)
  ridge.trade(edit gully, degree: 1)

  var base = Base.new(sensors: 2)
  frame = Frame(gully.send_copy(degree: 2))
  expect base.receive(Frame.parse(frame.bytes())) == 0
  expect base.receive(gully.own_packet()) == 2
  expect base.reading(round: 1, sensor: 0) == 612
}

// Among 25 nodes of four slots, sensor 0's round numbers run a million ahead. Returns how many of
// the others' slots its packets end up in.
fn slots_lost(checks_rounds: Bool, seed: Int) -> Int {
  var rng = random.new(seed)
  leads = List.filled_by(25, id => if id == 0 { u32(1_000_000) } else { 0 })
  var nodes = List.filled_by(25, id => Node.new(u16(id), 4, leads[id], 7))
  for round in u32(1)..=50 {
    for id, lead in leads { nodes[id].measure(round + lead, 7) }
    for turn in 0..500 {
      (id, other) = (turn % 25, (turn + rng.between(1, 24)) % 25)
      for (to, offer) in [(other, nodes[id].offer(2)), (id, nodes[other].offer(2))] {
        if not checks_rounds or offer.round <= round + leads[to] { nodes[to].accept(offer) }
      }
    }
  }

  nodes[1..].sum(node => node.slots.count(held => held.round > node.round))
}

test "packets whose rounds are far ahead pile up in the slots, unless the program drops them" {
  seeds = List.filled_by(20, seed => seed)
  expect seeds.sum(seed => slots_lost(checks_rounds: false, seed: seed)) > 25 * seeds.size
  expect seeds.all(seed => slots_lost(checks_rounds: true, seed: seed) == 0)
}
