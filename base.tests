import random
import tasks
import ./helpers { mixture, reading_of, urgent }

test "it says how many readings each packet led to" {
  var base = Base.new(3)
  expect base.receive(mixture(1, [0, 1])) == 0
  expect base.reading(1, 0) is none
  expect base.receive(mixture(1, [1])) == 2
  expect base.receive(mixture(1, [1])) == 0
  expect base.decoded(1) == [1, 0] and base.reading(1, 0) == reading_of(1, 0)
  expect base.reading(1, each(2, 3, 65_535)) is none
}

test "an urgent packet is decoded like any single reading" {
  var base = Base.new(2)
  _ = base.receive(mixture(1, [0, 1]))
  expect base.receive(urgent(1, 1)) == 2
  for sensor in 0..2 { expect base.reading(1, u16(sensor)) == reading_of(1, sensor) }
}

test "a reading from one round doesn't solve another round's mixture" {
  other = each(0, 2, u32.max_value())
  var base = Base.new(2)
  expect base.receive(mixture(1, [0, 1])) == 0
  expect base.receive(mixture(other, [0])) == 1
  expect base.decoded(1).is_empty() and base.reading(other, 1) is none

  expect base.receive(mixture(1, [1])) == 2
  expect base.reading(1, 0) == reading_of(1, 0) and base.reading(other, 0) == reading_of(other, 0)
}

test "a packet from a sensor that the base doesn't have is refused" {
  var base = Base.new(2)
  expect base.receive(mixture(0, [0, 2])) fails :unknown_sensor(2)
  expect base.rounds.is_empty()
}

test "a forgotten round stays forgotten" {
  var base = Base.new(1)
  for round in [u32(1), 2] { _ = base.receive(mixture(round, [0])) }
  base.forget_before(2)
  base.forget_before(0)
  expect base.receive(mixture(1, [0])) fails :forgotten_round(1)
  expect base.reading(1, 0) is none and base.reading(2, 0) == reading_of(2, 0)
}

test "a refusal says why, and a forgotten round comes before an unknown sensor" {
  var base = Base.new(2)
  base.forget_before(5)
  expect base.receive(mixture(4, [each(0, 2)])) fails forgotten
    and "{forgotten}" == "the base has forgotten round 4"
  expect base.receive(mixture(5, [2])) fails unknown and "{unknown}" == "the base has no sensor 2"
  expect base.receive(Packet.single(5, 0, 612)) == 1
}

test "asking what's decodable only refuses packets of that round, and changes nothing" {
  var base = Base.new(2)
  base.forget_before(5)
  _ = base.receive(Packet.single(5, 0, 612))
  forgotten = mixture(4, [0])
  expect base.decodable_with(4, []).is_empty()
  expect base.decodable_with(4, [forgotten]) fails :forgotten_round(4)
  expect base.decodable_with(5, [forgotten, mixture(6, [2]), mixture(5, [1])]) == [0, 1]
  expect base.decoded(5) == [0]
}

test "a kept round's mixtures can still be solved after an earlier one is forgotten" {
  var base = Base.new(3)
  for round in [u32(3), 1, 2] {
    _ = base.receive(mixture(round, [2]))
    _ = base.receive(mixture(round, [0, 1]))
  }

  base.forget_before(2)
  kept = each(u32(2), 3)
  expect base.receive(mixture(kept, [1])) == 2
  expect base.decoded(kept) == [2, 1, 0] and base.reading(kept, 0) == reading_of(kept, 0)
  expect base.decoded(1).is_empty()
}

test "what more packets would yield builds on what has been heard, from that round only" {
  var base = Base.new(3)
  _ = base.receive(mixture(0, [0, 1]))
  expect base.decodable_with(0, [mixture(1, [2]), mixture(0, [1])]) == [1, 0]
  expect base.decodable_with(1, [mixture(1, [2]), mixture(0, [1])]) == [2]
  expect base.decodable_with(0, [mixture(0, [3])]) fails :unknown_sensor(3)
}

test "what more packets would yield is what receiving them does" (seed: u32) {
  var rng = random.new(seed)
  everyone = List.filled_by(rng.between(1, 10), sensor => sensor)
  packets = List.filled_by(3 * everyone.size, _ => {
    round = u32(rng.below(2))
    mixture(round, rng.sample(everyone, rng.between(1, 3)))
  })

  var finished = Base.new(everyone.size), base = Base.new(everyone.size)
  for packet in packets { _ = finished.receive(packet) }
  for at, packet in packets {
    for round in [u32(0), 1] {
      expect base.decodable_with(round, packets[at..]) == finished.decoded(round)
    }

    _ = base.receive(packet)
  }
}

test "a sensor's newest reading isn't displaced by an older one, and goes when it's forgotten" {
  var base = Base.new(2)
  _ = base.receive(Packet.single(1, 0, 612).with_urgency(true))
  expect base.newest_reading(0) == Measurement { round: 1, reading: 612 }
  expect base.newest_reading(each(1, 2, 65_535)) is none
  _ = base.receive(Packet.single(0, 0, 500))
  expect base.newest_reading(0) == Measurement { round: 1, reading: 612 }
  base.forget_before(2)
  expect base.newest_reading(0) is none
}

test "a sensor's newest reading is the newest that's decoded, in whatever order they came" {
  var base = Base.new(2)
  for round in each([u32(0), 3, 5], [5, 3, 0], [3, 5, 0]) { _ = base.receive(mixture(round, [0])) }
  _ = base.receive(mixture(9, [0, 1]))
  expect base.newest_reading(0) == Measurement { round: 5, reading: reading_of(5, 0) }
  _ = base.receive(mixture(9, [1]))
  expect base.newest_reading(0) == Measurement { round: 9, reading: reading_of(9, 0) }
}

test "forgetting billions of round numbers only looks at the rounds that were heard" {
  var base = Base.new(1)
  for round in [u32(7), 3, u32.max_value()] { _ = base.receive(mixture(round, [0])) }
  base.forget_before(4_000_000_000)
  expect base.rounds.keys() == [u32.max_value()]
  expect base.reading(u32.max_value(), 0) == reading_of(u32.max_value(), 0)
}

// In a test, the limit is on counted calls and loop passes, so it doesn't depend on the machine.
test "the work of forgetting doesn't depend on how many rounds are kept, or how they're numbered" {
  (kept, forgotten) = (each(10, 20_000), 1000)
  spacing = each(1, 60, 200_000)
  in_order = List.filled_by(forgotten + kept, at => u32(at * spacing))
  var shuffled = copy in_order, rng = random.new(0)
  rng.shuffle(edit shuffled)

  var base = Base.new(1)
  for round in each(in_order, in_order.reversed(), shuffled) {
    _ = base.receive(Packet.single(round, 0, 280))
  }

  left = tasks.isolated(limits: tasks.Limits { cpu: :total(50ms) }, () => {
    var own = copy base
    for round in in_order[1..=forgotten] { own.forget_before(round) }
    own.rounds.size
  })

  expect left == kept
}
