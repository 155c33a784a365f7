// Whether the base notices that a round's packets disagree.

import growthcode { Base, Node, Packet, Reading, SensorId }

fn single(sensor: SensorId, reading: Reading) -> Packet { Packet.single(1, sensor, reading) }

fn pair(first: Reading, second: Reading) -> Packet {
  var packet = single(0, first)
  expect packet.mix_in(1, 1, second)
  packet
}

// A base of 2 completes its round in these tests, and a base of 3 doesn't.
fn new_base() -> Base { Base.new(each(2, 3)) }

test "a sensor's true reading disputes the one that a restart spoiled, until that's forgotten" {
  var base = new_base()
  for packet in [pair(612, 287), single(1, 290)] { _ = base.receive(packet) }
  expect base.reading(1, 0) == 601 and base.reading(1, 1) == 290 and not base.is_disputed(1)

  expect base.receive(single(0, 612)) == 0
  expect base.reading(1, 0) == 601 and base.reading(1, 1) == 290 and base.is_disputed(1)
  expect not base.is_disputed(0) and not base.is_disputed(2)

  base.forget_before(1)
  expect base.is_disputed(1)
  base.forget_before(2)
  expect not base.is_disputed(1)
}

test "mixtures that disagree dispute a round once their ingredients are decoded" {
  var base = new_base()
  for packet in [pair(612, 287), pair(612, 290)] { expect base.receive(packet) == 0 }
  expect not base.is_disputed(1)
  expect base.receive(single(0, 612)) == 2
  expect base.is_disputed(1)
}

test "a mixture disputes the readings that came before it" {
  var base = new_base()
  for packet in [single(0, 612), single(1, 290), pair(612, 287)] { _ = base.receive(packet) }
  expect base.reading(1, 0) == 612 and base.reading(1, 1) == 290 and base.is_disputed(1)
}

test "repeats and urgent copies dispute nothing" {
  var base = new_base(), ridge = Node.new(0, 1, 1, 612)
  ridge.raise_alarm()
  urgent = ridge.offer(1)
  expect urgent.is_urgent
  for packet in [pair(612, 287), single(0, 612), urgent, single(1, 287)] {
    for _ in 0..2 {
      _ = base.receive(packet)
      expect not base.is_disputed(1)
    }
  }
}

test "a packet that's refused, or only tried, disputes nothing" {
  var base = Base.new(2), stray = single(0, 601)
  _ = base.receive(single(0, 612))
  expect base.decodable_with(1, [stray]) == [0]
  expect stray.mix_in(1, 2, 0)
  expect base.receive(stray) fails :unknown_sensor(2)
  expect not base.is_disputed(1)
}
