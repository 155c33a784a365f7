// Whether the base notices that a round's packets disagree.

import growthcode { Base, Measurement, Node, Packet, Reading, SensorId, max_degree }
import random
import ../helpers { reading_of }

fn single(sensor: SensorId, reading: Reading) -> Packet { Packet.single(1, sensor, reading) }

fn pair(first: Reading, second: Reading) -> Packet {
  var packet = single(0, first)
  expect packet.mix_in(1, 1, second)
  packet
}

// A base of 2 completes its round in these tests, and a base of 3 doesn't.
fn new_base() -> Base { Base.new(each(2, 3)) }

test "a sensor's true reading disputes the one that a restart spoiled, until that's forgotten" {
  var base = new_base()
  for packet in [pair(612, 287), single(1, 290)] { _ = base.receive(packet) }
  expect base.reading(1, 0) == 601 and base.reading(1, 1) == 290 and not base.is_disputed(1)

  expect base.receive(single(0, 612)) == 0
  expect base.reading(1, 0) == 601 and base.reading(1, 1) == 290 and base.is_disputed(1)
  expect not base.is_disputed(0) and not base.is_disputed(2)

  base.forget_before(1)
  expect base.is_disputed(1)
  base.forget_before(2)
  expect not base.is_disputed(1)
}

test "mixtures that disagree dispute a round once their ingredients are decoded" {
  var base = new_base()
  for packet in [pair(612, 287), pair(612, 290)] { expect base.receive(packet) == 0 }
  expect not base.is_disputed(1)
  expect base.receive(single(0, 612)) == 2
  expect base.is_disputed(1)
}

test "a mixture disputes the readings that came before it" {
  var base = new_base()
  for packet in [single(0, 612), single(1, 290), pair(612, 287)] { _ = base.receive(packet) }
  expect base.reading(1, 0) == 612 and base.reading(1, 1) == 290 and base.is_disputed(1)
}

test "a disputed round goes on being peeled, with the reading that was decoded first" {
  var base = new_base()
  for packet in [single(0, 612), single(0, 600)] { _ = base.receive(packet) }
  expect base.is_disputed(1)
  expect base.receive(pair(600, 287)) == 1
  expect base.reading(1, 0) == 612 and base.is_disputed(1)
  expect base.newest_reading(1) == Measurement { round: 1, reading: 291 }
}

test "repeats and urgent copies dispute nothing" {
  var base = new_base(), ridge = Node.new(0, 1, 1, 612)
  ridge.raise_alarm()
  urgent = ridge.offer(1)
  expect urgent.is_urgent
  for packet in [pair(612, 287), single(0, 612), urgent, single(1, 287)] {
    for _ in 0..2 {
      _ = base.receive(packet)
      expect not base.is_disputed(1)
    }
  }
}

test "a packet that's refused, or only tried, disputes nothing" {
  var base = Base.new(2), stray = single(0, 601)
  _ = base.receive(single(0, 612))
  expect base.decodable_with(1, [stray]) == [0]
  expect stray.mix_in(1, 2, 0)
  expect base.receive(stray) fails :unknown_sensor(2)
  expect not base.is_disputed(1)
}

// The plain version, which checks every packet that the base has taken against its readings.
fn is_contradicted(base: Base, packet: Packet) -> Bool {
  var mixed: Reading = 0
  for sensor in packet.ingredients() {
    mixed ^= base.reading(packet.round, sensor) else return false
  }

  mixed != packet.payload
}

// Each reading in it is a restarted sensor's other one, with this chance.
fn random_packet(sensors: [SensorId], restarts: F64, edit rng: random.Rng) -> Packet {
  round = u32(rng.below(2))
  ids = rng.sample(sensors, rng.between(1, rng.between(1, max_degree)))
  readings = ids.map(sensor => reading_of(round, sensor) ^ u64(Int(rng.chance(restarts))))
  var packet = Packet.single(round, ids[0], readings[0])
  for at in 1..ids.size { expect packet.mix_in(round, ids[at], readings[at]) }
  packet
}

test "a round is disputed just when the plain version says so, after every packet" (seed: u32) {
  var rng = random.new(seed)
  restarts = each(0.0, 0.02, 0.2)
  sensors = List.filled_by(rng.between(1, 12), sensor => u16(sensor))
  var packets = List.filled_by(6 * sensors.size, _ => random_packet(sensors, restarts, edit rng))

  // If the single readings come last, one of them sets off the most peeling.
  if each(false, true) { packets.sort_by_int(packet => -Int(packet.degree)) }

  var base = Base.new(sensors.size + each(0, 1))
  for at, packet in packets {
    _ = base.receive(packet)
    for round in u32(0)..3 {
      heard = packets[..=at].filter(item => item.round == round)
      expect base.is_disputed(round) == heard.any(item => is_contradicted(base, item))
      expect restarts > 0.0 or not base.is_disputed(round)
    }
  }
}
