// Nodes and a base that talk over a radio that loses and damages frames.

import growthcode { Base, Frame, Node, Packet, Schedule }
import random

// Loses a fifth of the frames, and damages a fifth of the rest.
fn send_once(packet: Packet, edit rng: random.Rng) -> Packet? {
  if rng.chance(0.2) { return none }
  var bytes = copy Frame(packet).bytes()
  if rng.chance(0.2) { bytes[rng.below(bytes.size)] ^= u8(rng.between(1, 255)) }
  Frame.parse(bytes) catch :wrong_checksum { return none }
}

fn send(packet: Packet, tries: Int, edit rng: random.Rng) -> Packet? {
  for _ in 0..tries {
    if send_once(packet, edit rng) is some(arrived) { return arrived }
  }

  none
}

test "readings stay exact over a bad radio, between nodes whose rounds are out of step" {
  var rng = random.new(each(0..10))
  (tries, has_alarms) = (each(1, 20), each(false, true))
  (sensors, round_ticks) = (30, 300)
  measured = List.filled_by(3, _ => List.filled_by(sensors, _ => rng.next()))
  schedule = Schedule.new(sensors)
  var nodes = List.filled_by(sensors, id => Node.new(u16(id), 6, 0, measured[0][id]))
  var base = Base.new(sensors), heard = List<Packet>()
  for tick in 0..measured.size * round_ticks {
    for id in 0..sensors {
      // Each sensor's clock is further behind than the one before.
      clock = max(tick - 3 * id, 0)
      round = u32(clock / round_ticks)
      if round > nodes[id].round { nodes[id].measure(round, measured[round][id]) }
      if has_alarms and tick % 200 == 5 * id { nodes[id].raise_alarm() }
      if has_alarms and tick % 200 == 5 * id + 40 { nodes[id].lower_alarm() }
      degree = schedule.degree_after(clock % round_ticks / 2)
      if id == tick % sensors
          and send(nodes[id].send_copy(degree), tries, edit rng) is some(packet) {
        _ = base.receive(packet)
        heard.push(packet)
      }

      other = (id + rng.between(1, 5)) % sensors
      for (to, offer) in [(other, nodes[id].offer(degree)), (id, nodes[other].offer(degree))] {
        if send(offer, tries, edit rng) is some(packet) { nodes[to].accept(packet) }
      }
    }
  }

  for round, readings in measured {
    decoded = base.decoded(u32(round))

    // Without resending, a trade that only goes one way overwrites a packet, so readings die out.
    expect decoded.size > if tries == 1 { 0 } else { sensors / 2 }
    for sensor in decoded { expect base.reading(u32(round), sensor) == readings[sensor] }
  }

  for packet in heard {
    expect packet.ingredients().count(sensor => base.reading(packet.round, sensor) is none) != 1
  }
}

test "an urgent packet crosses a bad radio, and its sender won't send it as urgent again" {
  var rng = random.new(each(0..20))
  var ridge = Node.new(0, 1, 1, 612), gully = Node.new(1, 4, 1, 287), base = Base.new(2)
  ridge.raise_alarm()
  gully.accept(send(ridge.offer(8), 50, edit rng) else panic("fifty tries are plenty"))

  packet = gully.send_copy(8)
  expect packet.is_urgent and not gully.slots.any(held => held.is_urgent)
  _ = base.receive(send(packet, 50, edit rng) else panic("fifty tries are plenty"))
  expect base.newest_reading(0)?.reading == 612
}
