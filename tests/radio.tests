// Uses the package as another program would.

import growthcode {
  Base, Fire, Frame, Node, Packet, Place, Plantation, Schedule, Settings, Simulation,
}
import random

test "the README's nodes and base" {
  var ridge = Node.new(sensor: 0, slots: 1, round: 1, reading: 612)
  var gully = Node.new(sensor: 1, slots: 1, round: 1, reading: 287)
  ridge.trade(edit gully, degree: 1)

  var base = Base.new(sensors: 2)
  frame = Frame(gully.send_copy(degree: 2))
  expect base.receive(Frame.parse(frame.bytes())) == 0
  expect base.receive(gully.own_packet()) == 2
  expect base.reading(round: 1, sensor: 0) == 612
}

// Loses a fifth of the frames, and damages a fifth of the rest.
fn send_once(packet: Packet, edit rng: random.Rng) -> Packet? {
  if rng.chance(0.2) { return none }
  var bytes = copy Frame(packet).bytes()
  if rng.chance(0.2) { bytes[rng.below(bytes.size)] ^= u8(rng.between(1, 255)) }
  Frame.parse(bytes) catch :wrong_checksum { return none }
}

fn send(packet: Packet, tries: Int, edit rng: random.Rng) -> Packet? {
  for _ in 0..tries {
    if send_once(packet, edit rng) is some(arrived) { return arrived }
  }

  none
}

test "readings stay exact over a bad radio, between nodes whose rounds are out of step" {
  var rng = random.new(each(0..10))
  (tries, has_alarms) = (each(1, 20), each(false, true))
  (sensors, round_ticks) = (30, 300)
  measured = List.filled_by(3, _ => List.filled_by(sensors, _ => rng.next()))
  schedule = Schedule.new(sensors)
  var nodes = List.filled_by(sensors, id => Node.new(u16(id), 6, 0, measured[0][id]))
  var base = Base.new(sensors), heard = List<Packet>()
  for tick in 0..measured.size * round_ticks {
    for id in 0..sensors {
      // Each sensor's clock is further behind than the one before.
      clock = max(tick - 3 * id, 0)
      round = u32(clock / round_ticks)
      if round > nodes[id].round { nodes[id].measure(round, measured[round][id]) }
      if has_alarms and tick % 200 == 5 * id { nodes[id].raise_alarm() }
      if has_alarms and tick % 200 == 5 * id + 40 { nodes[id].lower_alarm() }
      degree = schedule.degree_after(clock % round_ticks / 2)
      if id == tick % sensors
          and send(nodes[id].send_copy(degree), tries, edit rng) is some(packet) {
        _ = base.receive(packet)
        heard.push(packet)
      }

      other = (id + rng.between(1, 5)) % sensors
      for (to, offer) in [(other, nodes[id].offer(degree)), (id, nodes[other].offer(degree))] {
        if send(offer, tries, edit rng) is some(packet) { nodes[to].accept(packet) }
      }
    }
  }

  for round, readings in measured {
    decoded = base.decoded(u32(round))

    // Without resending, a trade that only goes one way overwrites a packet, so readings die out.
    expect decoded.size > if tries == 1 { 0 } else { sensors / 2 }
    for sensor in decoded { expect base.reading(u32(round), sensor) == readings[sensor] }
  }

  for packet in heard {
    expect packet.ingredients().count(sensor => base.reading(packet.round, sensor) is none) != 1
  }
}

test "an urgent packet crosses a bad radio, and its sender won't send it as urgent again" {
  var rng = random.new(each(0..20))
  var ridge = Node.new(0, 1, 1, 612), gully = Node.new(1, 4, 1, 287), base = Base.new(2)
  ridge.raise_alarm()
  gully.accept(send(ridge.offer(8), 50, edit rng) else panic("fifty tries are plenty"))

  packet = gully.send_copy(8)
  expect packet.is_urgent and not gully.slots.any(held => held.is_urgent)
  _ = base.receive(send(packet, 50, edit rng) else panic("fifty tries are plenty"))
  expect base.newest_reading(0)?.reading == 612
}

// Among 25 nodes of four slots, sensor 0's round numbers run a million ahead. Returns how many of
// the others' slots its packets end up in.
fn slots_lost(checks_rounds: Bool, seed: Int) -> Int {
  var rng = random.new(seed)
  leads = List.filled_by(25, id => if id == 0 { u32(1_000_000) } else { 0 })
  var nodes = List.filled_by(25, id => Node.new(u16(id), 4, leads[id], 7))
  for round in u32(1)..=50 {
    for id, lead in leads { nodes[id].measure(round + lead, 7) }
    for turn in 0..500 {
      (id, other) = (turn % 25, (turn + rng.between(1, 24)) % 25)
      for (to, offer) in [(other, nodes[id].offer(2)), (id, nodes[other].offer(2))] {
        if not checks_rounds or offer.round <= round + leads[to] { nodes[to].accept(offer) }
      }
    }
  }

  nodes[1..].sum(node => node.slots.count(held => held.round > node.round))
}

test "packets whose rounds are far ahead pile up in the slots, unless the program drops them" {
  seeds = List.filled_by(20, seed => seed)
  expect seeds.sum(seed => slots_lost(checks_rounds: false, seed: seed)) > 25 * seeds.size
  expect seeds.all(seed => slots_lost(checks_rounds: true, seed: seed) == 0)
}

type Side = Int where 1 <= it <= 6

test "a simulation runs with any ranges, places and fires" (
  columns: Side,
  rows: Side,
  slots: Side,
  radio_range: Size,
  base_range: Size,
  base_place: Place,
  base_packets_per_tick: u16,
  fires: List<Fire>,
  warning_ticks: Size,
) {
  plantation = Plantation { columns, rows, radio_range }
  settings = Settings {
    plantation,
    fires,
    warning_ticks: each(0, warning_ticks),
    slots,
    base_place,
    base_range,
    base_packets_per_tick,
  }

  var simulation = Simulation.new(settings, List.filled(plantation.sensors(), u64(7)))
  for _ in 0..10 { simulation.step() }
  report = simulation.report(0)
  for tally in [report.growth, report.copying] {
    expect tally.rescued <= tally.decoded <= tally.recoverable
    expect report.alive <= tally.recoverable <= plantation.sensors()
  }
}
