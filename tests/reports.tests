// Compares the reports with a plain model, which keeps every packet and uses no decoder.

import growthcode {
  Degree, Fire, LastReadings, LastReadingsReport, Network, Packet, Place, Report, Round, SensorId,
  Settings, Simulation, Tally,
}
import ../helpers { Few, last_sent, reading_of }
import ../simulation_helpers { grid, measure, start }

const plantation = grid(5, 4)

// The base only hears sensor 0, so the model can tell what it was sent in each tick.
const plain_settings = Settings { plantation, base_range: 0 }

type Model {
  simulation: Simulation,
  growth_heard: List<Packet> = [],
  copying_heard: List<Packet> = [],
  last_round_heard: Round? = none,
  // The latest round in which each sensor measured.
  last_rounds: List<Round> = List.filled(plantation.sensors(), 0),
}

fn Model.new(settings: Settings) -> Model { Model { simulation: start(settings) } }

fn urgent_packets(network: Network) -> List<Packet> {
  network.nodes.flat_map(node => node.slots.filter(held => held.is_urgent))
}

fn Model.step(edit self) {
  (is_heard, degree) = (@simulation.is_alive(0), @simulation.degree())
  urgent_before = urgent_packets(@simulation.growth)
  @simulation.step()

  // Trades only move urgent packets about, so one that there are now fewer of went to the base.
  urgent_now = urgent_packets(@simulation.growth)
  gone = Set.of(urgent_before.filter(packet => {
    urgent_now.count(held => held == packet) < urgent_before.count(held => held == packet)
  })).keys()

  round = @simulation.round
  sent_from_slots = is_heard and @last_round_heard == round
  expect gone.size <= Int(sent_from_slots)
  if not is_heard { return }
  if gone is [sent] {
    @growth_heard.push(sent)
    @copying_heard.push(sent)
  } else if sent_from_slots {
    @growth_heard.push(last_sent(@simulation.growth.nodes[0], degree))
    @copying_heard.push(last_sent(@simulation.copying.nodes[0], 1))
  } else {
    own = Packet.single(round, 0, reading_of(round, 0))
    @growth_heard.push(own)
    @copying_heard.push(own)
    @last_round_heard = round
  }
}

fn Model.measure(edit self) {
  measure(edit @simulation)
  for sensor in 0..plantation.sensors() {
    if @simulation.is_alive(u16(sensor)) { @last_rounds[sensor] += 1 }
  }
}

fn Model.replace(edit self, sensor: SensorId) {
  (round, was_dead) = (@simulation.round, not @simulation.is_alive(sensor))
  expect @simulation.replace(sensor, reading_of(round, sensor)) == was_dead
  if not was_dead { return }
  @last_rounds[sensor] = round
  if sensor == 0 { @last_round_heard = none }
}

fn Model.report(self, round: Round) -> Report {
  Report {
    tick: @simulation.tick,
    alive: @simulation.growth.nodes.count(node => @simulation.is_alive(node.sensor)),
    growth: @tally(@simulation.growth, @growth_heard, round),
    copying: @tally(@simulation.copying, @copying_heard, round),
  }
}

fn Model.reachable(self, network: Network, heard: [Packet]) -> List<Packet> {
  var reachable = copy heard
  for node in network.nodes {
    if @simulation.is_alive(node.sensor) { reachable += node.slots + [node.own_packet()] }
  }

  reachable
}

fn Model.tally(self, network: Network, heard: [Packet], round: Round) -> Tally {
  decoded = peeled(heard, round)
  Tally {
    decoded: decoded.size,
    rescued: decoded.count(sensor => not @simulation.is_alive(sensor)),
    recoverable: peeled(@reachable(network, heard), round).size,
  }
}

fn Model.last_readings(self) -> LastReadingsReport {
  LastReadingsReport {
    growth: @last_readings_in(@simulation.growth, @growth_heard),
    copying: @last_readings_in(@simulation.copying, @copying_heard),
  }
}

fn Model.last_readings_in(self, network: Network, heard: [Packet]) -> LastReadings {
  reachable = @reachable(network, heard)
  var last = LastReadings { decoded: [], recoverable: [], lost: [] }
  for at, round in @last_rounds {
    sensor = u16(at)
    if @simulation.is_alive(sensor) { continue }
    if peeled(heard, round).has(sensor) {
      last.decoded.push(sensor)
    } else if peeled(reachable, round).has(sensor) {
      last.recoverable.push(sensor)
    } else {
      last.lost.push(sensor)
    }
  }

  last
}

// Goes over the round's packets until none has just one unknown.
fn peeled(packets: [Packet], round: Round) -> List<SensorId> {
  var known = List<SensorId>()
  loop {
    count = known.size
    for packet in packets {
      unknown = packet.ingredients().filter(sensor => not known.has(sensor))
      if packet.round == round and unknown.size == 1 { known.push(unknown[0]) }
    }

    if known.size == count { return known }
  }
}

test "the reports match the model at every tick of a fire" {
  fire = Fire {
    origin: Place { column: 4, row: 3 },
    start_tick: each(5, 30),
    ticks_per_gap: 4,
    radius: 5,
  }

  var model =
    Model(Settings { ..plain_settings, fires: [fire], slots: each(1, 2, 4), seed: each(0..5) })
  for _ in 0..55 {
    expect model.simulation.report(0) == model.report(0)
    expect model.simulation.last_readings() == model.last_readings()
    model.step()
  }

  expect model.report(0).alive == 0
}

type Event =
  | wait(Few)
  | measure
  | destroy(first: u8, count: Few)
  | replace(first: u8, count: Few)
  | raise_alarm(u8)
  | lower_alarm(u8)

type Events = List<Event> where it.size <= 20

test "the reports match the model through any rounds and deaths" (
  events: Events,
  slots: Few,
  final_degree: Degree,
  seed: Int,
) {
  var model = Model(Settings { ..plain_settings, slots, final_degree, seed })
  for event in events {
    match event {
      :wait(ticks) => for _ in 0..8 * ticks { model.step() }
      :measure => model.measure()
      :raise_alarm(pick) => model.simulation.raise_alarm(u16(Int(pick) % plantation.sensors()))
      :lower_alarm(pick) => model.simulation.lower_alarm(u16(Int(pick) % plantation.sensors()))
      :destroy(first, count) => for i in 0..count {
        model.simulation.destroy(u16((i + first) % plantation.sensors()))
      }
      :replace(first, count) => for i in 0..3 * count {
        model.replace(u16((i + first) % plantation.sensors()))
      }
    }

    for round in 0..=Int(model.simulation.round) + 1 {
      expect model.simulation.report(u32(round)) == model.report(u32(round))
    }

    expect model.simulation.last_readings() == model.last_readings()
  }
}
