// Follows a reading all the way from its sensor, through the radio's frames, to the base. This file
// is only here for its proof.

import ./base { Base, readings_are_exact }
import ./frame { Frame, spells }
import ./node { Node, SlotCount }
import ./packet { Degree, Packet, Reading, Round, SensorCount, SensorId }

// Something that a program does. It names nodes and frames by their positions. A frame that has
// been sent can reach anyone, at any later time and any number of times, or never.
pub type Event =
  | join(sensor: SensorId, slots: SlotCount, round: Round, reading: Reading)
  | measure(node: Size, round: Round, reading: Reading)
  | raise_alarm(node: Size)
  | lower_alarm(node: Size)
  | trade(node: Size, neighbor: Size, degree: Degree)
  | send_offer(node: Size, degree: Degree)
  | send_copy(node: Size, degree: Degree)
  | send_own(node: Size)
  | reach_node(frame: Size, node: Size)
  | reach_base(frame: Size)
  | forget_before(Round)

// In the watched round, sensors take their readings from `measured`. In the others they read
// anything.
pub fn run(sensors: SensorCount, watched: Round, measured: [Reading], events: [Event]) -> Base {
  // No frame is refused, and every decoded reading is exactly what its sensor measured in that
  // round.
  claim succeeds and every sensor: SensorId {
    if result.reading(watched, sensor) is some(reading) { measured.get(sensor) == reading }
  }

  // Nor is that round ever disputed.
  claim if succeeds { not result.is_disputed(watched) }

  var station = Base.new(sensors), nodes = List<Node>(), sent = List<Frame>()
  for event in events {
    // Every packet of the watched round is the XOR of its ingredients' readings, wherever it is.
    invariant every member in nodes { is_sound_if_watched(member, watched, measured) }
    invariant every item in sent { frame_is_true_if_watched(item, watched, measured) }
    invariant every item in station.heard(watched) { item.agrees_with(measured) }

    match event {
      :join(sensor, slots, round, other) => {
        nodes.push(
          Node.new(sensor, slots, round, if round == watched { measured[sensor] } else { other })
        )
      }
      :measure(at, round, other) => {
        reading = if round == watched { measured[nodes[at].sensor] } else { other }
        nodes[at].measure(round, reading) catch _ { continue }
        prove is_sound_if_watched(nodes[at], watched, measured)
      }
      :raise_alarm(at) => nodes[at].raise_alarm()
      :lower_alarm(at) => nodes[at].lower_alarm()
      :trade(at, neighbor, degree) => {
        if max(at, neighbor) >= nodes.size { continue }
        proof offer_is_true(nodes[at], degree, watched, measured)
        proof offer_is_true(nodes[neighbor], degree, watched, measured)
        nodes.edit_two(at, neighbor, (a, b) => a.trade(edit b, degree))
        prove is_sound_if_watched(nodes[at], watched, measured)
        prove is_sound_if_watched(nodes[neighbor], watched, measured)
      }
      :send_offer(at, degree) => {
        sent.push(Frame(nodes[at].offer(degree)))
        proof offer_is_true(nodes[at], degree, watched, measured)
      }
      :send_copy(at, degree) => {
        spec earlier = nodes
        sent.push(Frame(nodes[at].send_copy(degree)))
        proof offer_is_true(earlier[at], degree, watched, measured)
      }
      :send_own(at) => sent.push(Frame(nodes[at].own_packet()))
      :reach_node(item, at) => nodes[at].accept(Frame.parse(sent[item].bytes()))
      :reach_base(item) => {
        arrived = Frame.parse(sent[item].bytes())
        _ = station.receive(arrived) catch _ { continue }
      }
      :forget_before(round) => station.forget_before(round)
    }
  }

  // The base has only heard true packets of the watched round, so it decodes true readings.
  prove every sensor: SensorId {
    if station.reading(watched, sensor) is some(reading) { measured.get(sensor) == reading }
  } by {
    readings_are_exact(station, watched, measured, sensor)
  }

  station
}

// Unlike those in network/truth.stet, these say nothing of any round but the watched one.

spec fn is_true_if_watched(item: Packet, watched: Round, measured: [Reading]) -> Bool {
  item.round != watched or item.agrees_with(measured)
}

spec fn frame_is_true_if_watched(item: Frame, watched: Round, measured: [Reading]) -> Bool {
  any inside: Packet {
    spells(item.bytes(), inside) and is_true_if_watched(inside, watched, measured)
  }
}

spec fn is_sound_if_watched(member: Node, watched: Round, measured: [Reading]) -> Bool {
  (member.round != watched or measured.get(member.sensor) == member.reading)
    and every held in member.slots { is_true_if_watched(held, watched, measured) }
}

proof fn offer_is_true(member: Node, degree: Degree, watched: Round, measured: [Reading]) {
  require is_sound_if_watched(member, watched, measured)

  claim is_true_if_watched(member.remixed(degree), watched, measured)
  claim is_true_if_watched(member.offer(degree), watched, measured)
}
