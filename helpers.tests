// What the tests of packets, nodes and the base share. simulation_helpers.tests has the rest.

import random
import ./node { Node }
import ./packet { Degree, Packet, Reading, Round }

// Small numbers for generated inputs, so that what's drawn often overlaps.
pub type Few = Int where 1 <= it <= 5
pub type FewOrNone = Int where 0 <= it <= 4

// What a sensor measures in the tests. It looks random, so that no XOR is right by accident.
pub fn reading_of(round: Round, sensor: Int) -> Reading {
  var rng = random.stream(round, sensor)
  rng.next()
}

pub fn mixture(round: Round, sensors: [Int]) -> Packet {
  var packet = Packet.single(round, u16(sensors[0]), reading_of(round, sensors[0]))
  for sensor in sensors[1..] {
    expect packet.mix_in(round, u16(sensor), reading_of(round, sensor))
  }

  packet
}

pub fn urgent(round: Round, sensor: Int) -> Packet { mixture(round, [sensor]).with_urgency(true) }

pub fn readings_of(round: Round, sensors: Size) -> List<Reading> {
  List.filled_by(sensors, sensor => reading_of(round, sensor))
}

// A node sends its slots in turn, so one more lap ends with the packet that it has just sent.
pub fn last_sent(take sender: Node, degree: Degree) -> Packet {
  for _ in 1..sender.slots.size { _ = sender.send_copy(degree) }
  sender.send_copy(degree)
}
