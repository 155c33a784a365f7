// Whether each node keeps its own reading and its slots, and the base keeps what it has decoded.
// It's just for proofs.

part of network

// Whether every node has this many slots, and each living one has its own reading of this round.
pub spec fn Network.is_up_to_date(self, alive: [Bool], round: Round, slots: Int) -> Bool {
  @nodes.size == alive.size and round < @measured.size and every sensor, member in @nodes {
    member.slots.size == slots
      and (not alive[sensor]
        or (member.round == round and @measured[round].get(sensor) == member.reading))
  }
}

// Whether each node has the same reading as before, and as many slots.
pub spec fn keep_their_own(nodes: [Node], earlier: [Node]) -> Bool {
  nodes.size == earlier.size and every at, member in nodes {
    member.sensor == earlier[at].sensor
      and member.round == earlier[at].round
      and member.reading == earlier[at].reading
      and member.slots.size == earlier[at].slots.size
  }
}

spec fn has_reading_of(station: Base, member: Node) -> Bool {
  station.reading(member.round, member.sensor) is not none
}

spec fn has_own_readings(station: Base, nodes: [Node], has_sent_own: [Bool]) -> Bool {
  has_sent_own.size == nodes.size and every sensor, member in nodes {
    not has_sent_own[sensor] or has_reading_of(station, member)
  }
}

spec fn keeps_readings(station: Base, earlier: Base) -> Bool {
  every round: Round {
    every sensor: SensorId {
      earlier.reading(round, sensor) is none or station.reading(round, sensor) is not none
    }
  }
}
