// Whether a sensor's reading has left its node, which decides whether a replacement may have a
// different one. It's just for proofs.

part of network

// Whether the sensor's reading of the latest round is in no other node, and hasn't reached the
// base.
internal spec fn Network.is_unshared(self, sensor: SensorId) -> Bool {
  no_others_hold(@nodes, @latest_round(), sensor) and never_heard(@base, @latest_round(), sensor)
}

spec fn Network.latest_round(self) -> Int { @measured.size - 1 }

spec fn carries(item: Packet, round: Int, sensor: SensorId) -> Bool {
  item.round == round and item.has(sensor)
}

spec fn no_others_hold(nodes: [Node], round: Int, sensor: SensorId) -> Bool {
  every member in nodes {
    member.sensor == sensor or every held in member.slots { not carries(held, round, sensor) }
  }
}

spec fn never_heard(station: Base, round: Int, sensor: SensorId) -> Bool {
  every any_round: Round {
    every item in station.heard(any_round) { not carries(item, round, sensor) }
  }
}

// Whether the node holds nothing but copies of its latest reading, urgent or not.
internal spec fn has_just_its_own(member: Node) -> Bool {
  every held in member.slots {
    held.degree == 1 and carries(held, member.round, member.sensor)
  }
}

internal spec fn takes_part(
  sensor: Int,
  trades: [(SensorId, SensorId)],
  senders: [SensorId],
) -> Bool {
  (any pair in trades { pair.0 == sensor or pair.1 == sensor })
    or any sender in senders { sender == sensor }
}

// Whether each node that neither trades nor sends is just as it was.
internal spec fn idle_nodes_stay(
  nodes: [Node],
  earlier: [Node],
  trades: [(SensorId, SensorId)],
  senders: [SensorId],
) -> Bool {
  nodes.size == earlier.size and every at, member in nodes {
    identical(member, earlier[at]) or takes_part(at, trades, senders)
  }
}
