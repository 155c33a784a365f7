// What makes a comparison of two networks fair: their traffic is the same, and one never mixes.
// It's just for proofs, and copier.stet has the model of the traffic.

part of network

// Where each packet is, and which have been sent to the base, whatever has been mixed into them.
internal spec fn Network.traffic(self) -> Traffic { traffic_of(@nodes, @has_sent_own, @delivered) }

spec fn traffic_of(nodes: [Node], has_sent_own: [Bool], delivered: [Label]) -> Traffic {
  Traffic { copiers: nodes.map(member => member.as_copier()), has_sent_own, delivered }
}

spec fn has_heard(station: Base, delivered: [Label]) -> Bool {
  every round: Round {
    labels_of(station.heard(round)) == delivered.filter(label => label.round == round)
  }
}

pub spec fn Network.is_unmixed(self) -> Bool {
  hold_no_mixtures(@nodes) and heard_no_mixtures(@base)
}

spec fn hold_no_mixtures(nodes: [Node]) -> Bool {
  every member in nodes {
    every held in member.slots { held.degree == 1 }
  }
}

spec fn heard_no_mixtures(station: Base) -> Bool {
  every round: Round {
    every item in station.heard(round) { item.degree == 1 }
  }
}
