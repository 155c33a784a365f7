// The nodes and the base that one strategy has in a simulation.

import ./base { Base }
import ./node { Node, SlotCount }
import ./packet { Degree, Packet, Reading, Round, SensorId }

// One strategy's nodes, by sensor, and its base. A dead sensor's node stays as it was when it died.
pub type Network { pub readonly nodes: List<Node>, pub readonly base: Base }

// How many of a round's readings one strategy has saved.
pub data Tally {
  // The base has these now, and would keep them if every sensor were destroyed.
  decoded: Size,
  // The decoded readings whose sensors are dead.
  rescued: Size,
  // The base would have these if it also got all that the living nodes hold.
  recoverable: Size,
}

// Starts round 0, with a node for each reading.
internal fn Network.new(slots: SlotCount, readings: [Reading]) -> Network {
  Network {
    nodes: List.filled_by(
      readings.size,
      sensor => Node.new(u16(sensor), slots, 0, readings[sensor]),
    ),
    base: Base.new(readings.size),
  }
}

internal fn Network.measure(edit self, round: Round, readings: [Reading], alive: [Bool]) {
  for sensor, reading in readings {
    if not alive[sensor] { continue }
    @nodes[sensor].measure(round, reading) catch _ { panic("the rounds only go up") }
  }
}

internal fn Network.step(
  edit self,
  trades: [(SensorId, SensorId)],
  senders: [SensorId],
  degree: Degree,
) {
  for at, (sensor, neighbor) in trades {
    // A large network mostly waits for memory, so a neighbor is fetched early, then both offers.
    if trades.get(at + 16) is some((_, later)) { @nodes.prefetch(later) }
    if trades.get(at + 8) is some((caller, called)) {
      @nodes[caller].prefetch_offer()
      @nodes[called].prefetch_offer()
    }

    @nodes.edit_two(sensor, neighbor, (a, b) => a.trade(edit b, degree))
  }

  for sensor in senders {
    _ = @base.receive(@nodes[sensor].send_copy(degree)) catch _ { panic(never_refused) }
  }
}

internal fn Network.tally(self, round: Round, alive: [Bool]) -> Tally {
  var surviving = List<Packet>()
  for sensor, holder in @nodes {
    if not alive[sensor] { continue }
    surviving.push(holder.own_packet())
    surviving.extend(holder.slots)
  }

  recoverable = @base.decodable_with(round, surviving) catch _ { panic(never_refused) }
  decoded = @base.decoded(round)
  Tally {
    decoded: decoded.size,
    rescued: decoded.count(sensor => not alive[sensor]),
    recoverable: recoverable.size,
  }
}

const never_refused = "the base knows every sensor, and keeps every round"
