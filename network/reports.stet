// What one strategy has saved so far, and what it still could.

part of network

// How many of a round's readings one strategy has saved.
pub data Tally {
  // The base has these now, and would keep them if every sensor were destroyed.
  decoded: Size,
  // The decoded readings whose sensors are dead.
  rescued: Size,
  // The base would have these if it also got all that the living nodes hold.
  recoverable: Size,
}

// The dead sensors, by what one strategy has made of the last reading that each took. Each list is
// in order of sensor.
pub data LastReadings {
  decoded: List<SensorId>,
  // These aren't decoded, but would be if the base also got all that the living nodes hold.
  recoverable: List<SensorId>,
  lost: List<SensorId>,
}

internal fn Network.tally(self, round: Round, alive: [Bool]) -> Tally {
  proved require alive.size == @nodes.size
  claim @is_counted_by(result, round, alive)
  claim result.rescued <= result.decoded <= result.recoverable <= @nodes.size
  claim never panics

  recoverable = @base.decodable_with(round, @surviving(alive)) catch _ { panic(never_refused) }
  decoded = @base.decoded(round)
  Tally {
    decoded: decoded.size,
    rescued: decoded.count(sensor => not alive[sensor]),
    recoverable: recoverable.size,
  }
}

internal fn Network.last_readings(self, alive: [Bool]) -> LastReadings {
  proved require alive.size == @nodes.size
  claim @has_dead_listed_by(result, alive)
  claim never panics

  var unfinished = Set<Round>()
  for at, member in @nodes {
    invariant every i in 0..at {
      alive[i] or has_reading_of(@base, @nodes[i]) or unfinished.has(@nodes[i].round)
    }

    if not alive[at] and @base.reading(member.round, member.sensor) is none {
      unfinished.add(member.round)
    }
  }

  recoverable = @recoverable_in(unfinished, alive)
  var last = LastReadings { decoded: [], recoverable: [], lost: [] }
  for at, member in @nodes {
    invariant last.is_in_order_below(at)
    invariant every i in 0..at { @is_listed_rightly(@nodes[i], not alive[i], last, alive) }

    if alive[at] { continue }
    if @base.reading(member.round, member.sensor) is not none {
      last.decoded.push(member.sensor)
    } else if recoverable.has(member.sensor) {
      last.recoverable.push(member.sensor)
    } else {
      last.lost.push(member.sensor)
    }
  }

  last
}

// Returns the sensors whose latest readings are from one of these rounds, and are recoverable.
fn Network.recoverable_in(self, rounds: Set<Round>, alive: [Bool]) -> Set<SensorId> {
  proved require alive.size == @nodes.size
  claim every member in @nodes {
    result.has(member.sensor) == (rounds.has(member.round) and @could_recover(member, alive))
  }

  claim never panics

  // Sensors may have died in thousands of rounds, so each round is given just its own packets.
  by_round = @surviving(alive).group_by(held => held.round)
  var found = Set<SensorId>()
  for round in rounds {
    invariant every member in @nodes {
      is_done = rounds.has(member.round) and not _rest.has(member.round)
      found.has(member.sensor) == (is_done and @could_recover(member, alive))
    }

    packets = by_round.get(round) else []
    prove packets == @surviving(alive).filter(held => held.round == round)
    prove every item in packets { @base.would_take(item) }
    sensors = @base.decodable_with(round, packets) catch _ { panic(never_refused) }
    found.extend(sensors.filter(sensor => @nodes[sensor].round == round))
  }

  found
}

// Returns all that the living nodes hold.
fn Network.surviving(self, alive: [Bool]) -> List<Packet> {
  proved require alive.size == @nodes.size
  claim every item: Packet {
    result.has(item) == any sensor, holder in @nodes { alive[sensor] and holds(holder, item) }
  }

  claim every item in result { @base.would_take(item) }

  var surviving = List<Packet>()
  for sensor, holder in @nodes {
    if not alive[sensor] { continue }
    surviving.push(holder.own_packet())
    surviving.extend(holder.slots)
  }

  surviving
}

// Claims are written in terms of these definitions.

internal spec fn Network.is_counted_by(self, tally: Tally, round: Round, alive: [Bool]) -> Bool {
  alive.size == @nodes.size
    and tally.decoded == @base.decoded(round).size
    and tally.rescued == @base.decoded(round).count(sensor => alive.get(sensor) == false)
    and @base.decodable_with(round, @surviving(alive)) returns sensors
    and tally.recoverable == sensors.size
}

// Whether each dead sensor is in just the list that it belongs in, and no other sensor is in any.
internal spec fn Network.has_dead_listed_by(self, last: LastReadings, alive: [Bool]) -> Bool {
  alive.size == @nodes.size
    and last.is_in_order_below(@nodes.size)
    and every at, member in @nodes { @is_listed_rightly(member, not alive[at], last, alive) }
}

spec fn Network.is_listed_rightly(
  self,
  member: Node,
  is_dead: Bool,
  last: LastReadings,
  alive: [Bool],
) -> Bool {
  is_missing = is_dead and not has_reading_of(@base, member)
  last.decoded.has(member.sensor) == (is_dead and has_reading_of(@base, member))
    and last.recoverable.has(member.sensor) == (is_missing and @could_recover(member, alive))
    and last.lost.has(member.sensor) == (is_missing and not @could_recover(member, alive))
}

spec fn LastReadings.is_in_order_below(self, limit: Int) -> Bool {
  is_in_order(@decoded, limit) and is_in_order(@recoverable, limit) and is_in_order(@lost, limit)
}

spec fn is_in_order(sensors: [SensorId], limit: Int) -> Bool {
  every at, sensor in sensors {
    sensor < limit and every earlier in 0..at { sensors[earlier] < sensor }
  }
}

// Whether the base would have the node's latest reading, if it got all that survives of that round.
spec fn Network.could_recover(self, member: Node, alive: [Bool]) -> Bool {
  if alive.size != @nodes.size { return false }
  packets = @surviving(alive).filter(held => held.round == member.round)
  @base.decodable_with(member.round, packets) returns sensors and sensors.has(member.sensor)
}

spec fn holds(holder: Node, item: Packet) -> Bool {
  item == holder.own_packet() or holder.slots.has(item)
}
