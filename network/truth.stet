// Why a network only decodes readings that were measured. It's just for proofs.
//
// Here `measured` has the readings that the network was given, by round and then by sensor.

part of network

// Whether the packet is the XOR of its ingredients' readings in its round.
spec fn is_true(item: Packet, measured: [List<Reading>]) -> Bool {
  item.round < measured.size and item.agrees_with(measured[item.round])
}

// Whether the node has the reading that it was given, and holds only true packets.
spec fn is_sound(member: Node, measured: [List<Reading>]) -> Bool {
  member.round < measured.size
    and measured[member.round].get(member.sensor) == member.reading
    and every held in member.slots { is_true(held, measured) }
}

internal spec fn with_reading(
  measured: [List<Reading>],
  round: Round,
  sensor: SensorId,
  reading: Reading,
) -> [List<Reading>] {
  if round >= measured.size or sensor >= measured[round].size { return measured }
  measured.with_item_at(round, measured[round].with_item_at(sensor, reading))
}

// A replacement's reading leaves a packet true, unless the packet has a different one in its place.
proof fn stays_true(
  item: Packet,
  measured: [List<Reading>],
  round: Round,
  sensor: SensorId,
  reading: Reading,
) {
  require round < measured.size and sensor < measured[round].size and is_true(item, measured)
  require not carries(item, round, sensor) or measured[round][sensor] == reading

  claim is_true(item, with_reading(measured, round, sensor, reading))
}

// Every reading at the base is the one that the network was given for that round and sensor.
pub proof fn decodes_exactly(network: Network, round: Round, sensor: SensorId) {
  claim if network.base.reading(round, sensor) is some(reading) {
    round < network.measured.size and network.measured[round].get(sensor) == reading
  }

  readings_are_exact(network.base, round, network.measured.get(round) else [], sensor)
}

// A sensor has one reading in a round, even if it's replaced, so no round is ever disputed.
pub proof fn is_never_disputed(network: Network, round: Round) {
  claim not network.base.is_disputed(round)

  spec measured = network.measured.get(round) else []
  prove every item in network.base.heard(round) { item.agrees_with(measured) }
}
