// The readings of one round that have been decoded so far.

import ./packet { Packet, Reading, SensorCount, SensorId, max_sensors, xor_of }

pub type Known {
  pub readonly readings: List<Reading?>,
  // The sensors whose readings are known, in the order that they were learned.
  pub readonly decoded: List<SensorId> = [],
  // Whether it has peeled a packet whose ingredients were all known, and which wasn't their XOR.
  pub readonly is_disputed: Bool = false,
}
  claim 1 <= @readings.size <= max_sensors
  claim @decoded.size == @readings.count(reading => reading is not none)
  // The list has each sensor whose reading is known, once, and no others.
  claim every sensor: SensorId { @decoded.has(sensor) == @has(sensor) }
  claim @decoded.all_distinct(sensor => sensor)

pub fn Known.new(sensors: SensorCount) -> Known {
  claim result.readings.size == sensors and result.readings.all(reading => reading is none)
  claim not result.is_disputed

  Known { readings: List.filled(sensors, none) }
}

pub fn Known.is_complete(self) -> Bool {
  claim result == @readings.all(reading => reading is not none)

  @decoded.size == @readings.size
}

pub type Peeled = solved | stuck

// Takes the known readings out of a packet, and learns what's left if that's just one reading. If
// none is left, they should add up to the packet.
pub fn Known.peel(edit self, packet: Packet) -> Peeled {
  proved require packet.has_ids_below(@readings.size)
  claim never panics
  claim (result is :solved) == @has_all(packet)
  claim if result is :stuck { identical(self, old self) }
  claim not @could_learn_from(packet)
  claim @extends(old self)
  claim every other: Packet {
    if @could_learn_from(other) and not (old self).could_learn_from(other) {
      @decoded.size > old @decoded.size and other.lists(@decoded[old @decoded.size])
    }
  }

  claim every measured: List<Reading> {
    if (old self).agrees_with(measured) and packet.agrees_with(measured) { @agrees_with(measured) }
  }

  claim every measured: List<Reading> {
    if @agrees_with(measured) {
      @is_disputed == (old @is_disputed or @is_contradicted_by(packet, measured))
    }
  }

  var mixed: Reading = 0
  var unknown: SensorId? = none
  for at, sensor in packet.ingredients() {
    invariant every id in packet.ingredients()[..at] { @has(id) or unknown == id }
    invariant if unknown is some(id) { not @has(id) and packet.ingredients()[..at].has(id) }
    invariant every measured: List<Reading> {
      if @agrees_with(measured) {
        xor_of(packet.ingredients()[..at], measured) == mixed ^ share_of(unknown, measured)
      }
    }

    if @readings[sensor] is some(reading) {
      mixed ^= reading
    } else if unknown is none {
      unknown = sensor
    } else {
      return :stuck
    }
  }

  if unknown is some(sensor) {
    prove every measured: List<Reading> {
      if @agrees_with(measured) and packet.agrees_with(measured) {
        sensor < measured.size and packet.payload ^ mixed == measured[sensor]
      }
    }

    @readings[sensor] = packet.payload ^ mixed
    @decoded.push(sensor)
  } else if mixed != packet.payload {
    @is_disputed = true
  }

  :solved
}

// Returns what's left of a packet without the known readings, or none if they're all known.
pub fn Known.unknown_part(self, packet: Packet) -> Packet? {
  proved require packet.has_ids_below(@readings.size)
  claim never panics
  claim (result is none) == @has_all(packet)
  claim if result is some(rest) {
    @stands_for(rest, packet) and every sensor in rest.ingredients() { not @has(sensor) }
  }

  claim every measured: List<Reading> {
    if result is some(rest) and @agrees_with(measured) {
      rest.agrees_with(measured) == packet.agrees_with(measured)
    }
  }

  var rest = packet
  for at, sensor in packet.ingredients() {
    // Just the known readings so far have been taken out.
    invariant @stands_for(rest, packet)
    invariant every id in packet.ingredients()[..at] { not (@has(id) and rest.lists(id)) }
    invariant every id in packet.ingredients()[at..] { rest.lists(id) }
    invariant rest.round == packet.round

    // The rest is a true mixture just if the packet is.
    invariant every measured: List<Reading> {
      if @agrees_with(measured) { rest.agrees_with(measured) == packet.agrees_with(measured) }
    }

    reading = @readings[sensor] else continue
    if not rest.take_out(packet.round, sensor, reading) { return none }
  }

  rest
}

// Claims are written in terms of these definitions.

pub spec fn Known.has(self, sensor: SensorId) -> Bool {
  sensor < @readings.size and @readings[sensor] is not none
}

pub spec fn Known.has_all(self, packet: Packet) -> Bool {
  every sensor in packet.listed() { @has(sensor) }
}

pub spec fn Known.lacks_just_one(self, packet: Packet) -> Bool {
  any unknown in packet.listed() {
    not @has(unknown) and every sensor in packet.listed() { sensor == unknown or @has(sensor) }
  }
}

// Whether all of the packet's ingredients are known, and it isn't their XOR, where `measured` has
// the known readings.
pub spec fn Known.is_contradicted_by(self, packet: Packet, measured: [Reading]) -> Bool {
  @has_all(packet) and not packet.agrees_with(measured)
}

// Whether peeling the packet would give a new reading, or begin a dispute.
pub spec fn Known.could_learn_from(self, packet: Packet) -> Bool {
  @lacks_just_one(packet)
    or (not @is_disputed and any measured: List<Reading> {
      @agrees_with(measured) and @is_contradicted_by(packet, measured)
    })
}

// Whether `rest` has just the packet's ingredients, apart from some that are known.
pub spec fn Known.stands_for(self, rest: Packet, packet: Packet) -> Bool {
  (every sensor in rest.listed() { packet.lists(sensor) })
    and every sensor in packet.listed() { @has(sensor) or rest.lists(sensor) }
}

// Whether an ingredient of the packet is in `decoded[start..]`.
pub spec fn Known.has_news_for(self, packet: Packet, start: Int) -> Bool {
  any at in 0..@decoded.size { at >= start and packet.lists(@decoded[at]) }
}

// Whether all that was known earlier is still known, and unchanged.
pub spec fn Known.extends(self, earlier: Known) -> Bool {
  @readings.size == earlier.readings.size
    and earlier.decoded.is_prefix_of(@decoded)
    and (@is_disputed or not earlier.is_disputed)
    and every sensor, reading in earlier.readings {
      reading is none or @readings[sensor] == reading
    }
}

// Whether each known reading is the one that was measured.
pub spec fn Known.agrees_with(self, measured: [Reading]) -> Bool {
  every sensor, reading in @readings { reading is none or reading == measured.get(sensor) }
}

spec fn share_of(sensor: SensorId?, measured: [Reading]) -> Reading {
  if sensor is some(id) { measured.get(id) else 0 } else { 0 }
}
