// The packet, which is what nodes hold and trade, and what the base decodes.

import ./chance { scramble }

pub type SensorId = u16

// Any 64 bits, such as four 16-bit channels or the bits of a float.
pub type Reading = u64

// Numbers the rounds of measurement. A sensor takes at most one reading in each.
pub type Round = u32

pub const max_sensors = 1 << 16
pub type SensorCount = Int where 1 <= it <= max_sensors

// Eight ids fill one 16-byte vector, and keep a whole packet to 32 bytes.
pub const max_degree = 8

// The number of ingredients in a packet.
pub type Degree = Int where 1 <= it <= max_degree

// The XOR of the readings that a few different sensors, its ingredients, took in one round.
pub type Packet {
  pub readonly payload: Reading,
  ids: [SensorId; max_degree],
  pub readonly round: Round,
  pub readonly degree: u8,
  // An urgent packet is from a node whose alarm was raised. Nodes pass it on first.
  pub readonly is_urgent: Bool = false,
} where 1 <= degree <= max_degree
  // An urgent packet is always one unmixed reading.
  claim not @is_urgent or @degree == 1
  // The spare ids repeat the first, so that `has` can compare all eight at once.
  claim every i in Int(@degree)..max_degree { @ids[i] == @ids[0] }
  // No sensor is mixed in twice, which would cancel its reading.
  claim every j in 0..Int(@degree) {
    every i in 0..j { @ids[i] != @ids[j] }
  }

pub Packet is Equal

// Returns a packet that holds one reading, unmixed.
pub fn Packet.single(round: Round, sensor: SensorId, reading: Reading) -> Packet {
  claim result.round == round and result.ingredients() == [sensor] and result.payload == reading
  claim not result.is_urgent

  Packet { payload: reading, ids: [sensor; max_degree], round, degree: 1 }
}

// Returns the same single reading, as an urgent or an ordinary packet.
internal fn Packet.with_urgency(self, is_urgent: Bool) -> Packet {
  proved require @degree == 1

  Packet { ..self, is_urgent }
}

// Returns the sensors whose readings are in the packet, in the order that they were mixed in.
pub fn Packet.ingredients(self) -> [SensorId] { @ids[..@degree] }

// Returns the first ingredient, which is the sensor that the packet set out from.
internal fn Packet.origin(self) -> SensorId { @ids[0] }

pub fn Packet.has(self, sensor: SensorId) -> Bool {
  claim result == @ingredients().has(sensor)

  var found = false
  for id in @ids { found |= id == sensor }
  found
}

// Whether nodes add nothing more to this packet, as is true of a fifth of those of each degree.
// If all of them grew, a base that had fallen behind would have nothing small to start peeling
// from. It's a hash of the round and the ids, so every node agrees and it takes no room in the
// packet.
pub fn Packet.is_settled(self) -> Bool {
  key = (u64(@round) << 32) | (u64(@ids[0]) << 16) | u64(@ids[@degree - 1])
  scramble(key) % 5 == 0
}

// Mixes in one more reading. Returns false, and changes nothing, if the reading is from another
// round or is in the packet already, or if the packet is full or urgent.
pub fn Packet.mix_in(edit self, round: Round, sensor: SensorId, reading: Reading) -> Bool {
  spec has_room = old @degree < max_degree and not old @is_urgent

  claim result == (round == old @round and not (old self).has(sensor) and has_room)
  claim @round == old @round and @is_urgent == old @is_urgent
  claim if result {
    @ingredients() == (old self).ingredients() + [sensor] and @payload == (old @payload) ^ reading
  } else {
    self == old self
  }

  claim every measured: List<Reading> {
    if (old self).agrees_with(measured) and measured.get(sensor) == reading {
      @agrees_with(measured)
    }
  }

  if round != @round or @degree == max_degree or @is_urgent or @has(sensor) { return false }
  @ids[@degree] = sensor
  @degree += 1
  @payload ^= reading
  true
}

// Takes a reading back out. Returns false, and changes nothing, if the reading is from another
// round or isn't in the packet, or if it's the only one.
internal fn Packet.take_out(edit self, round: Round, sensor: SensorId, reading: Reading) -> Bool {
  spec before = (old self).ingredients()

  claim result == (round == old @round and (old self).has(sensor) and old @degree > 1)
  claim @round == old @round and @is_urgent == old @is_urgent
  claim if result {
    before.find(sensor) is some(at)
      and @ingredients() == before[..at] + before[at + 1..]
      and @payload == (old @payload) ^ reading
  } else {
    self == old self
  }

  claim every measured: List<Reading> {
    if measured.get(sensor) == reading {
      @agrees_with(measured) == (old self).agrees_with(measured)
    }
  }

  if round != @round or @degree == 1 { return false }
  at = @ingredients().find(sensor) else return false
  var ids = [@ids[if at == 0 { 1 } else { 0 }]; max_degree]
  for i in 0..Int(@degree) - 1 {
    ids[i] = @ids[if i < at { i } else { i + 1 }]
  }

  self = Packet { payload: @payload ^ reading, ids, round, degree: @degree - 1 }
  prove every measured: List<Reading> {
    if measured.get(sensor) == reading {
      @agrees_with(measured) == (old self).agrees_with(measured)
    }
  } by {
    agrees_without(old self, self, at, measured)
  }

  true
}

// Claims are written in terms of these definitions.

// The same as `ingredients`, for whatever a `proved require` calls. If that calls ordinary code,
// the guards that rest on it stay unproved in an importer that says `must not panic`.
pub spec fn Packet.listed(self) -> [SensorId] { @ids[..@degree] }

pub spec fn Packet.lists(self, sensor: Int) -> Bool {
  any id in @listed() { id == sensor }
}

pub spec fn Packet.has_ids_below(self, sensors: Int) -> Bool {
  every sensor in @listed() { sensor < sensors }
}

pub spec fn Packet.has_just_one_outside(self, sensors: [SensorId]) -> Bool {
  any outsider in @listed() {
    not sensors.has(outsider) and every id in @listed() { id == outsider or sensors.has(id) }
  }
}

// Whether the payload is the XOR of the ingredients' readings, where `measured` has each sensor's
// reading in the packet's round.
pub spec fn Packet.agrees_with(self, measured: [Reading]) -> Bool {
  opaque

  @has_ids_below(measured.size) and @payload == xor_of(@listed(), measured)
}

pub spec fn xor_of(sensors: [SensorId], measured: [Reading]) -> Reading {
  last = sensors.last() else return 0
  xor_of(sensors[..sensors.size - 1], measured) ^ (measured.get(last) else 0)
}

// Taking a measured reading out leaves a true mixture true, and a false one false.
proof fn agrees_without(whole: Packet, rest: Packet, at: Int, measured: [Reading]) {
  require 0 <= at < whole.degree and whole.listed()[at] < measured.size
  require rest.listed() == whole.listed()[..at] + whole.listed()[at + 1..]
  require rest.payload == whole.payload ^ measured[whole.listed()[at]]

  claim rest.agrees_with(measured) == whole.agrees_with(measured)

  xor_without(whole.listed(), at, measured)
  xor_cancels(whole.payload, xor_of(whole.listed(), measured), measured[whole.listed()[at]])
}

proof fn xor_without(sensors: [SensorId], at: Int, measured: [Reading]) {
  require 0 <= at < sensors.size

  claim xor_of(sensors[..at] + sensors[at + 1..], measured)
    == xor_of(sensors, measured) ^ (measured.get(sensors[at]) else 0)

  if at == sensors.size - 1 { return }
  spec front = sensors[..sensors.size - 1]
  spec rest = sensors[..at] + sensors[at + 1..]
  xor_without(front, at, measured)

  // An importer has to find this proof again, and without these steps its search can run out.
  prove rest[..rest.size - 1] == front[..at] + front[at + 1..] and rest.last() == sensors.last()
  xors_commute(
    xor_of(front, measured),
    measured.get(sensors[at]) else 0,
    measured.get(sensors[sensors.size - 1]) else 0,
  )
}

proof fn xor_cancels(a: Reading, b: Reading, c: Reading) { claim (a ^ c == b ^ c) == (a == b) }

proof fn xors_commute(a: Reading, b: Reading, c: Reading) { claim (a ^ b) ^ c == (a ^ c) ^ b }
