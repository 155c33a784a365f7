// The base station, which hears packets from any round and decodes each round separately.

must not panic

import ./decoder { Decoder, disputes_are_exact, none_is_solvable }
import ./packet { Packet, Reading, Round, SensorCount, SensorId }

// Each round that it has heard of takes memory, until `forget_before` drops it.
pub type Base {
  pub readonly sensors: SensorCount,
  pub readonly first_kept_round: Round = 0,
  rounds: Map<Round, Decoder> = Map(),
  // The same rounds, so that forgetting the oldest doesn't have to look at the rest.
  oldest_first: Heap<Round> = Heap(),
}
  claim is_heap(@oldest_first.items(), is_older)
  claim every round: Round {
    @oldest_first.items().count_of(round) == Int(@rounds.has(round))
  }
  claim every round, decoder in @rounds {
    decoder.round == round and decoder.known.readings.size == @sensors
  }
  // The base refuses packets by these two, so nothing else may move them.
  claim every method { @sensors == old @sensors }
  claim every method except [forget_before] { @first_kept_round == old @first_kept_round }

// What a sensor measured, and when.
pub data Measurement { round: Round, reading: Reading }

// Why the base didn't take a packet.
pub type Refusal = unknown_sensor(SensorId) | forgotten_round(Round)

Refusal is Shown {
  fn text(self) -> Text {
    match self {
      :unknown_sensor(sensor) => "the base has no sensor {sensor}"
      :forgotten_round(round) => "the base has forgotten round {round}"
    }
  }
}

// Returns a base for the sensors whose ids are 0 to `sensors` - 1.
pub fn Base.new(sensors: SensorCount) -> Base {
  claim result.sensors == sensors and result.first_kept_round == 0
  claim every round: Round {
    result.heard(round).is_empty() and result.decoded(round).is_empty()
  }

  Base { sensors }
}

// Takes in a packet, and returns how many new readings it led to. Their sensors are the last in
// `decoded(packet.round)`.
pub fn Base.receive(edit self, packet: Packet) -> Size fails Refusal {
  claim succeeds == @would_take(packet)
  claim if fails { identical(self, old self) }
  claim never panics
  claim terminates
  claim if succeeds {
    @heard(packet.round) == (old self).heard(packet.round) + [packet]
  }

  // A packet has no effect on any other round.
  claim every round: Round {
    round == packet.round or @heard(round) == (old self).heard(round)
  }

  // A reading never changes once it's known, and is only learned from a packet of its own round.
  claim every round: Round {
    every sensor: SensorId {
      if round != packet.round or (old self).reading(round, sensor) is not none {
        @reading(round, sensor) == (old self).reading(round, sensor)
      }
    }
  }

  // A dispute never ends, and only begins in the packet's own round.
  claim every round: Round {
    if round != packet.round or (old self).is_disputed(round) {
      @is_disputed(round) == (old self).is_disputed(round)
    }
  }

  // It counts just the readings that weren't known before, and are now.
  claim if succeeds {
    (old self).decoded(packet.round).is_prefix_of(@decoded(packet.round))
      and result == @decoded(packet.round).size - (old self).decoded(packet.round).size
  }

  @check(packet)
  edit decoder = @rounds.get_or_insert_by(packet.round, () => {
    @oldest_first.push(packet.round, is_older)
    Decoder.new(packet.round, @sensors)
  })

  known_before = decoder.known.decoded.size
  decoder.add(packet)
  decoder.known.decoded.size - known_before
}

fn Base.check(self, packet: Packet) fails Refusal {
  if packet.round < @first_kept_round { fail :forgotten_round(packet.round) }
  for sensor in packet.ingredients() {
    if sensor >= @sensors { fail :unknown_sensor(sensor) }
  }
}

// Returns what a sensor measured in a round, if that has been decoded.
pub fn Base.reading(self, round: Round, sensor: SensorId) -> Reading? {
  decoder = try @rounds.get(round)
  try decoder.known.readings.get(sensor)
}

// Returns a sensor's decoded reading from the latest kept round that has one.
pub fn Base.newest_reading(self, sensor: SensorId) -> Measurement? {
  claim if result is some(newest) { @reading(newest.round, sensor) == newest.reading }
  claim every round: Round {
    @reading(round, sensor) is none or (result is some(newest) and round <= newest.round)
  }

  var found: Measurement? = none
  for round, _ in @rounds {
    invariant every seen: Round {
      _rest.has(seen)
        or @reading(seen, sensor) is none
        or (found is some(newest) and seen <= newest.round)
    }

    if found is some(later) and later.round > round { continue }
    if @reading(round, sensor) is some(reading) { found = Measurement { round, reading } }
  }

  found
}

// Returns the sensors whose readings from a round are known, in the order that they were decoded.
pub fn Base.decoded(self, round: Round) -> [SensorId] {
  claim every sensor: SensorId { result.has(sensor) == (@reading(round, sensor) is not none) }
  claim result.all_distinct(sensor => sensor) and every sensor in result { sensor < @sensors }

  decoder = @rounds.get(round) else return []
  decoder.known.decoded
}

// Whether the base has decoded every ingredient of some packet that it took in this round, and the
// packet isn't their XOR. It can't know which is right, so the readings stay as they are.
pub fn Base.is_disputed(self, round: Round) -> Bool {
  spec readings = range_list(0, @sensors).map(sensor => @reading(round, u16(sensor)) else 0)

  claim result == any packet in @heard(round) {
    (every sensor in packet.ingredients() { @reading(round, sensor) is not none })
      and not packet.agrees_with(readings)
  }

  // A round whose packets were all made from one reading for each sensor is never disputed.
  claim every measured: List<Reading> {
    if every packet in @heard(round) { packet.agrees_with(measured) } { not result }
  }

  decoder = @rounds.get(round) else return false
  proof disputes_are_exact(decoder, readings)
  decoder.known.is_disputed
}

// Returns what `decoded(round)` would be if the base also received these packets.
pub fn Base.decodable_with(self, round: Round, packets: [Packet]) -> List<SensorId> fails Refusal {
  spec all = @heard(round) + packets.filter(packet => packet.round == round)

  claim succeeds == every packet in packets { packet.round != round or @would_take(packet) }
  claim never panics
  claim terminates

  // It has the sensors that are decoded already, and counts none twice.
  claim if succeeds {
    @decoded(round).is_prefix_of(result)
      and result.all_distinct(sensor => sensor)
      and result.size <= @sensors
      and every sensor in result { sensor < @sensors }
  }

  // It leaves out no sensor that could be peeled from one of the packets.
  claim if succeeds {
    every packet in all { not packet.has_just_one_outside(result) }
  }

  // It has no sensor whose reading the packets leave in doubt.
  claim if succeeds {
    every sensor in result {
      any reading: Reading { pins_down(all, sensor, reading) }
    }
  }

  trial = @round_with(round, packets)
  prove every packet in all { not packet.has_just_one_outside(trial.decoded(round)) } by {
    no_lone_unknown(trial, round, packet)
  }

  prove every sensor in trial.decoded(round) {
    any reading: Reading { pins_down(all, sensor, reading) }
  } by {
    decoded_is_certain(trial, round, sensor)
  }

  copy trial.decoded(round)
}

// Returns a base that has just this round, and has also received these packets of it.
fn Base.round_with(self, round: Round, packets: [Packet]) -> Base fails Refusal {
  claim succeeds == every packet in packets { packet.round != round or @would_take(packet) }
  claim if succeeds {
    result.heard(round) == @heard(round) + packets.filter(packet => packet.round == round)
      and @decoded(round).is_prefix_of(result.decoded(round))
      and result.sensors == @sensors
  }

  var trial = Base { sensors: @sensors, first_kept_round: @first_kept_round }
  if @rounds.get(round) is some(decoder) {
    trial.rounds[round] = decoder
    trial.oldest_first.push(round, is_older)
  }

  for at, packet in packets {
    invariant trial.sensors == @sensors and trial.first_kept_round == @first_kept_round
    invariant every item in packets[..at] { item.round != round or @would_take(item) }
    invariant trial.heard(round)
      == @heard(round) + packets[..at].filter(item => item.round == round)
    invariant @decoded(round).is_prefix_of(trial.decoded(round))

    if packet.round == round { _ = trial.receive(packet) }
  }

  trial
}

// Frees the readings and mixtures of all earlier rounds, and refuses their packets from now on.
pub fn Base.forget_before(edit self, round: Round) {
  claim every other: Round {
    if other < round { @heard(other).is_empty() } else { @heard(other) == (old self).heard(other) }
  }

  // The kept rounds have all of their readings, and the others have none.
  claim every other: Round {
    every sensor: SensorId {
      @reading(other, sensor)
        == if other < round { none } else { (old self).reading(other, sensor) }
    }
  }

  claim every other: Round {
    other < round or @decoded(other) == (old self).decoded(other)
  }

  claim every other: Round {
    @is_disputed(other) == (other >= round and (old self).is_disputed(other))
  }

  claim @first_kept_round == max(old @first_kept_round, round)
  claim terminates

  @first_kept_round = max(@first_kept_round, round)
  while @oldest_first.peek() is some(oldest) and oldest < round {
    invariant is_heap(@oldest_first.items(), is_older)
    invariant every other: Round {
      @oldest_first.items().count_of(other) == Int(@rounds.has(other))
    }

    invariant every other: Round {
      identical(@rounds.get(other), (old @rounds).get(other))
        or (other < round and not @rounds.has(other))
    }

    decreases @oldest_first.size

    @rounds.swap_remove(oldest)
    @oldest_first.pop(is_older)
  }
}

fn is_older(a: Round, b: Round) -> Bool { a < b }

// The packets of a round that the base has taken in, and not forgotten.
pub spec fn Base.heard(self, round: Round) -> [Packet] {
  decoder = @rounds.get(round) else return []
  decoder.heard
}

pub spec fn Base.would_take(self, packet: Packet) -> Bool {
  packet.round >= @first_kept_round and packet.has_ids_below(@sensors)
}

// Whether the sensor has this reading, whatever readings the packets were made from.
pub spec fn pins_down(packets: [Packet], sensor: SensorId, reading: Reading) -> Bool {
  every measured: List<Reading> {
    if every packet in packets { packet.agrees_with(measured) } { measured.get(sensor) == reading }
  }
}

// The base leaves no mixture with just one unknown unsolved.
pub proof fn no_lone_unknown(base: Base, round: Round, packet: Packet) {
  require base.heard(round).has(packet)

  claim not packet.has_just_one_outside(base.decoded(round))

  decoder = base.rounds.get(round) else return
  none_is_solvable(decoder, packet)
}

// If a round's packets were made from the measured readings, those are the readings that it
// decodes.
pub proof fn readings_are_exact(base: Base, round: Round, measured: [Reading], sensor: SensorId) {
  require every packet in base.heard(round) { packet.agrees_with(measured) }

  claim if base.reading(round, sensor) is some(reading) { measured.get(sensor) == reading }
}

proof fn decoded_is_certain(base: Base, round: Round, sensor: SensorId) {
  require base.decoded(round).has(sensor)

  claim any reading: Reading { pins_down(base.heard(round), sensor, reading) }

  decoded = base.reading(round, sensor) else return
  prove pins_down(base.heard(round), sensor, decoded)
}
