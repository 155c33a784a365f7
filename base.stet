// The base station, which hears packets from any round and decodes each round separately.

import ./decoder { Decoder }
import ./packet { Packet, Reading, Round, SensorCount, SensorId }

// Each round that it has heard of takes memory, until `forget_before` drops it.
pub type Base {
  pub readonly sensors: SensorCount,
  pub readonly first_kept_round: Round = 0,
  rounds: Map<Round, Decoder> = Map(),
}

// Why the base didn't take a packet.
pub type Refusal = unknown_sensor(SensorId) | forgotten_round(Round)

Refusal is Shown {
  fn text(self) -> Text {
    match self {
      :unknown_sensor(sensor) => "the base has no sensor {sensor}"
      :forgotten_round(round) => "the base has forgotten round {round}"
    }
  }
}

// Returns a base for the sensors whose ids are 0 to `sensors` - 1.
pub fn Base.new(sensors: SensorCount) -> Base { Base { sensors } }

// Takes in a packet, and returns how many new readings it led to. Their sensors are the last in
// `decoded(packet.round)`.
pub fn Base.receive(edit self, packet: Packet) -> Size fails Refusal {
  @check(packet)
  edit decoder = @rounds.get_or_insert_by(packet.round, () => Decoder.new(packet.round, @sensors))
  known_before = decoder.decoded.size
  decoder.add(packet)
  decoder.decoded.size - known_before
}

fn Base.check(self, packet: Packet) fails Refusal {
  if packet.round < @first_kept_round { fail :forgotten_round(packet.round) }
  for sensor in packet.ingredients() {
    if sensor >= @sensors { fail :unknown_sensor(sensor) }
  }
}

// Returns what a sensor measured in a round, if that has been decoded.
pub fn Base.reading(self, round: Round, sensor: SensorId) -> Reading? {
  decoder = try @rounds.get(round)
  try decoder.readings.get(sensor)
}

// Returns the sensors whose readings from a round are known, in the order that they were decoded.
pub fn Base.decoded(self, round: Round) -> [SensorId] {
  decoder = @rounds.get(round) else return []
  decoder.decoded
}

// Returns what `decoded(round)` would be if the base also received these packets.
pub fn Base.decodable_with(self, round: Round, packets: [Packet]) -> List<SensorId> fails Refusal {
  var trial = Base { sensors: @sensors, first_kept_round: @first_kept_round }
  if @rounds.get(round) is some(decoder) { trial.rounds[round] = decoder }
  for packet in packets {
    if packet.round == round { _ = trial.receive(packet) }
  }

  copy trial.decoded(round)
}

// Frees the readings and mixtures of all earlier rounds, and refuses their packets from now on.
pub fn Base.forget_before(edit self, round: Round) {
  @first_kept_round = max(@first_kept_round, round)
  @rounds.retain((kept, _) => kept >= round)
}
