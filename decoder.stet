// Peels the mixtures of one round apart.
//
// A mixture with two or more unknown ingredients waits on a list for each of them. When a reading
// is learned, only its sensor's list is walked, so a mixture is looked at no more than once for
// each of its ingredients, however many others are waiting.

import ./packet { Packet, Reading, Round, SensorCount, SensorId, max_degree }

// A place in a sensor's list: 1 more than a mixture's position, or 0 at the end of the list.
type Link = u32

pub type Decoder {
  pub readonly round: Round,
  pub readonly readings: List<Reading?>,
  // The sensors whose readings are known, in the order that they were learned.
  pub readonly decoded: List<SensorId> = [],
  // Each mixture that had to wait, with the next link in the list of each unknown ingredient.
  // The same packets circulate and are heard many times, and as keys they're only kept once.
  mixtures: Map<Packet, [Link; max_degree]> = Map(),
  // The start of each sensor's list, which runs from the newest mixture to the oldest.
  newest: List<Link>,
} where newest.size == readings.size

pub fn Decoder.new(round: Round, sensors: SensorCount) -> Decoder {
  Decoder { round, readings: List.filled(sensors, none), newest: List.filled(sensors, 0) }
}

// Takes in a packet, and decodes all that follows from it.
pub fn Decoder.add(edit self, packet: Packet) {
  require packet.round == @round
  require packet.ingredients().all(sensor => sensor < @readings.size)

  var passed_on = @decoded.size
  if @peel(packet) is :stuck { @keep(packet) }
  while passed_on < @decoded.size {
    @revisit_mixtures_of(@decoded[passed_on])
    passed_on += 1
  }
}

type Peeled = solved | stuck

// Takes the known readings out of a packet, and learns what's left if that's just one reading.
fn Decoder.peel(edit self, packet: Packet) -> Peeled {
  var rest = packet.payload
  var unknown: SensorId? = none
  for sensor in packet.ingredients() {
    if @readings[sensor] is some(reading) {
      rest ^= reading
    } else if unknown is none {
      unknown = sensor
    } else {
      return :stuck
    }
  }

  if unknown is some(sensor) {
    @readings[sensor] = rest
    @decoded.push(sensor)
  }

  :solved
}

// Puts a mixture on the list of each of its unknown ingredients, unless it's there already.
fn Decoder.keep(edit self, mixture: Packet) {
  count = @mixtures.size
  if @mixtures.position_or_insert(mixture, [0; max_degree]) < count { return }
  edit links = @mixtures.value_at(count)
  for i, sensor in mixture.ingredients() {
    if @readings[sensor] is none { links[i] = replace(edit @newest[sensor], Link(count + 1)) }
  }
}

// Tries again each mixture that was waiting for this sensor's reading.
fn Decoder.revisit_mixtures_of(edit self, sensor: SensorId) {
  var link = @newest[sensor]
  while link != 0 {
    mixture = copy @mixtures.key_at(link - 1)
    _ = @peel(mixture)
    i = mixture.ingredients().find(sensor) else panic("a sensor's list has only its own mixtures")
    link = @mixtures.value_at(link - 1)[i]
  }
}
