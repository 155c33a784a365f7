// Peels the mixtures of one round apart.
//
// A mixture with two or more unknown ingredients waits on a list for each ingredient. When a
// reading is learned, only its sensor's list is walked, so a mixture is looked at no more than once
// for each of its ingredients, however many others are waiting.

import ./packet { Packet, Reading, Round, SensorCount, SensorId }
import ./waiting { Waiting }

pub type Decoder {
  pub readonly round: Round,
  pub readonly readings: List<Reading?>,
  // The sensors whose readings are known, in the order that they were learned.
  pub readonly decoded: List<SensorId> = [],
  waiting: Waiting,
}

pub fn Decoder.new(round: Round, sensors: SensorCount) -> Decoder {
  Decoder { round, readings: List.filled(sensors, none), waiting: Waiting.new(sensors) }
}

// Takes in a packet, and decodes all that follows from it.
pub fn Decoder.add(edit self, packet: Packet) {
  require packet.round == @round
  require packet.ingredients().all(sensor => sensor < @readings.size)

  var passed_on = @decoded.size
  if @peel(packet) is :stuck { @waiting.add(packet) }
  while passed_on < @decoded.size {
    if @decoded.size == @readings.size {
      @waiting = Waiting.new(@readings.size)  // The round is complete, so its mixtures can go.
      return
    }

    @revisit_mixtures_of(@decoded[passed_on])
    passed_on += 1
  }
}

type Peeled = solved | stuck

// Takes the known readings out of a packet, and learns what's left if that's just one reading.
fn Decoder.peel(edit self, packet: Packet) -> Peeled {
  var rest = packet.payload
  var unknown: SensorId? = none
  for sensor in packet.ingredients() {
    if @readings[sensor] is some(reading) {
      rest ^= reading
    } else if unknown is none {
      unknown = sensor
    } else {
      return :stuck
    }
  }

  if unknown is some(sensor) {
    @readings[sensor] = rest
    @decoded.push(sensor)
  }

  :solved
}

// Tries again each mixture that was waiting for this sensor's reading.
fn Decoder.revisit_mixtures_of(edit self, sensor: SensorId) {
  var link = @waiting.first_link(sensor)
  while link != 0 {
    (mixture, next) = @waiting.follow(sensor, link)
    _ = @peel(mixture)
    link = next
  }
}
