import random
import ./helpers { mixture, reading_of }
import ./packet { max_degree }

test "one reading unlocks a chain of mixtures" {
  var decoder = Decoder.new(0, 5)
  for sensors in [[2, 3, 0], [0, 1, 2], [4, 3, 1]] { decoder.add(mixture(0, sensors)) }
  decoder.add(mixture(0, [1, 0]))
  expect decoder.known.decoded.is_empty()

  decoder.add(mixture(0, [0]))
  expect decoder.known.decoded == [0, 1, 2, 3, 4]
  for sensor in 0..5 {
    expect decoder.known.readings[sensor] == reading_of(0, sensor)
  }
}

test "a reading of zero counts as known" {
  var decoder = Decoder.new(0, 1)
  decoder.add(Packet.single(0, 0, 0))
  expect decoder.known.readings[0] == 0
}

test "a complete round keeps no mixtures" {
  var decoder = Decoder.new(0, 2)
  decoder.add(mixture(0, [0, 1]))
  decoder.add(mixture(0, [1]))
  expect decoder.waiting == Waiting.new(2)
}

test "the same unknowns are kept once, whichever known readings they arrive with" {
  var decoder = Decoder.new(0, 50)
  for sensor in 2..50 {
    for sensors in [[0, 1, sensor], [0, sensor, 1], [sensor, 0, 1]] {
      decoder.add(mixture(0, [sensor]))
      decoder.add(mixture(0, sensors))
    }
  }

  var just_the_pair = Waiting.new(50)
  just_the_pair.add(mixture(0, [0, 1]))
  expect decoder.waiting == just_the_pair
}

test "the longest chain and the busiest sensor are both decoded" {
  is_chain = each(true, false)
  var decoder = Decoder.new(0, 65_536)
  for sensor in 1..65_536 {
    decoder.add(mixture(0, [sensor, if is_chain { sensor - 1 } else { 0 }]))
  }

  decoder.add(mixture(0, [0]))
  for sensor, reading in decoder.known.readings { expect reading == reading_of(0, sensor) }
}

// The plain version: go over every packet until none has just one unknown.
fn known_from(heard: [List<Int>]) -> List<Int> {
  var known = List<Int>()
  while heard.first_where(sensors => sensors.count(sensor => not known.has(sensor)) == 1)
      is some(sensors) {
    for sensor in sensors { _ = known.push_unique(sensor) }
  }

  known.sorted()
}

test "it decodes just what the plain version does, after every packet" (seed: u32) {
  var rng = random.new(seed)
  everyone = List.filled_by(rng.between(1, 20), sensor => sensor)
  largest = rng.between(1, max_degree)
  var decoder = Decoder.new(0, everyone.size), heard = List<List<Int>>()
  for _ in 0..3 * everyone.size {
    sensors = rng.sample(everyone, rng.between(1, largest))
    decoder.add(mixture(0, sensors))
    heard.push(sensors)

    known = known_from(heard)
    expect decoder.known.decoded.map(sensor => Int(sensor)).sorted() == known
    for sensor, reading in decoder.known.readings {
      expect reading == if known.has(sensor) { some(reading_of(0, sensor)) } else { none }
    }
  }
}
