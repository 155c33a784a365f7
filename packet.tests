import ./helpers { mixture, reading_of, urgent }

test "a mixture is the XOR of its ingredients" {
  var packet = Packet.single(7, 3, 0b1100)
  expect packet.mix_in(7, 9, 0b1010)
  expect packet.ingredients() == [3, 9] and packet.payload == 0b0110 and packet.round == 7
  expect packet.has(3) and packet.has(9) and not packet.has(0)
}

test "a reading from another round, or from the same sensor, isn't mixed in" {
  var packet = Packet.single(7, 3, 100)
  expect not packet.mix_in(each(6, 8), 4, 200)
  expect not packet.mix_in(7, 3, 100)
  expect packet == Packet.single(7, 3, 100)
}

test "nothing can be mixed into an urgent packet, or taken out of it" {
  var packet = urgent(7, 3)
  expect not packet.mix_in(7, 4, 200) and not packet.take_out(7, 3, reading_of(7, 3))
  expect packet.is_urgent and packet == urgent(7, 3) and packet != mixture(7, [3])
}

test "a packet takes eight ingredients and no more" {
  var packet = Packet.single(0, 65_535, 0)
  for sensor in 0..7 { expect packet.mix_in(0, u16(sensor), u64(1) << sensor) }
  expect not packet.mix_in(0, 7, 128)
  expect packet.ingredients() == [65_535, 0, 1, 2, 3, 4, 5, 6] and packet.payload == 127
}

test "taking a reading out leaves the packet that the others would have made" {
  sensors = List.filled_by(each(2..9), i => 1000 * i + 1)
  for sensor in sensors {
    var packet = mixture(7, sensors)
    expect packet.take_out(7, u16(sensor), reading_of(7, sensor))
    expect packet == mixture(7, sensors.filter(other => other != sensor))
  }
}

test "a reading isn't taken out if it's from another round, isn't there or is the only one" {
  var pair = mixture(7, [3, 4]), single = mixture(7, [3])
  expect not pair.take_out(each(6, 8), 4, 200) and not pair.take_out(7, 5, 200)
  expect not single.take_out(7, 3, reading_of(7, 3))
  expect pair == mixture(7, [3, 4]) and single == mixture(7, [3])
}

test "about a fifth of the packets are settled" {
  (round, is_pair) = (each(u32(0), 1, u32.max_value()), each(false, true))
  var settled = 0
  for sensor in 1..=1000 {
    var packet = Packet.single(round, u16(sensor), 0)
    if is_pair { expect packet.mix_in(round, u16(sensor + 1), 0) }
    settled += Int(packet.is_settled())
  }

  expect 160 <= settled <= 240
}
