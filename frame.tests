import codec
import ./helpers { mixture, urgent }

test "the format, as Python's struct and zlib write it" {
  var packet = Packet.single(7, 0x0102, 0x1122_3344_5566_7788)
  expect packet.mix_in(7, 9, 0xff)
  expect codec.hex(Frame(packet).bytes()) == "07000000777766554433221102010900079c042b"
}

test "a packet reads back the same" (round: u32, first: u16, payload: u64, others: List<u16>) {
  var packet = Packet.single(round, first, payload)
  for sensor in others { _ = packet.mix_in(round, sensor, sensor) }
  expect Frame.parse(Frame(packet).bytes()) == packet
}

test "a frame of any degree is refused if it's cut short, or has one or two wrong bits" {
  degree = each(1..9)
  is_urgent = degree == 1 and each(false, true)
  packet = if is_urgent { urgent(3, 0) } else { mixture(3, List.filled_by(degree, i => 1000 * i)) }
  good = copy Frame(packet).bytes()
  expect Frame.parse(good) == packet
  for size in 0..good.size {
    problem: BadFrame = if size == 19 or (size >= 18 and size % 2 == 0) {
      :wrong_checksum
    } else {
      :impossible_size
    }

    expect Frame.parse(good[..size]) fails found and found == problem
  }

  for first in 0..8 * good.size {
    for second in 0..=first {
      var bad = copy good
      bad[first / 8] ^= u8(1) << (first % 8)
      if second != first { bad[second / 8] ^= u8(1) << (second % 8) }
      expect Frame.parse(bad) fails :wrong_checksum
    }
  }
}

test "the message for a frame that's too short" {
  expect Frame.parse(List.filled(17, u8(0))) fails problem
    and "{problem}" == "no packet has a frame of that size"
}

fn frame_with_ids(ids: [u16], extra: [u8] = []) -> List<u8> {
  var bytes = List.filled(12, u8(0))
  for id in ids { bytes.put_le16(id) }
  bytes.extend(extra)
  bytes.put_le32(crc.crc32(0, bytes))
  bytes
}

test "a good checksum doesn't excuse a bad list of ingredients" {
  expect Frame.parse(frame_with_ids([1, 2, 1])) fails :repeated_ingredient
  expect Frame.parse(frame_with_ids([])) fails :impossible_size
  expect Frame.parse(frame_with_ids([1, 2, 3, 4, 5, 6, 7, 8, 9])) fails :impossible_size
}

test "an urgent packet's frame has a 1 before its checksum" {
  packet = Packet.single(1, 0, 612).with_urgency(true)
  expect codec.hex(Frame(packet).bytes()) == "0100000064020000000000000000011eddd7fd"
  expect Frame.parse(Frame(packet).bytes()) == packet

  marked_2 = codec.from_hex("010000006402000000000000000002a48cde64") else panic("it's hex")
  expect Frame.parse(marked_2) fails :unknown_mark
}

test "the extra byte can only be a 1, and only after a single id" {
  mark = u8(each(0..256))
  if mark == 1 {
    expect Frame.parse(frame_with_ids([5], [mark])).is_urgent
  } else {
    expect Frame.parse(frame_with_ids([5], [mark])) fails :unknown_mark
  }

  for count in [0, 2, 3, 7, 8] {
    ids = List.filled_by(count, id => u16(id))
    expect Frame.parse(frame_with_ids(ids, [mark])) fails :impossible_size
  }
}
