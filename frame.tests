import codec
import ./helpers { mixture }

test "the format, as Python's struct and zlib write it" {
  var packet = Packet.single(7, 0x0102, 0x1122_3344_5566_7788)
  expect packet.mix_in(7, 9, 0xff)
  expect codec.hex(Frame(packet).bytes()) == "07000000777766554433221102010900079c042b"
}

test "a packet reads back the same" (round: u32, first: u16, payload: u64, others: List<u16>) {
  var packet = Packet.single(round, first, payload)
  for sensor in others { _ = packet.mix_in(round, sensor, sensor) }
  expect Frame.parse(Frame(packet).bytes()) == packet
}

test "a frame of any degree is refused if it's cut short, or has one or two wrong bits" {
  packet = mixture(3, List.filled_by(each(1..9), i => 1000 * i))
  good = copy Frame(packet).bytes()
  expect Frame.parse(good) == packet
  for size in 0..good.size {
    problem: BadFrame = if size >= 18 and size % 2 == 0 {
      :wrong_checksum
    } else {
      :impossible_size
    }

    expect Frame.parse(good[..size]) fails found and found == problem
  }

  for first in 0..8 * good.size {
    for second in 0..=first {
      var bad = copy good
      bad[first / 8] ^= u8(1) << (first % 8)
      if second != first { bad[second / 8] ^= u8(1) << (second % 8) }
      expect Frame.parse(bad) fails :wrong_checksum
    }
  }
}

fn frame_with_ids(ids: [u16]) -> List<u8> {
  var bytes = List.filled(12, u8(0))
  for id in ids { bytes.put_le16(id) }
  bytes.put_le32(crc.crc32(0, bytes))
  bytes
}

test "a good checksum doesn't excuse a bad list of ingredients" {
  expect Frame.parse(frame_with_ids([1, 2, 1])) fails :repeated_ingredient
  expect Frame.parse(frame_with_ids([])) fails :impossible_size
  expect Frame.parse(frame_with_ids([1, 2, 3, 4, 5, 6, 7, 8, 9])) fails :impossible_size
}
