// A packet's bytes on the radio. Every number is little-endian.
//
//   4 bytes        the round
//   8 bytes        the payload
//   2 to 16 bytes  the ingredients' ids. The frame's size says how many there are
//   0 or 1 byte    a 1 if the packet is urgent, in which case it has just one id
//   4 bytes        the CRC-32 of all the bytes before it
//
// One damaged payload would spoil every reading that's peeled from it, hence the checksum.

must not panic

import crc
import ./packet { Packet, max_degree }

const payload_offset = 4
const ids_offset = 12
const checksum_size = 4
const min_frame_size = ids_offset + 2 + checksum_size
const urgent_frame_size = min_frame_size + 1
const urgent_mark: u8 = 1
pub const max_frame_size = ids_offset + 2 * max_degree + checksum_size

pub type Frame { buffer: [u8; max_frame_size], size: Size } where size <= max_frame_size

pub type BadFrame = impossible_size | wrong_checksum | repeated_ingredient | unknown_mark

BadFrame is Shown {
  fn text(self) -> Text {
    match self {
      :impossible_size => "no packet has a frame of that size"
      :wrong_checksum => "the frame doesn't match its checksum"
      :repeated_ingredient => "the frame lists a sensor twice"
      :unknown_mark => "the frame's extra byte isn't the mark of an urgent packet"
    }
  }
}

pub fn Frame.new(packet: Packet) -> Frame {
  claim result.bytes().size == 16 + 2 * Int(packet.degree) + Int(packet.is_urgent)
  claim spells(result.bytes(), packet)
  claim never allocates

  var buffer = [u8(0); max_frame_size]
  buffer.store_le32(0, packet.round)
  buffer.store_le64(payload_offset, packet.payload)
  for i, sensor in packet.ingredients() {
    invariant has_start_of(buffer, packet, i)

    buffer.store_le16(ids_offset + 2 * i, sensor)
  }

  var end = ids_offset + 2 * Int(packet.degree)
  if packet.is_urgent {
    buffer[end] = urgent_mark
    end += 1
  }

  buffer.store_le32(end, crc.crc32(0, buffer[..end]))
  Frame { buffer, size: end + checksum_size }
}

pub fn Frame.bytes(self) -> [u8] { @buffer[..@size] }

// Returns the packet in one whole frame.
pub fn Frame.parse(bytes: [u8]) -> Packet fails BadFrame {
  // It accepts the frame of every packet, and nothing else.
  claim every sent: Packet {
    if spells(bytes, sent) { succeeds and result == sent }
  }

  claim if succeeds { spells(bytes, result) }
  claim never allocates

  is_urgent = bytes.size == urgent_frame_size
  is_ordinary = min_frame_size <= bytes.size <= max_frame_size and bytes.size % 2 == 0
  if not (is_urgent or is_ordinary) { fail :impossible_size }

  end = bytes.size - checksum_size
  if crc.crc32(0, bytes[..end]) != bytes.load_le32(end) { fail :wrong_checksum }
  if is_urgent and bytes[end - 1] != urgent_mark { fail :unknown_mark }

  // The payload is already mixed, so it comes in with the first id and the others add nothing to
  // it.
  round = bytes.load_le32(0)
  var packet = Packet.single(round, bytes.load_le16(ids_offset), bytes.load_le64(payload_offset))
  for i in 1..(end - ids_offset) / 2 {
    invariant packet.degree == i and not packet.is_urgent and has_start_of(bytes, packet, i)

    if not packet.mix_in(round, bytes.load_le16(ids_offset + 2 * i), 0) {
      fail :repeated_ingredient
    }
  }

  if is_urgent { packet.with_urgency(true) } else { packet }
}

// Whether these bytes are the packet's frame. It has the format's numbers, and not the constants
// above, so that a slip in one of those is caught.
pub spec fn spells(bytes: [u8], packet: Packet) -> Bool {
  bytes.size == 16 + 2 * Int(packet.degree) + Int(packet.is_urgent)
    and has_start_of(bytes, packet, packet.degree)
    and (not packet.is_urgent or bytes[14] == 1)
    and bytes.load_le32(bytes.size - 4) == crc.crc32_of(0, bytes[..bytes.size - 4])
}

// Whether the bytes have the packet's round, its payload and its first `count` ids.
spec fn has_start_of(bytes: [u8], packet: Packet, count: Int) -> Bool {
  0 <= count <= packet.degree
    and bytes.size >= 12 + 2 * count
    and bytes.load_le32(0) == packet.round
    and bytes.load_le64(4) == packet.payload
    and every i in 0..count { bytes.load_le16(12 + 2 * i) == packet.ingredients()[i] }
}

// Every packet reads back from its frame.
pub proof fn reads_back(packet: Packet) { claim Frame.parse(Frame(packet).bytes()) == packet }
