// A packet's bytes on the radio. Every number is little-endian.
//
//   4 bytes        the round
//   8 bytes        the payload
//   2 to 16 bytes  the ingredients' ids. The frame's size says how many there are
//   4 bytes        the CRC-32 of all the bytes before it
//
// One damaged payload would spoil every reading that's peeled from it, hence the checksum.

must not panic

import crc
import ./packet { Packet, max_degree }

const payload_offset = 4
const ids_offset = 12
const checksum_size = 4
const min_frame_size = ids_offset + 2 + checksum_size
pub const max_frame_size = ids_offset + 2 * max_degree + checksum_size

pub type Frame { buffer: [u8; max_frame_size], size: Size } where size <= max_frame_size

pub type BadFrame = impossible_size | wrong_checksum | repeated_ingredient

BadFrame is Shown {
  fn text(self) -> Text {
    match self {
      :impossible_size => "no packet has a frame of that size"
      :wrong_checksum => "the frame doesn't match its checksum"
      :repeated_ingredient => "the frame lists a sensor twice"
    }
  }
}

pub fn Frame.new(packet: Packet) -> Frame {
  claim result.bytes().size == 16 + 2 * Int(packet.degree)
  claim never allocates

  var buffer = [u8(0); max_frame_size]
  buffer.store_le32(0, packet.round)
  buffer.store_le64(payload_offset, packet.payload)
  for i, sensor in packet.ingredients() { buffer.store_le16(ids_offset + 2 * i, sensor) }
  end = ids_offset + 2 * Int(packet.degree)
  buffer.store_le32(end, crc.crc32(0, buffer[..end]))
  Frame { buffer, size: end + checksum_size }
}

pub fn Frame.bytes(self) -> [u8] { @buffer[..@size] }

// Returns the packet in one whole frame.
pub fn Frame.parse(bytes: [u8]) -> Packet fails BadFrame {
  claim never allocates

  if bytes.size < min_frame_size or bytes.size > max_frame_size or bytes.size % 2 != 0 {
    fail :impossible_size
  }

  end = bytes.size - checksum_size
  if crc.crc32(0, bytes[..end]) != bytes.load_le32(end) { fail :wrong_checksum }

  // The payload is already mixed, so it comes in with the first id and the others add nothing to
  // it.
  round = bytes.load_le32(0)
  var packet = Packet.single(round, bytes.load_le16(ids_offset), bytes.load_le64(payload_offset))
  for offset in ids_offset + 2..end by 2 {
    if not packet.mix_in(round, bytes.load_le16(offset), 0) { fail :repeated_ingredient }
  }

  packet
}
