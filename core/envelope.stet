// How whole messages and frames both begin and end.
//
//   1 byte    the version of the layout
//   1 byte    less than 128 in a whole message, and at least that in a frame
//   the rest, as message.stet or frame.stet describes it
//   8 bytes   the CRC-64 of all that came before, little-endian
//
// The second byte keeps either from passing for the other, whatever their versions are.

must not panic

import crc
import cursor { Cursor }
import ./refusal { Refusal }

pub table Layout | version: u8 {
  whole          | 3
  framed         | 4
}

pub const frame_mark: u8 = 128
pub const checksum_size = 8

// Ends the bytes with their checksum.
pub fn seal(edit out: List<u8>) { out.put_le64(crc.crc64(0, out)) }

// Returns what comes before the checksum, if that's right.
pub fn unseal(bytes: [u8]) -> [u8] fails Refusal {
  claim if not is_intact(bytes) { fails Refusal.garbled }
  claim if succeeds { bytes.size >= 8 and result == bytes[..bytes.size - 8] }

  end = bytes.size - checksum_size
  if end < 0 or bytes.load_le64(end) != crc.crc64(0, bytes[..end]) { fail :garbled }
  bytes[..end]
}

// Whether the bytes end with the checksum of the rest.
pub spec fn is_intact(bytes: [u8]) -> Bool {
  bytes.size >= 8 and bytes.le64(bytes.size - 8) == some(crc.crc64_of(0, bytes[..bytes.size - 8]))
}

// Reads the first byte, and refuses any version but this layout's.
pub fn read_version(edit input: Cursor, expected: Layout) fails Refusal | cursor.Error {
  version = input.u8()
  if version == expected.version { return }

  // The other layout's own version doesn't mean that a station needs upgrading.
  is_other_layout = input.rest is [second, ..] and version == marked_by(second).version
  fail if is_other_layout { Refusal.malformed } else { Refusal.other_version(version) }
}

fn marked_by(second_byte: u8) -> Layout {
  if second_byte < frame_mark { :whole } else { :framed }
}
