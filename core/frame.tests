import crc
import ./exchange { Exchange }
import ./message { Message }

const small = Format { record_size: 2, frame_size: 64 }

const from_south = Header { sender: :south, role: :responder(9), seed: 7, step: 1, turn: 258 }

const three_bytes = Piece { message_size: 300, offset: 15, bytes: [1, 2, 3] }

// One of each kind.
fn samples() -> List<List<u8>> {
  contents: List<Content> = [
    :piece(three_bytes),
    :probe(three_bytes),
    :wanted(3, Wanted { first: 24, runs: [6, 12, 30] }),
    :too_low(258),
    :forgotten,
    :piece(Piece { ..three_bytes, offset: 16 }),
    :probe(Piece { ..three_bytes, offset: 16 }),
  ]

  contents.map(content => small.encode(Frame { header: from_south, content }))
}

fn sealed(contents: [u8]) -> List<u8> { concat([contents, crc.crc64(0, contents).le_bytes()]) }

fn with_header(flags: u8, content: [u8]) -> List<u8> {
  sealed(concat([[4, flags, 2], u64(7).le_bytes(), u64(9).le_bytes(), [1, 2, 1, 0, 0], content]))
}

test "the format, worked by hand" {
  expect samples() == [
    with_header(131, [0xac, 2, 5, 1, 2, 3]),
    with_header(135, [0xac, 2, 5, 1, 2, 3]),
    with_header(139, [3, 6, 4, 0b1010_0010, 0b1000_0000]),
    with_header(143, [2, 1, 0, 0, 0, 0, 0, 0]),
    with_header(147, []),
    with_header(151, [0xac, 2, 16, 1, 2, 3]),
    with_header(155, [0xac, 2, 16, 1, 2, 3]),
  ]

  header = Header { ..from_south, sender: :north, role: :initiator(9) }
  expect small.encode(Frame { header, content: :forgotten }) == with_header(144, [])
}

test "any frame reads back, if there's room for it" (frame: Frame, record_size: Size) {
  format = Format { record_size, frame_size: Int.max_value() }
  expect decode(record_size, format.encode(frame)) == frame
}

test "a full piece and any list of what's lacking fit, whatever the numbers in them" (
  header: Header,
  record_size: Size,
  extra: u8,
  message_size: MessageSize,
  heard: Turn,
  lacking: Wanted,
) {
  format = Format { record_size, frame_size: 64 + Int(extra) }
  expect format.encode(Frame { header, content: :wanted(heard, lacking) }).size <= format.frame_size

  size = min(format.piece_size(header.step, message_size), message_size)
  if message_size == 0 { return }
  piece = Piece { message_size, offset: message_size - size, bytes: List.filled(size, u8(1)) }
  expect format.encode(Frame { header, content: :piece(piece) }).size <= format.frame_size
}

test "a frame with any bit flipped, or cut short anywhere, is garbled" {
  for bytes in samples() {
    for bit in 0..8 * bytes.size {
      var damaged = copy bytes
      damaged[bit / 8] ^= u8(1) << (bit % 8)
      expect decode(2, damaged) fails :garbled
    }

    for size in 0..bytes.size { expect decode(2, bytes[..size]) fails :garbled }
  }
}

test "a good checksum doesn't excuse an unknown kind, extra bytes or an impossible piece" {
  expect decode(2, with_header(159, [])) fails :malformed
  expect decode(2, with_header(147, [0])) fails :malformed
  expect decode(2, with_header(131, each([3, 0], [3, 0, 1, 2, 3, 4], [3, 3, 1]))) fails :malformed
  expect decode(2, with_header(139, [0x80, 0x80, 0x80, 0x80, 0x10, 1, 0])) fails :malformed
}

test "nor a unit of 0, or numbers that are too large once they're in bytes" {
  largest = concat([[0x80; 8], [1]])
  expect decode(2, with_header(139, [3, 0, 0])) fails :malformed
  expect decode(2, with_header(139, concat([[3], largest, [2]]))) fails :malformed
  expect decode(2, with_header(139, concat([[3], largest, largest]))) fails :malformed
  expect decode(2, with_header(139, concat([[3], largest, [0, 0b0100_0000]]))) fails :malformed
  expect decode(2, with_header(131, concat([largest, largest, [0; 256]]))) fails :malformed
}

test "a frame isn't a whole message, and a whole message isn't a frame" {
  for bytes in samples() { expect message.decode<2>(bytes) fails :malformed }
  exchange = Exchange { number: 7, initiator_nonce: 8 }
  whole = message.encode(Message<2> { sender: each(Station.all), exchange, body: :receipt })
  expect decode(2, whole) fails :malformed
}

test "a station that's set up differently is told apart from noise" {
  expect decode(2, sealed([5])) fails :other_version(5)
  expect decode(2, sealed([3, 147])) fails :other_version(3)
  expect decode(each(1, 3, 258), with_header(147, [])) fails :other_record_size(2)
}
