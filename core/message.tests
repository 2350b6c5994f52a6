import crc

const pair = Inventory<2>.of([[1, 2], [3, 4]])

const seventh = Exchange { number: 7, initiator_nonce: 8, responder_nonce: 9 }

fn small_table() -> Table<2> {
  var result = Table<2>.new(5, 2)
  result.toggle_all(pair.records)
  result
}

// One of each kind. The estimator is first, and is much the longest.
fn samples() -> List<Message<2>> {
  bodies: List<Body<2>> = [
    :estimator(Estimator.of(9, pair.records)),
    :cells(300, pair.digest(), small_table()),
    :everything(pair.digest(), pair),
    :retry(u64.max_value()),
    :report(Report { digest: pair.digest(), basis: [4; 32], records: pair, gaps: [0, 1000] }),
    :receipt,
    :too_low(u64.max_value()),
    :changed,
    :forgotten,
  ]

  bodies.map(body => Message { sender: :south, exchange: seventh, body })
}

fn sealed(contents: [u8]) -> List<u8> { concat([contents, crc.crc64(0, contents).le_bytes()]) }

// A message from south, of the seventh exchange, for records of 2 bytes.
fn with_header(body: [u8]) -> List<u8> { sealed(concat([[3, 1, 2], seventh_bytes(), body])) }

fn seventh_bytes() -> List<u8> {
  [7, 0, 0, 0, 0, 0, 0, 0, 8, 0, 0, 0, 0, 0, 0, 0, 1, 9, 0, 0, 0, 0, 0, 0, 0]
}

test "the format, worked by hand" {
  (digest, basis) = ([u8(9); 32], [u8(10); 32])
  cell = Cell<2> { sum: [5, 6], check: 0x0403_0201 }
  contents = Table { seed: 8, cells: List.filled(4, cell) }
  cells = List.filled_by(24, i => u8([5, 6, 1, 2, 3, 4][i % 6]))
  cases: List<(Body<2>, List<u8>)> = [
    (:cells(1, digest, contents), concat([[2, 1], digest, [8, 0, 0, 0, 0, 0, 0, 0, 1], cells])),
    (:everything(digest, pair), concat([[3], digest, [2, 1, 2, 3, 4]])),
    (:retry(300), [4, 0xac, 2]),
    (
      :report(Report { digest, basis, records: pair, gaps: [6] }),
      concat([[5], digest, basis, [2, 1, 2, 3, 4, 1, 6]]),
    ),
    (:receipt, [6]),
    (:too_low(258), [7, 2, 1, 0, 0, 0, 0, 0, 0]),
    (:changed, [8]),
    (:forgotten, [9]),
  ]

  for (body, bytes) in cases {
    expect encode(Message { sender: :south, exchange: seventh, body }) == with_header(bytes)
  }

  opening = Message { ..samples()[0], exchange: Exchange { ..seventh, responder_nonce: none } }
  expect encode(opening).size == 12_837
}

test "every kind of message reads back" {
  for message in samples() { expect decode<2>(encode(message)) == message }
}

test "a message with any bit flipped, or cut short anywhere, is garbled" {
  for message in samples()[1..] {
    bytes = encode(message)
    for bit in 0..8 * bytes.size {
      var damaged = copy bytes
      damaged[bit / 8] ^= u8(1) << (bit % 8)
      expect decode<2>(damaged) fails :garbled
    }

    for size in 0..bytes.size { expect decode<2>(bytes[..size]) fails :garbled }
    expect decode<2>(concat([bytes, "x"])) fails :garbled
  }
}

test "a dead carrier's zeros are refused" {
  expect decode<2>(List.filled(each(9, 100), u8(0))) fails :garbled

  // The CRC of no bytes is zero, so these pass for an empty message.
  expect decode<2>(List.filled(8, u8(0))) fails :malformed
}

test "a line that's stuck high is refused" {
  for size in 0..100 { expect decode<2>(List.filled(size, u8(255))) fails _ }
}

test "a good checksum doesn't excuse a body that's too short or too long" {
  for message in samples() {
    bytes = encode(message)
    end = bytes.size - 8
    for size in max(end - 150, 0)..end { expect decode<2>(sealed(bytes[..size])) fails :malformed }
    expect decode<2>(sealed(concat([bytes[..end], "x"]))) fails :malformed
  }
}

test "impossible kinds and counts are refused" {
  huge: List<u8> = [0xff, 0xff, 0xff, 0xff, 0xff, 0xff, 0xff, 0x7f]
  digest = [u8(0); 32]
  seed = [u8(0); 8]
  bodies: List<List<u8>> = [
    [0],
    [7],
    [10],
    concat([[2, 0], digest, seed, [0]]),
    concat([[2, 0], digest, seed, huge]),
    concat([[3], digest, huge]),
    concat([[5], digest, digest, [0], huge]),
  ]

  for body in bodies { expect decode<2>(with_header(body)) fails :malformed }
}

test "there's no third station" {
  expect decode<2>(sealed(concat([[3, 2, 2], seventh_bytes(), [6]]))) fails :malformed
}

test "the responder's nonce is either there or not" {
  expect decode<2>(sealed(concat([[3, 1, 2], seventh_bytes()[..16], [0, 6]]))).body is :receipt
  expect decode<2>(sealed(concat([[3, 1, 2], seventh_bytes()[..16], [2, 6]]))) fails :malformed
}

test "a station that's set up differently is told apart from noise" {
  expect decode<2>(sealed([4])) fails :other_version(4)
  expect decode<2>(sealed([2])) fails :other_version(2)
  expect decode<2>(sealed([1])) fails :other_version(1)
  expect decode<2>(sealed([0])) fails :other_version(0)
  expect decode<3>(with_header([6])) fails :other_record_size(2)
  expect decode<1>(with_header([6])) fails :other_record_size(2)
  expect decode<258>(with_header([6])) fails :other_record_size(2)
}

test "any message reads back" (
  sender: Station,
  exchange: Exchange,
  attempt: u64,
  seed: u64,
  digest: Digest,
  basis: Digest,
  records: List<[u8; 3]>,
  gaps: List<u64>,
  width: u8,
) {
  inventory = Inventory.of(records)
  var contents = Table<3>.new(seed, Int(width) + 1)
  contents.toggle_all(records)
  bodies: List<Body<3>> = [
    :estimator(Estimator.of(seed, records)),
    :cells(attempt, digest, contents),
    :everything(digest, inventory),
    :retry(attempt),
    :too_low(attempt),
    :report(Report { digest, basis, records: inventory, gaps }),
  ]

  for body in bodies {
    message = Message { sender, exchange, body }
    expect decode<3>(encode(message)) == message
  }
}

test "a long message is garbled wherever it's damaged" {
  bytes = encode(Message {
    sender: :south,
    exchange: seventh,
    body: :cells(0, pair.digest(), Table<2>.new(1, 5000)),
  })

  for at in 0..bytes.size by 997 {
    var damaged = copy bytes
    damaged[at] ^= 0x10
    expect decode<2>(damaged) fails :garbled
  }
}
