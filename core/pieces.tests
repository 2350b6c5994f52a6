const ten: [u8] = [0, 1, 2, 3, 4, 5, 6, 7, 8, 9]

fn in_threes(message: [u8]) -> List<Piece> { Cut { message, piece_size: 3 }.pieces(Wanted {}) }

test "a message is cut into equal pieces and a shorter one" {
  expect in_threes(ten).map(piece => piece.bytes) == [[0, 1, 2], [3, 4, 5], [6, 7, 8], [9]]
  expect Cut { message: ten, piece_size: Int.max_value() }.pieces(Wanted {}) is [_]
}

test "a station that asks only for bytes that there aren't gets them all" {
  cut = Cut { message: ten, piece_size: 3 }
  expect cut.pieces(Wanted { first: 10 }) == in_threes(ten)
  expect cut.first_piece(Wanted { first: 10 }).offset == 0
}

test "in any order, and however often pieces come, just the others are asked for" (
  order: List<u8>,
  piece_size: u8,
) {
  message = List.filled_by(40, i => u8(i))
  cut = Cut { message, piece_size: Int(piece_size) % 8 + 1 }
  all = cut.pieces(Wanted {})
  var assembly = Assembly.new(), left = copy all
  for index in order.map(pick => Int(pick) % all.size) + List.filled_by(all.size, i => i) {
    left.retain(piece => piece != all[index])
    whole = assembly.add(7, 1, all[index])
    if left.is_empty() {
      expect whole == message and assembly.arrival() is none
      return
    }

    lacking = assembly.lacking(64)
    expect whole is none and cut.pieces(lacking) == left and cut.first_piece(lacking) == left[0]
    bytes_heard = 40 - left.sum(piece => piece.bytes.size)
    expect assembly.arrival() == Arrival { bytes_heard, size: 40 }
  }
}

test "pieces of different messages aren't joined, and the later message is kept" {
  (first, second) = (in_threes(ten), in_threes(ten.reversed()))
  (source, other) = each((u64(8), second), (u64(7), in_threes(ten[1..])))
  var assembly = Assembly.new()
  expect assembly.add(7, 1, first[0]) is none
  expect assembly.add(source, 1, other[1]) fails :out_of_turn
  for piece in other[1..] { expect assembly.add(source, 2, piece) is none }
  expect assembly.add(7, 1, first[0]) fails :out_of_turn
  expect assembly.add(source, 2, other[0]) == other.map(piece => piece.bytes).join([])
}

test "a piece that differs from the one that's held is of another message" {
  var assembly = Assembly.new()
  _ = assembly.add(7, 1, Piece { message_size: 10, offset: 0, bytes: [9] })
  expect assembly.add(7, 1, in_threes(ten)[0]) fails :out_of_turn
  expect in_threes(ten).filter_map(piece => assembly.add(7, 2, piece)) == [copy ten]
}

test "a size or an offset that's far too large costs nothing" {
  var assembly = Assembly.new()
  _ = assembly.add(7, 1, Piece { message_size: 1 << 56, offset: (1 << 56) - 2, bytes: [1] })
  expect assembly.arrival() == Arrival { bytes_heard: 1, size: 1 << 56 }
  expect assembly.lacking(64) == Wanted { runs: [(1 << 56) - 2, 1] }
}

test "a list of what's lacking that stops early doesn't ask for the rest" {
  var assembly = Assembly.new()
  for offset in 0..2000 by 2 {
    _ = assembly.add(7, 1, Piece { message_size: 2000, offset, bytes: [1] })
  }

  asked = assembly.lacking(64).spans(2000)
  expect 256 <= asked.size < 300
    and asked.all(span => span.start % 2 == 1 and span.end == span.start + 1)
}

test "a short last piece doesn't make the unit smaller than the others" {
  var assembly = Assembly.new()
  for index in [1, 3] { _ = assembly.add(7, 1, in_threes(ten)[index]) }
  expect assembly.lacking(64).to_units() == (3, Wanted { runs: [1, 1, 1] })
}

test "however pieces overlap, each byte counts once, and just the others are sent again" (
  picks: List<(u8, u8)>,
  piece_size: u8,
) {
  message = List.filled_by(40, i => u8(i))
  cut = Cut { message, piece_size: Int(piece_size) % 16 + 1 }
  var assembly = Assembly.new(), left = copy message
  heard = picks.map(
    ((start, length)) => Cut { message, piece_size: Int(length) % 16 + 1 }.piece(
      Int(start) % 40,
      40,
    )
  )
  for piece in heard + cut.pieces(Wanted {}) {
    left.retain(byte => not piece.bytes.has(byte))
    whole = assembly.add(7, 1, piece)
    if left.is_empty() {
      expect whole == message and assembly.arrival() is none
      return
    }

    again = cut.pieces(assembly.lacking(64))
    expect whole is none and again.flat_map(sent => sent.bytes) == left
    expect cut.first_piece(assembly.lacking(64)) == again[0]
    expect assembly.arrival() == Arrival { bytes_heard: 40 - left.size, size: 40 }
  }
}

test "a piece that differs by a byte from any that it overlaps is of another message" {
  var assembly = Assembly.new(), other = copy ten
  for index in [0, 2] { _ = assembly.add(7, 1, in_threes(ten)[index]) }
  other[each(1, 2, 6, 7)] = 99
  piece = Piece { message_size: 10, offset: 1, bytes: other[1..8] }
  expect assembly.add(7, 1, piece) fails :out_of_turn
  expect assembly.add(7, 2, piece) is none
  expect assembly.arrival() == Arrival { bytes_heard: 7, size: 10 }
}
