// Cuts a message into pieces, and puts it together again from those that arrive.

must only panic explicitly

import sorted { SortedMap }
import ./frame { Piece, Turn, no_turn }
import ./refusal { Refusal }
import ./wanted { Run, Span, Wanted }

// Whether the message has these bytes at this offset.
spec fn is_piece(message: [u8], offset: Int, bytes: [u8]) -> Bool {
  0 <= offset <= message.size - bytes.size and bytes == message[offset..offset + bytes.size]
}

// A message, and the most of it that may go in one piece.
pub data Cut { message: [u8], piece_size: Int } where message.size > 0 and piece_size > 0

// Returns the longest piece that begins at `start` and doesn't go past `end`.
fn Cut.piece(self, start: Size, end: Size) -> Piece {
  require start < end <= @message.size

  claim result.message_size == @message.size and result.offset == start
  claim is_piece(@message, start, result.bytes)
  claim result.bytes.size == min(end - start, @piece_size)

  bytes = @message[start..end].first_items(@piece_size)
  Piece { message_size: @message.size, offset: start, bytes }
}

// A station that asks for none of the bytes has part of some other message, as it may after a
// restart, so it gets them all.
fn Cut.spans(self, lacking: Wanted) -> List<Span> {
  asked = if lacking.first < @message.size { lacking } else { Wanted {} }
  asked.spans(@message.size)
}

// Returns the pieces to send.
pub fn Cut.pieces(self, lacking: Wanted) -> List<Piece> {
  claim not result.is_empty()
  claim every piece in result {
    piece.message_size == @message.size and piece.bytes.size <= @piece_size
  }

  var pieces = List<Piece>()
  for span in @spans(lacking) {
    for start in span.start..span.end by @piece_size { pieces.push(@piece(start, span.end)) }
  }

  pieces
}

// Returns just the first of those.
pub fn Cut.first_piece(self, lacking: Wanted) -> Piece {
  span = @spans(lacking)[0]
  @piece(span.start, span.end)
}

// How many bytes of a message have arrived, and how many there are in all.
pub data Arrival { bytes_heard: Size, size: Size }

// The pieces that have arrived of one message, which is known by its `source` and its `size`.
// They came in the turns from `began` to `heard`, and are kept by their offsets, trimmed so that
// none overlap. It holds nothing for a byte that hasn't arrived, so a false size or offset can't
// claim memory.
pub type Assembly {
  pub readonly source: u64 = 0,
  size: Size = 0,
  pieces: SortedMap<Size, List<u8>> = SortedMap.new(),
  bytes_heard: Size = 0,
  arrived: Stretches = Stretches {},
  began: Turn = no_turn,
  pub readonly heard: Turn = no_turn,
}
  claim @pieces.is_valid()

pub fn Assembly.new() -> Assembly { Assembly {} }

pub fn Assembly.arrival(self) -> Arrival? {
  if @pieces.is_empty() { none } else { Arrival { bytes_heard: @bytes_heard, size: @size } }
}

// Returns the message if this is its last piece, and is then empty again. A piece of another
// message takes this one's place if it's from a later turn than this one began in, and is otherwise
// refused.
pub fn Assembly.add(edit self, source: u64, turn: Turn, take piece: Piece) -> List<u8>?
    fails Refusal {
  claim if fails { identical(self, old self) }

  // If the pieces that come from one source with one size are true, so is the message that they
  // make, whatever others it has been given.
  claim every message: [u8] {
    is_true = message.size == (old piece).message_size
      and is_piece(message, (old piece).offset, (old piece).bytes)
    was_true = old @source != source or old @size != message.size or (old self).is_part_of(message)
    if succeeds and is_true and was_true {
      if result is some(whole) {
        whole == message
      } else {
        @size == 0 or (@source == source and @is_part_of(message))
      }
    }
  }

  parts = @new_parts(source, piece) else {
    if not @pieces.is_empty() and not frame.is_after(turn, @began) { fail :out_of_turn }
    self = Assembly { source, size: piece.message_size, began: turn }
    [piece]
  }

  @heard = max(@heard, turn)
  spec before = self
  for part in take parts {
    invariant every message: [u8] {
      if before.is_part_of(message) and is_piece(message, (old piece).offset, (old piece).bytes) {
        @is_part_of(message)
      }
    }

    bytes_heard = @bytes_heard + part.bytes.size
    @arrived.add(part.offset, end_of(part.offset, part.bytes))
    _ = @pieces.put(part.offset, part.bytes)
    if bytes_heard >= @size { return replace(edit self, Assembly {}).joined() }
    @bytes_heard = bytes_heard
  }

  none
}

// Returns the parts of a piece that haven't arrived yet, or none if it's of another message. Pieces
// that were cut for different frame sizes may overlap, and then they have to agree.
fn Assembly.new_parts(self, source: u64, piece: Piece) -> List<Piece>? {
  claim if result is some(parts) {
    source == @source
      and piece.message_size == @size
      and every part in parts { is_within(part, piece) }
  }

  if source != @source or piece.message_size != @size { return none }

  // The bytes from `rest` on have been dealt with.
  var parts = List<Piece>(), rest = end_of(piece.offset, piece.bytes)
  for (offset, held) in @pieces.iter().less_than(rest).descending().pairs() {
    (start, end) = (max(offset, piece.offset), min(end_of(offset, held), rest))
    if start >= end { break }
    if held[start - offset..end - offset] != part_of(piece, start, end).bytes { return none }
    if end < rest { parts.push(part_of(piece, end, rest)) }
    rest = start
  }

  if piece.offset < rest { parts.push(part_of(piece, piece.offset, rest)) }
  parts
}

spec fn is_within(part: Piece, piece: Piece) -> Bool {
  is_piece(piece.bytes, part.offset - piece.offset, part.bytes)
}

// `start` and `end` are offsets in the whole message.
fn part_of(piece: Piece, start: Size, end: Size) -> Piece {
  require piece.offset <= start < end <= piece.offset + piece.bytes.size

  bytes = piece.bytes[start - piece.offset..end - piece.offset]
  Piece { message_size: piece.message_size, offset: start, bytes }
}

// Returns none unless the pieces leave no gap and make up the size, as true ones do.
fn Assembly.joined(self) -> List<u8>? {
  claim every message: [u8] {
    if @is_part_of(message) and result is some(whole) { whole == message }
  }

  var whole = List<u8>()
  for _ in 0..@pieces.size {
    invariant every message: [u8] {
      if @is_part_of(message) { is_piece(message, 0, whole) }
    }

    whole.extend(try @pieces.get(whole.size))
  }

  if whole.size == @size { whole } else { none }
}

// Whether all that it holds are true pieces of this message.
spec fn Assembly.is_part_of(self, message: [u8]) -> Bool {
  @size == message.size and every offset: Size {
    if @pieces.get(offset) is some(bytes) { is_piece(message, offset, bytes) }
  }
}

// Returns what's lacking, or as much of that as would overfill a frame of this size.
pub fn Assembly.lacking(self, frame_size: Int) -> Wanted { @arrived.lacking(@size, frame_size) }

// Where each unbroken stretch of bytes ends, by where it starts. What's lacking is asked in every
// turn, so it's read from these, in a time that doesn't grow with the pieces between two gaps.
type Stretches { ends: SortedMap<Size, Size> = SortedMap.new() }

// Adds bytes that weren't there, and joins them to any stretch that they touch.
fn Stretches.add(edit self, start: Size, end: Size) {
  joined_end = @ends.remove(end) else end
  var earlier = @ends.iter().less_than(start).descending().pairs()
  joined_start = if earlier.next() is some((from, to)) and to == start { from } else { start }
  _ = @ends.put(joined_start, joined_end)
}

fn Stretches.lacking(self, message_size: Size, frame_size: Int) -> Wanted {
  first = @ends.get(0) else 0
  var runs = List<Run>(), gap_start = first
  for (start, end) in @ends.iter().greater_than(first).pairs() {
    runs.push(run(gap_start, start))

    // Each run takes at least a bit.
    if runs.size / 8 >= frame_size { break }

    // There's nothing to ask for after the last piece, whose odd length would make the unit small.
    if end < message_size { runs.push(run(start, end)) }
    gap_start = end
  }

  Wanted { first, runs }
}

fn run(start: Size, end: Size) -> Run {
  Run.of(end - start) else panic("no stretch is empty, and no two touch")
}

fn end_of(offset: Size, bytes: [u8]) -> Size {
  Size.of(offset + bytes.size) else panic("a piece ends within its message")
}
