// Cuts a message into pieces, and puts it together again from those that arrive.

must only panic explicitly

import sorted { SortedMap }
import ./frame { Piece, Turn }
import ./refusal { Refusal }
import ./wanted { Run, Wanted }

// Whether these bytes are that piece of the message.
spec fn is_piece(message: [u8], piece_size: Int, index: Int, bytes: [u8]) -> Bool {
  start = index * piece_size
  piece_size > 0
    and 0 <= start < message.size
    and bytes == message[start..min(start + piece_size, message.size)]
}

// A message, as pieces of one size and a last one that may be shorter.
pub data Cut { message: [u8], piece_size: Int } where message.size > 0 and piece_size > 0

fn Cut.count(self) -> Size { (@message.size - 1) / @piece_size + 1 }

fn Cut.piece(self, index: Size) -> Piece {
  require index < @count()

  claim result.message_size == @message.size and result.index == index
  claim is_piece(@message, @piece_size, index, result.bytes)

  bytes = @message[index * @piece_size..].first_items(@piece_size)
  Piece { message_size: @message.size, index, bytes }
}

// Returns the pieces to send. A station that asks for none of them has part of some other message,
// as it may after a restart, so it gets them all.
pub fn Cut.pieces(self, lacking: Wanted) -> List<Piece> {
  asked = if lacking.first < @count() { lacking } else { Wanted {} }
  asked.among(@count()).map(index => @piece(index))
}

// Returns just the first of those.
pub fn Cut.first_piece(self, lacking: Wanted) -> Piece {
  @piece(if lacking.first < @count() { lacking.first } else { 0 })
}

// How many bytes of a message have arrived, and how many there are in all.
pub data Arrival { bytes_heard: Size, size: Size }

// The pieces that have arrived of one message, which is known by its `source` and its `size`.
// They came in the turns from `began` to `heard`, and `first` is the first piece that's lacking. It
// holds nothing for a piece that hasn't arrived, so a false size or index can't claim memory.
pub type Assembly {
  source: u64 = 0,
  size: Size = 0,
  pieces: SortedMap<Size, List<u8>> = SortedMap.new(),
  bytes_heard: Size = 0,
  first: Size = 0,
  began: Turn = 0,
  pub readonly heard: Turn = 0,
}
  claim @pieces.is_valid()

pub fn Assembly.new() -> Assembly { Assembly {} }

pub fn Assembly.arrival(self) -> Arrival? {
  if @pieces.is_empty() { none } else { Arrival { bytes_heard: @bytes_heard, size: @size } }
}

// Returns the message if this is its last piece, and is then empty again. A piece of another
// message takes this one's place if it's from a later turn than this one began in, and is otherwise
// refused.
pub fn Assembly.add(edit self, source: u64, turn: Turn, take piece: Piece) -> List<u8>?
    fails Refusal {
  claim if fails { identical(self, old self) }

  // If the pieces that come from one source with one size are true, so is the message that they
  // make, whatever others it has been given.
  claim every message: [u8], piece_size: Int {
    is_true = message.size == (old piece).message_size
      and is_piece(message, piece_size, (old piece).index, (old piece).bytes)
    was_true = old @source != source
      or old @size != message.size
      or (old self).is_part_of(message, piece_size)
    if succeeds and is_true and was_true {
      if result is some(whole) {
        whole == message
      } else {
        @size == 0 or (@source == source and @is_part_of(message, piece_size))
      }
    }
  }

  if not @can_join(source, piece) {
    if not @pieces.is_empty() and not frame.is_after(turn, @began) { fail :out_of_turn }
    self = Assembly { source, size: piece.message_size, began: turn }
  }

  @heard = max(@heard, turn)
  if @pieces.has(piece.index) { return none }
  bytes_heard = @bytes_heard + piece.bytes.size
  _ = @pieces.put(piece.index, piece.bytes)
  if bytes_heard >= @size { return replace(edit self, Assembly {}).joined() }

  @bytes_heard = bytes_heard
  while @first < @size and @pieces.has(@first) { @first += 1 }
  none
}

fn Assembly.can_join(self, source: u64, piece: Piece) -> Bool {
  if source != @source or piece.message_size != @size { return false }
  held = @pieces.get(piece.index) else return true
  held == piece.bytes
}

// Returns none unless the pieces leave no gap and make up the size, as true ones do.
fn Assembly.joined(self) -> List<u8>? {
  claim every message: [u8], piece_size: Int {
    if @is_part_of(message, piece_size) and result is some(whole) { whole == message }
  }

  var whole = List<u8>()
  for index in 0..@pieces.size {
    invariant every message: [u8], piece_size: Int {
      if @is_part_of(message, piece_size) {
        whole == message[..min(index * piece_size, message.size)]
      }
    }

    whole.extend(try @pieces.get(index))
  }

  if whole.size == @size { whole } else { none }
}

// Whether all that it holds are true pieces of this message.
spec fn Assembly.is_part_of(self, message: [u8], piece_size: Int) -> Bool {
  piece_size > 0 and @size == message.size and every index: Size {
    if @pieces.get(index) is some(bytes) { is_piece(message, piece_size, index, bytes) }
  }
}

// Returns what's lacking, or as much of that as would overfill a frame of this size.
pub fn Assembly.lacking(self, frame_size: Int) -> Wanted {
  // The pieces from `start` up to `end` have arrived, and aren't in `runs` yet.
  var runs = List<Run>(), start: Int = @first, end: Int = @first
  for (index, _) in @pieces.iter().at_least(@first).pairs() {
    if index > end {
      if end > start { runs.push(run(start, end)) }
      runs.push(run(end, index))
      start = index

      // Each run takes at least a bit.
      if runs.size / 8 >= frame_size { return Wanted { first: @first, runs } }
    }

    end = index + 1
  }

  if end > start { runs.push(run(start, end)) }
  Wanted { first: @first, runs }
}

fn run(start: Int, end: Int) -> Run {
  require 0 <= start < end

  Run.of(end - start) else panic("no message has that many pieces")
}
