// Cuts a message into pieces, and puts it together again from those that arrive.

must only panic explicitly

import sorted { SortedMap }
import ./frame { Piece, Turn }
import ./refusal { Refusal }
import ./wanted { Run, Wanted }

// A message, as pieces of one size and a last one that may be shorter.
pub data Cut { message: [u8], piece_size: Int } where message.size > 0 and piece_size > 0

fn Cut.count(self) -> Size { (@message.size - 1) / @piece_size + 1 }

fn Cut.piece(self, index: Size) -> Piece {
  require index < @count()

  bytes = @message[index * @piece_size..].first_items(@piece_size)
  Piece { message_size: @message.size, index, bytes }
}

// Returns the pieces to send. A station that asks for none of them has part of some other message,
// as it may after a restart, so it gets them all.
pub fn Cut.pieces(self, lacking: Wanted) -> List<Piece> {
  asked = if lacking.first < @count() { lacking } else { Wanted {} }
  asked.among(@count()).map(index => @piece(index))
}

// Returns just the first of those.
pub fn Cut.first_piece(self, lacking: Wanted) -> Piece {
  @piece(if lacking.first < @count() { lacking.first } else { 0 })
}

// How many bytes of a message have arrived, and how many there are in all.
pub data Arrival { bytes_heard: Size, size: Size }

// The pieces that have arrived of one message, which is known by its `source` and its `size`.
// They came in the turns from `began` to `heard`, and `first` is the first piece that's lacking. It
// holds nothing for a piece that hasn't arrived, so a false size or index can't claim memory.
pub type Assembly {
  source: u64 = 0,
  size: Size = 0,
  pieces: SortedMap<Size, List<u8>> = SortedMap.new(),
  bytes_heard: Size = 0,
  first: Size = 0,
  began: Turn = 0,
  pub readonly heard: Turn = 0,
}

pub fn Assembly.new() -> Assembly { Assembly {} }

pub fn Assembly.arrival(self) -> Arrival? {
  if @pieces.is_empty() { none } else { Arrival { bytes_heard: @bytes_heard, size: @size } }
}

// Returns the message if this is its last piece, and is then empty again. A piece of another
// message takes this one's place if it's from a later turn than this one began in, and is otherwise
// refused.
pub fn Assembly.add(edit self, source: u64, turn: Turn, take piece: Piece) -> List<u8>?
    fails Refusal {
  if not @can_join(source, piece) {
    if not @pieces.is_empty() and not frame.is_after(turn, @began) { fail :out_of_turn }
    self = Assembly { source, size: piece.message_size, began: turn }
  }

  @heard = max(@heard, turn)
  if @pieces.has(piece.index) { return none }
  bytes_heard = @bytes_heard + piece.bytes.size
  _ = @pieces.put(piece.index, piece.bytes)
  if bytes_heard >= @size { return replace(edit self, Assembly {}).joined() }

  @bytes_heard = bytes_heard
  while @first < @size and @pieces.has(@first) { @first += 1 }
  none
}

fn Assembly.can_join(self, source: u64, piece: Piece) -> Bool {
  if source != @source or piece.message_size != @size { return false }
  held = @pieces.get(piece.index) else return true
  held == piece.bytes
}

fn Assembly.joined(self) -> List<u8> {
  var message = List<u8>()
  for entry in @pieces.iter() { message.extend(entry.value) }
  message
}

// Returns what's lacking, or as much of that as would overfill a frame of this size.
pub fn Assembly.lacking(self, frame_size: Int) -> Wanted {
  var runs = List<Run>(), next = @first
  for (index, _) in @pieces.iter().at_least(@first).pairs() {
    if index > next {
      runs.push(index - next)

      // Each run takes at least a bit.
      if runs.size / 8 >= frame_size { break }
      runs.push(1)
    } else {
      runs[runs.size - 1] += 1
    }

    next = index + 1
  }

  Wanted { first: @first, runs }
}
