// The frames that carry messages in pieces, and their bytes. Numbers are as in message.stet. The
// version, the mark of 128 and the checksum are envelope.stet's.
//
//   1 byte    the version of this format, which isn't that of whole messages
//   1 byte    128, plus 1 if it's from south, plus 2 if it's from a responder, plus 4 times the kind
//   varint    the size of a record
//   8 bytes   the exchange's seed, which comes from its number and the initiator's nonce
//   8 bytes   from an initiator, the exchange's number, and from a responder, its own nonce
//   varint    the step
//   4 bytes   the turn
//   the content
//   8 bytes   the CRC-64 of all that came before
//
//   0 indexed piece   the size of the message (varint), the piece's offset in it divided by the
//                     piece's length (varint), and its bytes
//   1 indexed probe   the same
//   2 wanted          the last turn that a piece was heard in (varint), a unit (varint), and in
//                     units of that many bytes, the first that's lacking (varint) and the runs, as
//                     wanted.stet writes them
//   3 too low         the last number that the responder heard (8 bytes)
//   4 forgotten       nothing
//   5 offset piece    an indexed piece, but with the offset itself, if the length doesn't divide it
//   6 offset probe    the same

must only panic explicitly

import cursor { Cursor }
import leb128
import ./envelope { Layout, checksum_size, frame_mark }
import ./refusal { Refusal }
import ./station { Station }
import ./wanted { Run, Wanted }

const min_frame_size = 64

// The most bytes that a station may put in a frame.
pub type FrameSize = Int where it >= min_frame_size

pub data FrameTooSmall { size: Int }

FrameTooSmall is Shown {
  fn text(self) -> LogLine {
    "a frame needs room for {min_frame_size} bytes, and not {@size}"
  }
}

pub data Frame { header: Header, content: Content }

// `step` says which request the frame is about: 0 for the estimator, and one more for each after
// it. An initiator counts its turns from 1 in each step, and a responder names the one that it
// answers.
pub data Header { sender: Station, role: Role, seed: u64, step: Size, turn: Turn }

pub type Role = initiator(number: u64) | responder(nonce: u64)

pub type Turn = u32

// Stands for a turn where there hasn't been one, and comes before all the real ones.
pub const no_turn: Turn = 0

// A fade may outlast the count. Every turn after that has the largest number, and counts as new.
pub fn next_turn(turn: Turn) -> Turn { turn.saturating_add(1) }

pub fn is_after(turn: Turn, other: Turn) -> Bool { turn > other or turn == u32.max_value() }

// A `probe` is a piece that asks for an answer. In `wanted`, `heard` is the last turn that a piece
// arrived in, or `no_turn`. The last two stand for the messages of the same names, which don't fit
// in the smallest frame.
pub type Content =
  | piece(Piece)
  | probe(Piece)
  | wanted(heard: Turn, lacking: Wanted)
  | too_low(last: u64)
  | forgotten

// How a frame's content is written, and the number that says so.
table Kind      | code: u8 {
  indexed_piece | 0
  indexed_probe | 1
  wanted        | 2
  too_low       | 3
  forgotten     | 4
  offset_piece  | 5
  offset_probe  | 6
}

// Some of a message's bytes. It says where they go, so pieces of any lengths fit together.
pub data Piece { message_size: Size, offset: Size, bytes: List<u8> }
  where 0 < bytes.size <= message_size - offset

// Its position among pieces of its own length, which takes fewer bytes than its offset.
fn Piece.index(self) -> Size? {
  if @offset % @bytes.size == 0 { @offset / @bytes.size } else { none }
}

// What a station's frames have to be like.
pub data Format { record_size: Size, frame_size: FrameSize }

// No list is longer than this.
pub type MessageSize = Size where it <= 1 << 48

// The most of a message's bytes that go in one piece.
pub fn Format.piece_size(self, step: Size, message_size: MessageSize) -> Int {
  claim result > 0

  @frame_size - overhead(@record_size, step) - 2 * varint_size(message_size)
}

// The bytes of a frame that aren't its content.
fn overhead(record_size: Size, step: Size) -> Int {
  2 + varint_size(record_size) + 16 + varint_size(step) + 4 + checksum_size
}

fn varint_size(number: Size) -> Int { (70 - (u64(number) | 1).leading_zeros()) / 7 }

// Whether the bytes are marked as a frame, with this station as their sender.
pub spec fn is_frame_from(bytes: [u8], station: Station) -> Bool {
  bytes.size > 1 and bytes[1] >= 128 and bytes[1] % 2 == Int(station)
}

pub spec fn Content.is_short(self) -> Bool {
  self is :too_low(_) | :forgotten or (self is :wanted(_, lacking) and lacking.runs.is_empty())
}

// Whether the content isn't a piece that's too long for one frame.
pub spec fn Format.has_room_for(self, step: Size, content: Content) -> Bool {
  :piece(piece) | :probe(piece) = content else return true
  piece.message_size <= 1 << 48 and piece.bytes.size <= @piece_size(step, piece.message_size)
}

// If all the runs of a `wanted` don't fit, the last ones are left out.
pub fn Format.encode(self, frame: Frame) -> List<u8> {
  claim is_frame_from(result, frame.header.sender)
  claim if frame.content.is_short() { result.size <= 100 }
  claim if @has_room_for(frame.header.step, frame.content) { result.size <= @frame_size }

  Frame { header, content } = frame
  (role, mark) = match header.role {
    :initiator(number) => (0, number)
    :responder(nonce) => (1, nonce)
  }

  var out: List<u8> = [
    Layout.framed.version,
    frame_mark + u8(Int(header.sender) + 2 * role + 4 * kind_of(content).code),
  ]
  put_size(edit out, @record_size)
  out.put_le64(header.seed)
  out.put_le64(mark)
  put_size(edit out, header.step)
  out.put_le32(header.turn)
  match content {
    :piece(piece) | :probe(piece) => write_piece(edit out, piece)
    :wanted(heard, lacking) => {
      (unit, in_units) = lacking.to_units()
      put_size(edit out, heard)
      put_size(edit out, unit)
      put_size(edit out, in_units.first)
      proof factors_are_short(unit, in_units.first)
      out.extend(wanted.write_runs(in_units.runs, @frame_size - out.size - checksum_size))
    }
    :too_low(last) => out.put_le64(last)
    :forgotten => {}
  }

  envelope.seal(edit out)
  out
}

fn write_piece(edit out: List<u8>, piece: Piece) {
  claim (old out).is_prefix_of(out)
  claim out.size <= old out.size + 2 * varint_size(piece.message_size) + piece.bytes.size

  put_size(edit out, piece.message_size)
  put_size(edit out, piece.index() else piece.offset)
  out.extend(piece.bytes)
}

fn put_size(edit out: List<u8>, number: Size) {
  claim (old out).is_prefix_of(out)
  claim out.size == old out.size + varint_size(number)

  prove leb128.encoding(number).size == varint_size(number)
  leb128.put(edit out, u64(number))
}

// So even the smallest frame has room for a run.
proof fn factors_are_short(a: Size, b: Size) {
  require a * b <= 1 << 56

  claim varint_size(a) + varint_size(b) <= 10
}

fn kind_of(content: Content) -> Kind {
  match content {
    :piece(piece) => if piece.index() is none { :offset_piece } else { :indexed_piece }
    :probe(piece) => if piece.index() is none { :offset_probe } else { :indexed_probe }
    :wanted(_, _) => :wanted
    :too_low(_) => :too_low
    :forgotten => :forgotten
  }
}

pub fn decode(record_size: Size, bytes: [u8]) -> Frame fails Refusal {
  claim never panics
  claim if not envelope.is_intact(bytes) { fails Refusal.garbled }
  claim if succeeds { is_frame_from(bytes, result.header.sender) }

  var input = cursor.new(envelope.unseal(bytes))
  frame = read_frame(edit input, record_size) catch cursor.Error(_) { fail Refusal.malformed }
  if not input.is_at_end() { fail :malformed }
  frame
}

fn read_frame(edit input: Cursor, record_size: Size) -> Frame {
  envelope.read_version(edit input, :framed)
  flags = input.u8().checked_sub(frame_mark) else fail Refusal.malformed
  their_record_size = input.varint_size()
  if their_record_size != record_size { fail Refusal.other_record_size(their_record_size) }

  sender: Station = if flags % 2 == 0 { :north } else { :south }
  seed = input.le64()
  role: Role = if flags % 4 < 2 { :initiator(input.le64()) } else { :responder(input.le64()) }
  header = Header { sender, role, seed, step: input.varint_size(), turn: input.le32() }
  kind = Kind.all.first_where(known => known.code == flags / 4) else fail Refusal.malformed
  Frame { header, content: read_content(edit input, kind) }
}

fn read_content(edit input: Cursor, kind: Kind) -> Content {
  match kind {
    :indexed_piece => :piece(read_piece(edit input, has_index: true))
    :indexed_probe => :probe(read_piece(edit input, has_index: true))
    :offset_piece => :piece(read_piece(edit input, has_index: false))
    :offset_probe => :probe(read_piece(edit input, has_index: false))
    :wanted => {
      heard = u32.of(input.varint()) else fail Refusal.malformed
      unit = Run.of(input.varint_size()) else fail Refusal.malformed
      first = input.varint_size()
      in_units = Wanted { first, runs: wanted.read_runs(input.bytes(input.remaining())) }
      :wanted(heard, Wanted.from_units(unit, in_units) else fail Refusal.malformed)
    }
    :too_low => :too_low(input.le64())
    :forgotten => :forgotten
  }
}

fn read_piece(edit input: Cursor, has_index: Bool) -> Piece {
  message_size = input.varint_size()
  position = input.varint_size()
  bytes = input.bytes(input.remaining())
  offset = position.checked_mul(if has_index { bytes.size } else { 1 }) else fail Refusal.malformed
  if not (0 < bytes.size <= message_size - offset) { fail Refusal.malformed }
  Piece { message_size, offset, bytes }
}
