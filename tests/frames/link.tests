// Two stations that talk in frames, and a record of all that they've sent and been told. North
// starts each exchange.

import reconcile { FramedInitiator, FramedResponder, Inventory, Station }
import ../../core/frame { Frame, Piece }
import ../lacked { Lacked }
import ../numbered { recounted, records }
import ../told { Told, nonce }

// `exchange` is the position in `told` of the exchange that the frame was made for.
pub data Sent { sender: Station, bytes: List<u8>, exchange: Size }

pub fn Sent.frame(self) -> Frame {
  frame.decode(32, @bytes) catch _ { panic("it isn't a frame") }
}

pub fn Sent.piece(self) -> Piece? {
  :piece(piece) | :probe(piece) = @frame().content else return none
  piece
}

// Tells a piece from every other, in whichever turn it's sent. It's none for other frames.
pub fn Sent.piece_id(self) -> Text? {
  (header, piece) = (@frame().header, try @piece())
  "{header.role} {header.seed} {header.step} {piece.offset}"
}

pub data Link {
  north: Inventory<32>,
  south: Inventory<32>,
  north_size: Int,
  south_size: Int,
  responder: FramedResponder,
  initiator: FramedInitiator? = none,
  restarts: Size = 0,
  sent: List<Sent> = [],
  told: List<Told<32>> = [],
  turns: Int = 0,
  waits: Int = 0,
}

pub fn Link.new(
  north: Inventory<32> = records(1, 10_000),
  south: Inventory<32> = records(501, 10_500),
  north_size: Int = 256,
  south_size: Int = 256,
) -> Link {
  responder = FramedResponder.new(:south, nonce(0), south_size)
  Link { north, south, north_size, south_size, responder }
}

pub fn small_link() -> Link { Link.new(records(1, 300), records(21, 330)) }

// North has just been given its difference, and hasn't taken any frame of its report.
pub fn link_before_report(number: u64) -> Link {
  var link = Link.new()
  link.start(number)
  link.take_turn()
  expect link.now().north.size == 1
  link
}

pub fn Link.start(edit self, number: u64) {
  @initiator = FramedInitiator.new(:north, @north, number, nonce(@told.size), @north_size)
  @told.push(Told {})
}

pub fn Link.restart_south(edit self, saved: u64?) {
  @restarts += 1
  @responder = FramedResponder.new(:south, nonce(@restarts), @south_size, saved)
}

pub fn Link.resize_north(edit self, size: Int) {
  edit initiator = @initiator else panic("north hasn't started an exchange")
  initiator.set_frame_size(size)
  @north_size = size
}

pub fn Link.resize_south(edit self, size: Int) {
  @responder.set_frame_size(size)
  @south_size = size
}

pub fn Link.recount_south(edit self, was: Int, now: Int) { @south = recounted(@south, was, now) }

pub fn Link.current(self) -> Size { @told.size - 1 }

pub fn Link.now(self) -> Told<32> { @told[@current()] }

pub fn Link.is_over(self) -> Bool { @initiator?.is_over() == true }

pub fn Link.bytes_sent(self) -> Int { @sent.sum(sent => sent.bytes.size) }

pub fn Link.report_silence(edit self) {
  edit initiator = @initiator else panic("north hasn't started an exchange")
  initiator.time_out()
}

// Returns the frames that north has waiting, if any.
pub fn Link.take_frames(edit self) -> List<Sent> {
  edit initiator = @initiator else panic("north hasn't started an exchange")
  frames = initiator.take_frames()
  @send(:north, frames, @current())
}

// Returns north's next turn, which nobody has heard yet. If it has nothing to say, it times out.
pub fn Link.north_speaks(edit self) -> List<Sent> {
  var turn = @take_frames()
  if turn.is_empty() and not @is_over() {
    @report_silence()
    turn = @take_frames()
    expect turn.size == 1
    @waits += 1
  }

  turn
}

fn Link.send(edit self, sender: Station, frames: [List<u8>], exchange: Size) -> List<Sent> {
  expect frames.all(bytes => bytes.size <= if sender == :north { @north_size } else { @south_size })
  turn = frames.map(bytes => Sent { sender, bytes, exchange })
  @sent.extend(turn)
  if not turn.is_empty() { @turns += 1 }
  turn
}

// Returns south's answers, which nobody has heard yet.
pub fn Link.south_hears(edit self, heard: [Sent]) -> List<Sent> {
  var answers = List<Sent>()
  for sent in heard {
    reply = @responder.receive(@south, sent.bytes) catch _ { continue }
    expect sent.sender == :north
    if reply.difference is some(found) { @told[sent.exchange].south.push(found) }
    answers.append(@send(:south, reply.frames, sent.exchange))
  }

  answers
}

pub fn Link.north_hears(edit self, heard: [Sent]) {
  edit initiator = @initiator else panic("north hasn't started an exchange")
  current = @told.size - 1
  for sent in heard {
    progress = initiator.receive(@north, sent.bytes) catch _ { continue }
    expect sent.sender == :south and sent.exchange == current
    @told[current].add(progress else continue)
  }
}

// North's turn is heard. Returns south's, which nobody has heard yet.
pub fn Link.south_answers(edit self) -> List<Sent> {
  turn = @north_speaks()
  @south_hears(turn)
}

// South hears the first frames of north's estimator. Returns them all.
pub fn Link.hear_part_of_estimator(edit self, count: Size) -> List<Sent> {
  estimator = @north_speaks()
  expect @south_hears(estimator[..count]) == []
  estimator
}

// North hears the first frames of south's table. Returns them all.
pub fn Link.hear_part_of_table(edit self, count: Size) -> List<Sent> {
  table = @south_answers()
  @north_hears(table[..count])
  table
}

// North's turn is heard, and so is south's answer.
pub fn Link.take_turn(edit self) {
  answers = @south_answers()
  @north_hears(answers)
}

// The same, on a poor link. `carry` is given each station's turn, and returns what the other hears.
pub fn Link.take_turn_over(edit self, carry: fn(Station, [Sent]) -> List<Sent>) {
  turn = @north_speaks()
  answers = @south_hears(carry(:north, turn))
  @north_hears(carry(:south, answers))
}

// After a silence north sends one frame and south answers with one, and both are heard.
pub fn Link.trade_one_frame_each(edit self) {
  waits = @waits
  answers = @south_answers()
  expect @waits == waits + 1 and answers.size == 1
  @north_hears(answers)
}

// Runs the exchange to its end, on a clear link.
pub fn Link.go_on(edit self) {
  for _ in 0..60 {
    if @is_over() { return }
    @take_turn()
  }

  panic("the exchange didn't end")
}

pub fn Link.run(edit self, number: u64) {
  @start(number)
  @go_on()
}

// Runs an exchange on a poor link.
pub fn Link.run_over(
  edit self,
  number: u64,
  max_turns: Int,
  carry: fn(Station, [Sent]) -> List<Sent>,
) {
  @start(number)
  while not @is_over() {
    @take_turn_over(carry)
    expect @turns <= max_turns
  }
}

// No piece that's in these frames has been sent in any other.
pub fn Link.expect_sent_once(self, frames: [Sent]) {
  ids = Set.of(frames.filter_map(sent => sent.piece_id()))
  expect @sent.count(sent => sent.piece_id() is some(id) and ids.has(id)) == frames.size
}

pub fn Link.expect_lacked(self, by_north: Inventory<32>, by_south: Inventory<32>) {
  @now().expect_finished(Lacked { by_north, by_south })
}

pub fn Link.expect_usual_answer(self) { @expect_lacked(records(10_001, 10_500), records(1, 500)) }

pub fn Link.expect_exact(self) { @now().expect_finished(Lacked.between(@north, @south)) }
