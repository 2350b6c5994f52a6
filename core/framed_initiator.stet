// An Initiator whose messages go in frames. It sends all the pieces of a request in one turn, and
// the responder says nothing until it has them all. So if any piece of a request or of its answer
// is lost, there's a silence, and the initiator then says which pieces of the answer it lacks. The
// responder sends those, or else says which pieces of the request it lacks.
//
// Nothing is asked for until the silence, since a frame that's late may still be on its way.
//
// If none of a turn's pieces arrived, the next one goes as a probe, and is repeated after each
// silence until it's answered. Otherwise a link could carry every question and none of the pieces.

must only panic explicitly

import ./frame { Content, Format, Frame, FrameSize, FrameTooSmall, Header, Turn }
import ./initiator { Initiator, Progress }
import ./inventory { Inventory }
import ./message { Body, Message, Station }
import ./pieces { Arrival, Assembly, Cut }
import ./refusal { Refusal }
import ./wanted { Wanted }

// One side of one exchange. `step` and `turn` are as in a frame's header, and `sent_in` is the turn
// in which it last chose pieces to send. If it chose a probe, that's the first piece of `probe`.
// `heard_in` is the turn that it had reached when it last heard a piece of the answer.
pub type FramedInitiator {
  initiator: Initiator,
  format: Format,
  step: Size = 0,
  turn: Turn = 0,
  sent_in: Turn = 0,
  probe: Wanted? = none,
  answer: Assembly = Assembly.new(),
  heard_in: Turn = 0,
  outbox: Outbox = :empty,
}
  claim every pub method except [set_frame_size] { @format.frame_size == old @format.frame_size }

// The turn that's waiting to be taken. Its frames aren't made until then, so they have whatever
// size was set last.
type Outbox = empty | pieces(Wanted) | probe(Wanted) | question

// `frame_size` is the most bytes that it may put in a frame. The rest are as for an Initiator.
pub fn FramedInitiator.new<n>(
  station: Station,
  ours: Inventory<n>,
  exchange: u64,
  nonce: [u8],
  frame_size: Int,
) -> FramedInitiator fails FrameTooSmall {
  require nonce.size == 8

  claim if succeeds { result.frame_size() == frame_size }

  size = FrameSize.of(frame_size) else fail FrameTooSmall { size: frame_size }
  var framed = FramedInitiator {
    initiator: Initiator.new(station, ours, exchange, nonce),
    format: Format { record_size: n, frame_size: size },
  }

  framed.begin_step(0)
  framed
}

// The exchange's number, which goes up if the other station finds it too low.
pub fn FramedInitiator.number(self) -> u64 { @initiator.number() }

// The most bytes that it may put in a frame.
pub fn FramedInitiator.frame_size(self) -> Int { @format.frame_size }

// Sets the size for every frame that's taken from now on, even halfway through a message.
pub fn FramedInitiator.set_frame_size(edit self, size: Int) fails FrameTooSmall {
  claim fails == (size < 64)
  claim @frame_size() == if succeeds { size } else { (old self).frame_size() }
  claim @format.record_size == old @format.record_size
  claim identical(self, FramedInitiator { ..old self, format: @format })

  @format.frame_size = FrameSize.of(size) else fail FrameTooSmall { size }
}

// Whether the exchange has finished or failed. There's then nothing more to send.
pub fn FramedInitiator.is_over(self) -> Bool { @initiator.request is none }

// How much of the answer has arrived, or none if no answer is partly here.
pub fn FramedInitiator.arriving(self) -> Arrival? { @answer.arrival() }

// Returns the frames to send now, as one turn. Each is only given once, so often there are none.
pub fn FramedInitiator.take_frames(edit self) -> List<List<u8>> {
  claim result.is_empty() == (@is_over() or old @outbox is :empty)
  claim if not @is_over() and old @outbox is :probe(_) | :question { result.size == 1 }

  // The caller is never given a frame that's larger than the size that it last set.
  claim every bytes in result { bytes.size <= @frame_size() }

  header = Header {
    sender: @initiator.station,
    role: :initiator(@number()),
    seed: @initiator.exchange.seed(),
    step: @step,
    turn: @turn,
  }

  frames = @waiting().map(content => @format.encode(Frame { header, content }))
  @outbox = :empty
  frames
}

// Returns what goes in each frame of the turn that's waiting.
fn FramedInitiator.waiting(self) -> List<Content> {
  claim result.is_empty() == (@is_over() or @outbox is :empty)

  request = @initiator.request else return []
  cut = Cut { message: request, piece_size: @format.piece_size(@step, request.size) }
  match @outbox {
    :empty => []
    :pieces(lacking) => cut.pieces(lacking).map(piece => Content.piece(piece))
    :probe(lacking) => [:probe(cut.first_piece(lacking))]
    :question => [:wanted(@answer.heard, @answer.lacking(@format.frame_size))]
  }
}

// Call this when nothing has been heard for longer than an answer would take to begin. If frames
// are waiting to be taken, or the exchange is over, it changes nothing. Otherwise there's then just
// one frame to send.
pub fn FramedInitiator.time_out(edit self) {
  // A silence never costs a frame that was waiting, and never leaves nothing to send.
  claim if old @outbox is not :empty { identical(self, old self) }
  claim if old @outbox is :empty { @is_over() or @outbox is :probe(_) | :question }
  claim identical(self, FramedInitiator { ..old self, turn: @turn, outbox: @outbox })

  if @is_over() or @outbox is not :empty { return }
  @send(
    if @probe is some(lacking) and @answer.heard < @sent_in { :probe(lacking) } else { :question }
  )
}

// Acts on a frame from a FramedResponder. If that completes an answer, it returns what the answer
// led to. If it's refused, go on listening.
pub fn FramedInitiator.receive<n>(edit self, ours: Inventory<n>, bytes: [u8]) -> Progress<n>?
    fails Refusal {
  require n > 0

  claim if not message.is_intact(bytes) { fails Refusal.garbled and identical(self, old self) }

  // An echo, a whole message, a request or another exchange's frame is refused, and changes
  // nothing.
  claim if not frame.is_frame_from(bytes, :north) and not frame.is_frame_from(bytes, :south) {
    fails and identical(self, old self)
  }

  claim if frame.is_frame_from(bytes, old @initiator.station) {
    fails and identical(self, old self)
  }

  claim if succeeds or not identical(self, old self) {
    header = frame.decode(n, bytes).header
    header.role is :responder(_)
      and header.seed == old @initiator.exchange.seed()
      and header.step == old @step
  }

  // Until it's told of an answer, the exchange is where it was.
  claim if fails or result is none { identical(@initiator, old @initiator) }

  Frame { header, content } = frame.decode(n, bytes)
  if header.sender == @initiator.station { fail :own_message }
  :responder(nonce) = header.role else fail :out_of_turn
  if header.seed != @initiator.exchange.seed() { fail :other_exchange(@number()) }
  if header.step != @step or @is_over() { fail :out_of_turn }
  match take content {
    :piece(piece) => {
      whole = @answer.add(nonce, header.turn, piece)
      @heard_in = @turn
      @act_on(ours, try whole)
    }
    :wanted(heard, lacking) => {
      if @is_out_of_date(nonce, header.turn) { fail :out_of_turn }
      @send_pieces(lacking, is_probing: heard < @sent_in)
      none
    }
    :too_low(last) => @act_on(ours, @as_message<n>(header.sender, :too_low(last)))
    :forgotten => @act_on(ours, @as_message<n>(header.sender, :forgotten))
    :probe(_) => fail :out_of_turn
  }
}

// Whether a responder's word of what it lacks, in reply to this turn, is from before we last sent
// pieces or before it answered.
fn FramedInitiator.is_out_of_date(self, nonce: u64, turn: Turn) -> Bool {
  // Turns can overtake each other, so the answer may name an earlier one than the word does. Only a
  // new nonce, or a reply to a turn that began after we heard the answer, shows a restart.
  turn < @sent_in
    or not frame.is_after(turn, @answer.heard)
    or (nonce == @answer.source and turn <= @heard_in)
}

// Returns the message that one of this exchange's frames stands for.
fn FramedInitiator.as_message<n>(self, sender: Station, take body: Body<n>) -> List<u8> {
  message.encode(Message { sender, exchange: @initiator.exchange, body })
}

fn FramedInitiator.act_on<n>(edit self, ours: Inventory<n>, answer: [u8]) -> Progress<n> {
  require n > 0

  progress = @initiator.receive(ours, answer)
  next = Size.of(@step + 1) else panic("2^56 tables have stalled")
  @begin_step(if progress is :renumbered { 0 } else { next })
  progress
}

fn FramedInitiator.begin_step(edit self, step: Size) {
  @step = step
  @turn = 0
  @send_pieces(Wanted {}, is_probing: false)
}

fn FramedInitiator.send_pieces(edit self, lacking: Wanted, is_probing: Bool) {
  @probe = if is_probing { lacking } else { none }
  @send(if is_probing { :probe(lacking) } else { :pieces(lacking) })
  @sent_in = @turn

  // If part of an answer was here, it was from before the responder restarted.
  @answer = Assembly.new()
  @heard_in = 0
}

// Starts a turn, in place of any that the caller hasn't taken.
fn FramedInitiator.send(edit self, take outbox: Outbox) {
  @turn = frame.next_turn(@turn)
  @outbox = outbox
}
