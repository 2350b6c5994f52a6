// An Initiator whose messages go in frames. It sends all the pieces of a request in one turn, and
// the responder says nothing until it has them all. So if any piece of a request or of its answer
// is lost, there's a silence, and the initiator then sends a `wanted` frame, which says what it
// lacks of the answer. The responder sends those pieces, or else a `wanted` frame of its own, which
// says what it lacks of the request.
//
// Nothing is asked for until the silence, since a frame that's late may still be on its way.
//
// If none of a turn's pieces arrived, the next one goes as a probe, and is repeated after each
// silence until it's answered. Otherwise a link could carry every `wanted` frame and no piece.

must only panic explicitly

import ./envelope
import ./frame { Content, Format, Frame, FrameSize, FrameTooSmall, Header, Piece, Turn }
import ./initiator { Initiator, Progress }
import ./inventory { Inventory }
import ./message { Body, Message }
import ./pieces { Arrival, Assembly, Cut }
import ./refusal { Refusal }
import ./station { Station }
import ./wanted { Wanted }

// One side of one exchange. `step` is as in a frame's header.
pub type FramedInitiator {
  initiator: Initiator,
  format: Format,
  step: Size = 0,
  round: Round = Round.first(),
  outbox: Outbox = :pieces,
}
  claim every pub method except [set_frame_size] { @format.frame_size == old @format.frame_size }

// The turn that's waiting to be taken, which is the round's pieces or a `wanted` frame. Its frames
// aren't made until then, so they have whatever size was set last.
type Outbox = empty | pieces | wanted

// `frame_size` is the most bytes that it may put in a frame. The rest are as for an Initiator.
pub fn FramedInitiator.new<n>(
  station: Station,
  ours: Inventory<n>,
  exchange: u64,
  nonce: [u8],
  frame_size: Int,
) -> FramedInitiator fails FrameTooSmall {
  require nonce.size == 8

  claim if succeeds { result.frame_size() == frame_size }

  size = FrameSize.of(frame_size) else fail FrameTooSmall { size: frame_size }
  FramedInitiator {
    initiator: Initiator.new(station, ours, exchange, nonce),
    format: Format { record_size: n, frame_size: size },
  }
}

// The exchange's number, which goes up if the other station finds it too low.
pub fn FramedInitiator.number(self) -> u64 { @initiator.number() }

// The most bytes that it may put in a frame.
pub fn FramedInitiator.frame_size(self) -> Int { @format.frame_size }

// Sets the size for every frame that's taken from now on, even halfway through a message.
pub fn FramedInitiator.set_frame_size(edit self, size: Int) fails FrameTooSmall {
  claim fails == (size < 64)
  claim @frame_size() == if succeeds { size } else { (old self).frame_size() }
  claim @format.record_size == old @format.record_size
  claim identical(self, FramedInitiator { ..old self, format: @format })

  @format.frame_size = FrameSize.of(size) else fail FrameTooSmall { size }
}

// Whether the exchange has finished or failed. There's then nothing more to send.
pub fn FramedInitiator.is_over(self) -> Bool { @initiator.request is none }

// How much of the answer has arrived, or none if no answer is partly here.
pub fn FramedInitiator.arriving(self) -> Arrival? { @round.answer.arrival() }

// Returns the frames to send now, as one turn. Each is only given once, so often there are none.
pub fn FramedInitiator.take_frames(edit self) -> List<List<u8>> {
  claim result.is_empty() == (@is_over() or old @outbox is :empty)
  claim if not @is_over() and (old self).has_one_waiting() { result.size == 1 }

  // The caller is never given a frame that's larger than the size that it last set.
  claim every bytes in result { bytes.size <= @frame_size() }

  header = Header {
    sender: @initiator.station,
    role: :initiator(@number()),
    seed: @initiator.exchange.seed(),
    step: @step,
    turn: @round.turn,
  }

  frames = @waiting().map(content => @format.encode(Frame { header, content }))
  @outbox = :empty
  frames
}

// Returns what goes in each frame of the turn that's waiting.
fn FramedInitiator.waiting(self) -> List<Content> {
  claim result.is_empty() == (@is_over() or @outbox is :empty)

  request = @initiator.request else return []
  cut = Cut { message: request, piece_size: @format.piece_size(@step, request.size) }
  match @outbox {
    :empty => []
    :pieces if @round.is_probing => [:probe(cut.first_piece(@round.lacking))]
    :pieces => cut.pieces(@round.lacking).map(piece => Content.piece(piece))
    :wanted => [:wanted(@round.answer.heard, @round.answer.lacking(@format.frame_size))]
  }
}

// Whether the turn that's waiting is a probe or a `wanted` frame.
spec fn FramedInitiator.has_one_waiting(self) -> Bool {
  @outbox is :wanted or (@outbox is :pieces and @round.is_probing)
}

// Call this when nothing has been heard for longer than an answer would take to begin. If frames
// are waiting to be taken, or the exchange is over, it changes nothing. Otherwise there's then just
// one frame to send.
pub fn FramedInitiator.time_out(edit self) {
  // A silence never costs a frame that was waiting, and never leaves nothing to send.
  claim if old @outbox is not :empty { identical(self, old self) }
  claim if old @outbox is :empty { @is_over() or @has_one_waiting() }
  claim identical(self, FramedInitiator { ..old self, round: @round, outbox: @outbox })
  claim identical(@round, Round { ..old @round, turn: @round.turn })

  if @is_over() or @outbox is not :empty { return }
  @round.turn = frame.next_turn(@round.turn)
  @outbox = if @round.is_probe_unanswered() { :pieces } else { :wanted }
}

// Acts on a frame from a FramedResponder. If that completes an answer, it returns what the answer
// led to. If it's refused, go on listening.
pub fn FramedInitiator.receive<n>(edit self, ours: Inventory<n>, bytes: [u8]) -> Progress<n>?
    fails Refusal {
  require n > 0

  claim if not envelope.is_intact(bytes) { fails Refusal.garbled and identical(self, old self) }

  // An echo, a whole message, a request or another exchange's frame is refused, and changes
  // nothing.
  claim if not frame.is_frame_from(bytes, :north) and not frame.is_frame_from(bytes, :south) {
    fails and identical(self, old self)
  }

  claim if frame.is_frame_from(bytes, old @initiator.station) {
    fails and identical(self, old self)
  }

  claim if succeeds or not identical(self, old self) {
    header = frame.decode(n, bytes).header
    header.role is :responder(_)
      and header.seed == old @initiator.exchange.seed()
      and header.step == old @step
  }

  // Until it's told of an answer, the exchange is where it was.
  claim if fails or result is none { identical(@initiator, old @initiator) }

  Frame { header, content } = frame.decode(n, bytes)
  if header.sender == @initiator.station { fail :own_message }
  :responder(nonce) = header.role else fail :out_of_turn
  if header.seed != @initiator.exchange.seed() { fail :other_exchange(@number()) }
  if header.step != @step or @is_over() { fail :out_of_turn }
  match take content {
    :piece(piece) => @act_on(ours, try @round.hear_piece(nonce, header.turn, piece))
    :wanted(heard, lacking) => {
      if @round.is_out_of_date(nonce, header.turn) { fail :out_of_turn }
      @begin_round(@round.next(heard, lacking))
      none
    }
    :too_low(last) => @act_on(ours, @as_message<n>(header.sender, :too_low(last)))
    :forgotten => @act_on(ours, @as_message<n>(header.sender, :forgotten))
    :probe(_) => fail :out_of_turn
  }
}

// Returns the message that one of this exchange's frames stands for.
fn FramedInitiator.as_message<n>(self, sender: Station, take body: Body<n>) -> List<u8> {
  message.encode(Message { sender, exchange: @initiator.exchange, body })
}

fn FramedInitiator.act_on<n>(edit self, ours: Inventory<n>, answer: [u8]) -> Progress<n> {
  require n > 0

  progress = @initiator.receive(ours, answer)
  next = Size.of(@step + 1) else panic("2^56 tables have stalled")
  @step = if progress is :renumbered { 0 } else { next }
  @begin_round(Round.first())
  progress
}

// Its pieces take the place of any turn that the caller hasn't taken.
fn FramedInitiator.begin_round(edit self, take round: Round) {
  @round = round
  @outbox = :pieces
}

// One sending of a request's pieces, and all that has been heard since. It's what decides which of
// the responder's frames are out of date.
type Round {
  // What's sent of the request: all the pieces that are lacking, or just the first as a probe.
  lacking: Wanted,
  is_probing: Bool,

  // The turn in which they were first sent, and the turn that we've now reached.
  sent_in: Turn,
  turn: Turn,

  // What has arrived of the answer, and the turn that we had reached when we last heard any of it.
  answer: Assembly = Assembly.new(),
  heard_in: Turn? = none,
}

// The round that begins a step, and sends the whole request.
fn Round.first() -> Round {
  Round { lacking: Wanted {}, is_probing: false, sent_in: 1, turn: 1 }
}

// The round that a `wanted` frame calls for. It keeps nothing of the answer, since a responder that
// lacks the request after answering it must have restarted.
fn Round.next(self, heard: Turn, lacking: Wanted) -> Round {
  turn = frame.next_turn(@turn)
  Round { lacking, is_probing: heard < @sent_in, sent_in: turn, turn }
}

fn Round.is_probe_unanswered(self) -> Bool { @is_probing and @answer.heard < @sent_in }

// Returns the answer if this is its last piece.
fn Round.hear_piece(edit self, nonce: u64, turn: Turn, take piece: Piece) -> List<u8>? {
  whole = @answer.add(nonce, turn, piece)

  // Any piece that isn't refused shows that the responder had the request by now.
  @heard_in = @turn
  whole
}

// Whether a `wanted` frame, which replies to this turn, is from before the round's pieces were sent
// or before the responder answered them.
fn Round.is_out_of_date(self, nonce: u64, turn: Turn) -> Bool {
  if turn < @sent_in { return true }
  heard_in = @heard_in else return false

  // Turns can overtake each other, so the answer may name an earlier one than the frame does. Only
  // a new nonce, or a reply to a turn that began after we heard the answer, shows a restart.
  not frame.is_after(turn, @answer.heard) or (nonce == @answer.source and turn <= heard_in)
}
