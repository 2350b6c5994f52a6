// A Responder whose messages go in frames. It only ever speaks in reply.

must only panic explicitly

import ./difference { Difference }
import ./frame { Content, Format, Frame, FrameSize, FrameTooSmall, Header, Turn }
import ./inventory { Inventory }
import ./message { Station }
import ./pieces { Arrival, Assembly, Cut }
import ./refusal { Refusal }
import ./responder { Reply, Responder }
import ./wanted { Wanted }

// Serves one other station, and keeps only the newest request or its answer. `last_exchange` goes
// up with the first piece of an estimator. That puts unfinished exchanges in order too, so a late
// frame of one can't take the place of the next.
pub type FramedResponder {
  responder: Responder,
  frame_size: FrameSize,
  pub readonly last_exchange: u64?,
  serving: Request?,
}
  claim every pub method except [set_frame_size] { @frame_size == old @frame_size }

// `seed` and `step` are as in a frame's header, and `turn` is the last that has been heard.
type Request { seed: u64, step: Size, turn: Turn = 0, stage: Stage = :hearing(Assembly.new()) }

// An answer is made just once, so that its pieces fit together whatever the inventory has become.
// `sent_in` is the last turn in which all the pieces that were asked for were sent.
type Stage = hearing(Assembly) | answered(message: Answer, sent_in: Turn)

type Answer = List<u8> where it.size > 0

// `frames` are to be sent back, as one turn. Just one reply in an exchange has a `difference`.
pub data FramedReply<n> { frames: List<List<u8>>, difference: Difference<n>? }

// `frame_size` is the most bytes that it may put in a frame. The rest are as for a Responder.
pub fn FramedResponder.new(
  station: Station,
  nonce: [u8],
  frame_size: Int,
  last_exchange: u64? = none,
) -> FramedResponder fails FrameTooSmall {
  require nonce.size == 8

  claim if succeeds { result.frame_size() == frame_size }

  FramedResponder {
    responder: Responder.new(station, nonce, last_exchange),
    frame_size: FrameSize.of(frame_size) else fail FrameTooSmall { size: frame_size },
    last_exchange,
    serving: none,
  }
}

// The most bytes that it may put in a frame.
pub fn FramedResponder.frame_size(self) -> Int { @frame_size }

// Sets the size for every reply from now on, even halfway through a message.
pub fn FramedResponder.set_frame_size(edit self, size: Int) fails FrameTooSmall {
  claim fails == (size < 64)
  claim @frame_size == if succeeds { size } else { old @frame_size }
  claim identical(self, FramedResponder { ..old self, frame_size: @frame_size })

  @frame_size = FrameSize.of(size) else fail FrameTooSmall { size }
}

// How much of a request has arrived, or none if no request is partly here.
pub fn FramedResponder.arriving(self) -> Arrival? {
  :hearing(assembly) = try @serving?.stage else return none
  assembly.arrival()
}

// Acts on a frame from a FramedInitiator. If it's refused, send nothing and go on listening.
pub fn FramedResponder.receive<n>(edit self, ours: Inventory<n>, bytes: [u8]) -> FramedReply<n>
    fails Refusal {
  require n > 0

  claim if not message.is_intact(bytes) { fails Refusal.garbled and identical(self, old self) }

  // An echo, a whole message or an answer is refused, and changes nothing.
  claim if not frame.is_frame_from(bytes, :north) and not frame.is_frame_from(bytes, :south) {
    fails and identical(self, old self)
  }

  claim if frame.is_frame_from(bytes, old @responder.station) {
    fails and identical(self, old self)
  }

  claim if succeeds { frame.decode(n, bytes).header.role is :initiator(_) }

  // Old exchanges stay closed, and don't disturb the current one.
  claim if not identical(self, old self) { (old self).serves(frame.decode(n, bytes)) }
  claim if succeeds and not (old self).serves(frame.decode(n, bytes)) {
    result.frames is [answer] and answer.size <= 100 and result.difference is none
  }

  claim if old @last_exchange is some(was) { @last_exchange is some(last) and last >= was }

  // The caller is never given a frame that's larger than the size that it last set.
  claim if succeeds {
    every sent in result.frames { sent.size <= @frame_size }
  }

  Frame { header, content } = frame.decode(n, bytes)
  if header.sender == @responder.station { fail :own_message }
  :initiator(number) = header.role else fail :out_of_turn
  if content is :too_low(_) | :forgotten { fail :out_of_turn }

  if @serving is some(request) and request.seed == header.seed and @last_exchange == number {
    if header.step < request.step { fail :out_of_turn }
    if header.step > request.step {
      // Unless we answered the request before this one, that was done before a restart.
      if header.step - 1 > request.step or request.stage is :hearing(_) {
        return @turn_away<n>(header, content, :forgotten)
      }

      @serving = Request { seed: header.seed, step: header.step }
    }
  } else if header.step > 0 {
    return @turn_away<n>(header, content, :forgotten)
  } else if @last_exchange is some(last) and number <= last {
    return @turn_away<n>(header, content, :too_low(last))
  } else if content is :wanted(_, _) {
    // Only a piece of an estimator may end the exchange in progress.
    return @turn_away<n>(header, content, :wanted(0, Wanted {}))
  } else {
    @last_exchange = number
    @serving = Request { seed: header.seed, step: 0 }
  }

  edit request = @serving else panic("the frame's request is being served")
  format = Format { record_size: n, frame_size: @frame_size }
  (contents, difference) = request.hear(edit @responder, ours, format, header.turn, content)
  @reply(Header { ..header, turn: request.turn }, contents, difference)
}

// Whether a frame is part of the current exchange, or is a piece of a newer one's estimator.
spec fn FramedResponder.serves(self, heard: Frame) -> Bool {
  :initiator(number) = heard.header.role else return false
  if @last_exchange is some(last) and number <= last {
    return number == last and @serving?.seed == heard.header.seed
  }

  heard.header.step == 0 and heard.content is :piece(_) | :probe(_)
}

// Returns what to send back, and the difference if the frame completes a report.
fn Request.hear<n>(
  edit self,
  edit inner: Responder,
  ours: Inventory<n>,
  format: Format,
  turn: Turn,
  take content: Content,
) -> (List<Content>, Difference<n>?) {
  require n > 0

  // Each turn is answered once, so an echo can't have pieces sent again.
  is_asking = content is not :piece(_) and frame.is_after(turn, @turn)
  if content is :piece(piece) | :probe(piece) and edit @stage is :hearing(assembly) {
    whole = assembly.add(@seed, turn, piece)
    @turn = max(@turn, turn)
    if whole is some(bytes) {
      Reply { message, difference } = inner.receive(ours, bytes)
      @stage = :answered(message, 0)
      return (@answer(format, 0, Wanted {}), difference)
    }

    return (if is_asking { @answer(format, 0, Wanted {}) } else { [] }, none)
  }

  if not is_asking { fail Refusal.out_of_turn }
  @turn = turn
  :wanted(heard, lacking) = content else return (@answer(format, 0, Wanted {}), none)
  (@answer(format, heard, lacking), none)
}

// Returns the pieces of the answer that the initiator lacks, or what we lack of the request.
fn Request.answer(edit self, format: Format, heard: Turn, lacking: Wanted) -> List<Content> {
  match edit @stage {
    :hearing(assembly) => [:wanted(assembly.heard, assembly.lacking(format.frame_size))]
    :answered(message, sent_in) => {
      cut = Cut { message, piece_size: format.piece_size(@step, message.size) }

      // If it has heard none of the last lot, they may be on their way, or the link may be dead.
      if heard < sent_in { return [:piece(cut.first_piece(lacking))] }
      sent_in = @turn
      cut.pieces(lacking).map(piece => Content.piece(piece))
    }
  }
}

// Answers a frame that isn't of the request being served. Of a whole turn of pieces, just the first
// is answered.
fn FramedResponder.turn_away<n>(
  self,
  asked: Header,
  content: Content,
  take notice: Content,
) -> FramedReply<n> {
  if content is :piece(piece) and piece.offset > 0 { fail Refusal.out_of_turn }
  @reply<n>(asked, [notice], none)
}

fn FramedResponder.reply<n>(
  self,
  asked: Header,
  contents: [Content],
  take difference: Difference<n>?,
) -> FramedReply<n> {
  format = Format { record_size: n, frame_size: @frame_size }
  header = Header { ..asked, sender: @responder.station, role: :responder(@responder.nonce) }
  FramedReply {
    frames: contents.map(content => format.encode(Frame { header, content })),
    difference,
  }
}
