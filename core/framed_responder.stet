// A Responder whose messages go in frames. It only ever speaks in reply.

must only panic explicitly

import ./difference { Difference }
import ./envelope
import ./frame { Content, Format, Frame, FrameSize, FrameTooSmall, Header, Turn, no_turn }
import ./inventory { Inventory }
import ./pieces { Arrival, Assembly, Cut }
import ./refusal { Refusal }
import ./responder { Reply, Responder }
import ./station { Station }
import ./wanted { Wanted }

// Serves one other station, and keeps only the newest request or its answer. `last_exchange` goes
// up with the first piece of an estimator. That puts unfinished exchanges in order too, so a late
// frame of one can't take the place of the next.
pub type FramedResponder {
  responder: Responder,
  frame_size: FrameSize,
  pub readonly last_exchange: u64?,
  serving: Request?,
}
  claim every pub method except [set_frame_size] { @frame_size == old @frame_size }

// `seed` and `step` are as in a frame's header, and `turn` is the last that has been heard.
type Request {
  seed: u64,
  step: Size,
  turn: Turn = no_turn,
  stage: Stage = :hearing(Assembly.new()),
}

// An answer is made just once, so that its pieces fit together whatever the inventory has become.
// `sent_in` is the last turn in which all the pieces that were asked for were sent.
type Stage = hearing(Assembly) | answered(message: Answer, sent_in: Turn)

type Answer = List<u8> where it.size > 0

// Which request a frame belongs to. If it's one that we don't serve, the notice says why.
type Belonging = current | newer | overtaken | unserved(notice: Content)

// What a frame of the request that's being served calls for.
type Due = nothing | first_answer(request: List<u8>) | reply(Needs)

// What a station still needs of a message, as in a `wanted` frame.
data Needs { heard: Turn, lacking: Wanted }

// The needs of a station that has heard none of the message.
const none_heard = Needs { heard: no_turn, lacking: Wanted {} }

// `frames` are to be sent back, as one turn. Just one reply in an exchange has a `difference`.
pub data FramedReply<n> { frames: List<List<u8>>, difference: Difference<n>? }

// `frame_size` is the most bytes that it may put in a frame. The rest are as for a Responder.
pub fn FramedResponder.new(
  station: Station,
  nonce: [u8],
  frame_size: Int,
  last_exchange: u64? = none,
) -> FramedResponder fails FrameTooSmall {
  require nonce.size == 8

  claim if succeeds { result.frame_size() == frame_size }

  FramedResponder {
    responder: Responder.new(station, nonce, last_exchange),
    frame_size: FrameSize.of(frame_size) else fail FrameTooSmall { size: frame_size },
    last_exchange,
    serving: none,
  }
}

// The most bytes that it may put in a frame.
pub fn FramedResponder.frame_size(self) -> Int { @frame_size }

// Sets the size for every reply from now on, even halfway through a message.
pub fn FramedResponder.set_frame_size(edit self, size: Int) fails FrameTooSmall {
  claim fails == (size < 64)
  claim @frame_size == if succeeds { size } else { old @frame_size }
  claim identical(self, FramedResponder { ..old self, frame_size: @frame_size })

  @frame_size = FrameSize.of(size) else fail FrameTooSmall { size }
}

// How much of a request has arrived, or none if no request is partly here.
pub fn FramedResponder.arriving(self) -> Arrival? {
  :hearing(assembly) = try @serving?.stage else return none
  assembly.arrival()
}

// Acts on a frame from a FramedInitiator. If it's refused, send nothing and go on listening.
pub fn FramedResponder.receive<n>(edit self, ours: Inventory<n>, bytes: [u8]) -> FramedReply<n>
    fails Refusal {
  require n > 0

  claim if not envelope.is_intact(bytes) { fails Refusal.garbled and identical(self, old self) }

  // An echo, a whole message or an answer is refused, and changes nothing.
  claim if not frame.is_frame_from(bytes, :north) and not frame.is_frame_from(bytes, :south) {
    fails and identical(self, old self)
  }

  claim if frame.is_frame_from(bytes, old @responder.station) {
    fails and identical(self, old self)
  }

  claim if succeeds { frame.decode(n, bytes).header.role is :initiator(_) }

  // Old exchanges stay closed, and don't disturb the current one.
  claim if not identical(self, old self) { (old self).serves(frame.decode(n, bytes)) }
  claim if succeeds and not (old self).serves(frame.decode(n, bytes)) {
    result.frames is [answer] and answer.size <= 100 and result.difference is none
  }

  claim if old @last_exchange is some(was) { @last_exchange is some(last) and last >= was }

  // The caller is never given a frame that's larger than the size that it last set.
  claim if succeeds {
    every sent in result.frames { sent.size <= @frame_size }
  }

  Frame { header, content } = frame.decode(n, bytes)
  if header.sender == @responder.station { fail :own_message }
  :initiator(number) = header.role else fail :out_of_turn
  if content is :too_low(_) | :forgotten { fail :out_of_turn }

  format = Format { record_size: n, frame_size: @frame_size }
  match @belonging(number, header, content) {
    :current => {}
    :newer => {
      @last_exchange = number
      @serving = Request { seed: header.seed, step: header.step }
    }
    :overtaken => fail :out_of_turn
    :unserved(notice) => {
      // Of a whole turn of pieces, just the first is answered.
      if content is :piece(piece) and piece.offset > 0 { fail :out_of_turn }
      return @reply<n>(format, header, [notice], none)
    }
  }

  @serve(ours, format, header, content)
}

// Whether a frame is part of the current exchange, or is a piece of a newer one's estimator.
spec fn FramedResponder.serves(self, heard: Frame) -> Bool {
  :initiator(number) = heard.header.role else return false
  if @last_exchange is some(last) and number <= last {
    return number == last and @serving?.seed == heard.header.seed
  }

  heard.header.step == 0 and heard.content is :piece(_) | :probe(_)
}

// `number` is that of the frame's exchange.
fn FramedResponder.belonging(self, number: u64, header: Header, content: Content) -> Belonging {
  if @serving is some(request) and request.seed == header.seed and @last_exchange == number {
    return request.belonging(header.step)
  }

  if header.step > 0 { return :unserved(:forgotten) }
  if @last_exchange is some(last) and number <= last { return :unserved(:too_low(last)) }

  // Only a piece of an estimator may end the exchange in progress, so we ask for one.
  if content is :wanted(_, _) {
    return :unserved(:wanted(none_heard.heard, none_heard.lacking))
  }

  :newer
}

// The same, for a frame of this request's exchange.
fn Request.belonging(self, step: Size) -> Belonging {
  if step < @step { return :overtaken }
  if step == @step { return :current }

  // Unless we answered the request before that one, it was answered before a restart.
  if step - 1 == @step and @stage is :answered(_, _) { :newer } else { :unserved(:forgotten) }
}

// Acts on a frame of the request that's being served.
fn FramedResponder.serve<n>(
  edit self,
  ours: Inventory<n>,
  format: Format,
  header: Header,
  take content: Content,
) -> FramedReply<n> {
  require n > 0

  edit request = @serving else panic("the frame's request is being served")
  var found: Difference<n>? = none
  contents: List<Content> = match request.hear(header.turn, content) {
    :nothing => []
    :first_answer(bytes) => {
      Reply { message, difference } = @responder.receive(ours, bytes)
      found = difference
      request.stage = :answered(message, no_turn)
      request.contents_for(format, none_heard)
    }
    :reply(needs) => request.contents_for(format, needs)
  }

  @reply(format, Header { ..header, turn: request.turn }, contents, found)
}

// Keeps any piece that the frame has. It's refused if it neither has one that we're waiting for,
// nor asks for a reply.
fn Request.hear(edit self, turn: Turn, take content: Content) -> Due {
  // Each turn is answered once, so an echo can't have pieces sent again.
  var due = if frame.is_after(turn, @turn) { asked_by(content) } else { Due.nothing }
  if content is :piece(piece) | :probe(piece) and edit @stage is :hearing(assembly) {
    if assembly.add(@seed, turn, piece) is some(whole) { due = :first_answer(whole) }
  } else if due is :nothing {
    fail Refusal.out_of_turn
  }

  @turn = max(@turn, turn)
  due
}

fn asked_by(content: Content) -> Due {
  match content {
    :wanted(heard, lacking) => :reply(Needs { heard, lacking })

    // The initiator stops probing once it has heard any of the answer.
    :probe(_) => :reply(none_heard)
    :piece(_) | :too_low(_) | :forgotten => :nothing
  }
}

// Returns what we lack of the request, or else the pieces of the answer that the initiator needs.
fn Request.contents_for(edit self, format: Format, needs: Needs) -> List<Content> {
  match edit @stage {
    :hearing(assembly) => [:wanted(assembly.heard, assembly.lacking(format.frame_size))]
    :answered(message, sent_in) => {
      cut = Cut { message, piece_size: format.piece_size(@step, message.size) }

      // If it has heard none of the last lot, they may be on their way, or the link may be dead.
      if needs.heard < sent_in { return [:piece(cut.first_piece(needs.lacking))] }
      sent_in = @turn
      cut.pieces(needs.lacking).map(piece => Content.piece(piece))
    }
  }
}

fn FramedResponder.reply<n>(
  self,
  format: Format,
  asked: Header,
  contents: [Content],
  take difference: Difference<n>?,
) -> FramedReply<n> {
  header = Header { ..asked, sender: @responder.station, role: :responder(@responder.nonce) }
  FramedReply {
    frames: contents.map(content => format.encode(Frame { header, content })),
    difference,
  }
}
