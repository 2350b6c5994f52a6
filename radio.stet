// A simulated radio, for trying an exchange and seeing what it would cost.

pub module

import random
import ./core/framed_initiator { FramedInitiator }
import ./core/framed_responder { FramedResponder }
import ./core/initiator { Initiator }
import ./core/responder { Responder }
import ./reconcile {
  Difference, FrameTooSmall, FramedReply, Inventory, Obstacle, Progress, Refusal,
}

pub type Chance = F64 where 0.0 <= it <= 1.0

// The chance, for each message or frame, that it's lost, that it's garbled, and that an earlier one
// from either station is heard again after it. `bit_flip` is the chance for each of its bits.
pub data Weather {
  loss: Chance = 0.0,
  garbling: Chance = 0.0,
  echo: Chance = 0.0,
  bit_flip: Chance = 0.0,
}

// `bytes_sent` and `turns` count both directions, and what was lost. A turn is all that a station
// sends before it listens again. Each responder is kept from one exchange to the next, as a real
// one is. `framed` isn't made until it's first needed, since drawing its nonce any sooner would
// change the faults that a seed gives.
pub type Radio {
  weather: Weather,
  rng: random.Rng,
  responder: Responder,
  framed: FramedResponder? = none,
  history: List<List<u8>> = [],
  pub readonly bytes_sent: Int = 0,
  pub readonly turns: Int = 0,
}

// What each station was told, how many tables stalled, and how many messages or frames were
// refused.
pub data Outcome<n> {
  initiator: Difference<n>,
  responder: Difference<n>,
  stalls: Int,
  refusals: Int,
}

pub data GaveUp { requests: Size }

GaveUp is Shown {
  fn text(self) -> LogLine { "the exchange wasn't finished after {@requests} requests" }
}

// The same seed gives the same faults.
pub fn Radio.new(weather: Weather = Weather {}, seed: u64 = 0) -> Radio {
  var rng = random.new(seed)
  responder = Responder.new(:south, rng.bytes(8))
  Radio { weather, rng, responder }
}

// Sends a message, and returns what the other station hears.
pub fn Radio.carry(edit self, message: [u8]) -> List<List<u8>> { @send(copy message) }

// It takes the message, so that a run needn't copy one to keep it in the history.
fn Radio.send(edit self, take message: List<u8>) -> List<List<u8>> {
  var heard = List<List<u8>>()
  if not @rng.chance(@weather.loss) {
    is_garbled = @rng.chance(@weather.garbling)
    heard.push(if is_garbled { garble(edit @rng, message) } else { copy message })
  }

  if @rng.chance(@weather.echo) and @rng.choice(@history) is some(echo) { heard.push(echo) }
  for edit bytes in heard { flip_bits(edit @rng, edit bytes, @weather.bit_flip) }
  @bytes_sent += message.size
  @history.push(message)
  heard
}

// Sends a turn's message or frames, and returns what the other station hears.
fn Radio.carry_turn(edit self, take frames: List<List<u8>>) -> List<List<u8>> {
  if not frames.is_empty() { @turns += 1 }
  var heard = List<List<u8>>()
  for frame in take frames { heard.append(@send(frame)) }
  heard
}

// It draws the distance to each bit that's flipped, which is much faster than a draw for every bit.
fn flip_bits(edit rng: random.Rng, edit bytes: [u8], chance: Chance) {
  if 1.0 - chance == 1.0 { return }
  var bit = 0
  while bit < 8 * bytes.size {
    distance = (1.0 - rng.float()).ln() / (1.0 - chance).ln()
    bit += distance.floor().to_int(0, 8 * bytes.size - bit - 1) else return
    bytes[bit / 8] ^= u8(1) << (bit % 8)
    bit += 1
  }
}

// Flips a bit, drowns up to 64 bytes in static, or cuts the message short.
fn garble(edit rng: random.Rng, message: [u8]) -> List<u8> {
  var bytes = copy message
  if bytes.is_empty() { return bytes }
  at = rng.below(bytes.size)
  match rng.below(3) {
    0 => bytes[at] ^= u8(1) << rng.below(8)
    1 => for i in at..min(at + 64, bytes.size) { bytes[i] = u8.wrap(rng.next()) }
    else => bytes.truncate(at)
  }

  bytes
}

// Runs a whole exchange, sending each request again until it's answered. Anything that the radio
// has carried may be echoed. If that makes the responder forget the exchange, a new one is started.
pub fn Radio.reconcile<n>(
  edit self,
  initiator_has: Inventory<n>,
  responder_has: Inventory<n>,
  exchange: u64,
  max_requests: Size = 100,
) -> Outcome<n> fails GaveUp | Obstacle {
  require n > 0

  initiator = Initiator.new(:north, initiator_has, exchange, @rng.bytes(8))
  var responder = @responder
  told = @run(initiator, edit responder, initiator_has, responder_has, max_requests)
  @responder = responder
  told.outcome(max_requests)
}

// Does the same in frames. Each of the initiator's turns counts as a request, and it times out
// whenever it has heard all that's coming and has nothing to send.
pub fn Radio.reconcile_in_frames<n>(
  edit self,
  initiator_has: Inventory<n>,
  responder_has: Inventory<n>,
  exchange: u64,
  initiator_frame_size: Int = 256,
  responder_frame_size: Int = 256,
  max_requests: Size = 100_000,
) -> Outcome<n> fails GaveUp | Obstacle | FrameTooSmall {
  require n > 0

  initiator =
    FramedInitiator.new(:north, initiator_has, exchange, @rng.bytes(8), initiator_frame_size)
  if edit @framed is some(kept) { kept.set_frame_size(responder_frame_size) }
  var responder =
    @framed.take() else FramedResponder.new(:south, @rng.bytes(8), responder_frame_size)
  told = @run(initiator, edit responder, initiator_has, responder_has, max_requests)
  @framed = responder
  told.outcome(max_requests)
}

// Carries turns until the exchange is over, or the requests have run out. It doesn't fail for
// either, so that its caller can first put the responder back.
fn Radio.run<n, N: North, S: South>(
  edit self,
  take north: N,
  edit south: S,
  north_has: Inventory<n>,
  south_has: Inventory<n>,
  max_requests: Size,
) -> Told<n> {
  require n > 0

  var told = Told<n> {}
  for _ in 0..max_requests {
    if told.is_finished { break }
    var answers = List<List<u8>>()
    for heard in @carry_turn(north.speak()) {
      reply = south.answer(south_has, heard) catch _ {
        told.refusals += 1
        continue
      }

      if reply.difference is some(found) { told.responder = found }
      answers.append(reply.frames)
    }

    for heard in @carry_turn(answers) {
      progress = north.hear(north_has, heard) catch _ {
        told.refusals += 1
        continue
      }

      match take progress else continue {
        :renumbered => {}
        :stalled => told.stalls += 1
        :reconciled(found) => told.initiator = found
        :finished => told.is_finished = true
        :failed(:forgotten) => north.start_again(north_has, @rng.bytes(8))
        :failed(obstacle) => return Told { ..told, obstacle }
      }
    }
  }

  told
}

// What a run needs of each station. To a run, a whole message is a turn of one frame.
trait North {
  type Failure
  speak(edit self) -> List<List<u8>>
  hear<n>(edit self, ours: Inventory<n>, bytes: [u8]) -> Progress<n>? fails Refusal
  start_again<n>(edit self, ours: Inventory<n>, nonce: [u8]) fails Self.Failure
}

trait South {
  answer<n>(edit self, ours: Inventory<n>, bytes: [u8]) -> FramedReply<n> fails Refusal
}

Initiator is North {
  fn speak(edit self) -> List<List<u8>> { [@request else return []] }

  fn hear<n>(edit self, ours: Inventory<n>, bytes: [u8]) -> Progress<n>? { @receive(ours, bytes) }

  fn start_again<n>(edit self, ours: Inventory<n>, nonce: [u8]) {
    self = Initiator.new(:north, ours, @number(), nonce)
  }
}

Responder is South {
  fn answer<n>(edit self, ours: Inventory<n>, bytes: [u8]) -> FramedReply<n> {
    reply = @receive(ours, bytes)
    FramedReply { frames: [reply.message], difference: reply.difference }
  }
}

FramedInitiator is North {
  fn speak(edit self) -> List<List<u8>> {
    @time_out()
    @take_frames()
  }

  fn hear<n>(edit self, ours: Inventory<n>, bytes: [u8]) -> Progress<n>? { @receive(ours, bytes) }

  fn start_again<n>(edit self, ours: Inventory<n>, nonce: [u8]) fails FrameTooSmall {
    self = FramedInitiator.new(:north, ours, @number(), nonce, @frame_size())
  }
}

FramedResponder is South {
  fn answer<n>(edit self, ours: Inventory<n>, bytes: [u8]) -> FramedReply<n> {
    @receive(ours, bytes)
  }
}

// What the stations have been told so far in a run.
type Told<n> {
  initiator: Difference<n>? = none,
  responder: Difference<n>? = none,
  is_finished: Bool = false,
  obstacle: Obstacle? = none,
  stalls: Int = 0,
  refusals: Int = 0,
}

fn Told.outcome(take self, max_requests: Size) -> Outcome<n> {
  if @obstacle is some(obstacle) { fail obstacle }
  if not @is_finished { fail GaveUp { requests: max_requests } }
  Outcome {
    initiator: @initiator else panic("the initiator finished without a difference"),
    responder: @responder else panic("the responder sent a receipt without a difference"),
    stalls: @stalls,
    refusals: @refusals,
  }
}
