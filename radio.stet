// A simulated radio, for trying an exchange and seeing what it would cost.

pub module

import random
import ./reconcile { Difference, Initiator, Inventory, Obstacle, Responder }

pub type Chance = F64 where 0.0 <= it <= 1.0

// The chance, for each message, that it's lost, that it's garbled, and that an earlier one from
// either station is heard again after it.
pub data Weather { loss: Chance = 0.0, garbling: Chance = 0.0, echo: Chance = 0.0 }

// `bytes_sent` counts both directions, and messages that were lost.
pub type Radio {
  weather: Weather,
  rng: random.Rng,
  history: List<Sent> = [],
  pub readonly bytes_sent: Int = 0,
}

// `exchange` is only known for the messages that `reconcile` sent.
data Sent { exchange: u64?, message: List<u8> }

// What each station was told, how many tables stalled, and how many messages were refused.
pub data Outcome<n> {
  initiator: Difference<n>,
  responder: Difference<n>,
  stalls: Int,
  refusals: Int,
}

pub data GaveUp { requests: Size }

GaveUp is Shown {
  fn text(self) -> LogLine { "the exchange wasn't finished after {@requests} requests" }
}

// The same seed gives the same faults.
pub fn Radio.new(weather: Weather = Weather {}, seed: u64 = 0) -> Radio {
  Radio { weather, rng: random.new(seed) }
}

// Sends a message, and returns what the other station hears.
pub fn Radio.carry(edit self, message: [u8]) -> List<List<u8>> { @send(none, message) }

fn Radio.send(edit self, exchange: u64?, message: [u8]) -> List<List<u8>> {
  var heard = List<List<u8>>()
  if not @rng.chance(@weather.loss) {
    is_garbled = @rng.chance(@weather.garbling)
    heard.push(if is_garbled { garble(edit @rng, message) } else { copy message })
  }

  if @rng.chance(@weather.echo) and @rng.choice(@history) is some(echo) { heard.push(echo.message) }
  @history.push(Sent { exchange, message })
  @bytes_sent += message.size
  heard
}

// Flips a bit, drowns up to 64 bytes in static, or cuts the message short.
fn garble(edit rng: random.Rng, message: [u8]) -> List<u8> {
  var bytes = copy message
  if bytes.is_empty() { return bytes }
  at = rng.below(bytes.size)
  match rng.below(3) {
    0 => bytes[at] ^= u8(1) << rng.below(8)
    1 => for i in at..min(at + 64, bytes.size) { bytes[i] = u8.wrap(rng.next()) }
    else => bytes.truncate(at)
  }

  bytes
}

// Runs a whole exchange, sending each request again until it's answered. Any number will do, and
// the messages of earlier runs with lower ones may be echoed.
pub fn Radio.reconcile<n>(
  edit self,
  initiator_has: Inventory<n>,
  responder_has: Inventory<n>,
  exchange: u64,
  max_requests: Size = 100,
) -> Outcome<n> fails GaveUp | Obstacle {
  require n > 0

  // These are new stations, which can only tell that a message is old by its lower number.
  @history.retain(sent => sent.exchange is some(earlier) and earlier < exchange)

  var initiator = Initiator.new(:north, initiator_has, exchange, @rng.bytes(8))
  var responder = Responder.new(:south, @rng.bytes(8), last_exchange: exchange.checked_sub(1))
  var at_initiator: Difference<n>? = none, at_responder: Difference<n>? = none
  var stalls = 0, refusals = 0
  for _ in 0..max_requests {
    request = initiator.request else break
    var answers = List<List<u8>>()
    for heard in @send(exchange, request) {
      reply = responder.receive(responder_has, heard) catch _ {
        refusals += 1
        continue
      }

      if reply.difference is some(found) { at_responder = found }
      answers.append(@send(exchange, reply.message))
    }

    for heard in answers {
      progress = initiator.receive(initiator_has, heard) catch _ {
        refusals += 1
        continue
      }

      match progress {
        :stalled => stalls += 1
        :reconciled(found) => at_initiator = found
        :renumbered | :finished => {}
        :failed(obstacle) => fail obstacle
      }
    }
  }

  if initiator.request is not none { fail GaveUp { requests: max_requests } }
  Outcome {
    initiator: at_initiator else panic("the initiator finished without a difference"),
    responder: at_responder else panic("the responder sent a receipt without a difference"),
    stalls,
    refusals,
  }
}
