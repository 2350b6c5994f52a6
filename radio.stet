// A simulated radio, for trying an exchange and seeing what it would cost.

pub module

import random
import ./reconcile { Difference, Initiator, Inventory, Obstacle, Responder }

pub type Chance = F64 where 0.0 <= it <= 1.0

// The chance, for each message, that it's lost, that it's garbled, and that an earlier one from
// either station is heard again after it.
pub data Weather { loss: Chance = 0.0, garbling: Chance = 0.0, echo: Chance = 0.0 }

// `bytes_sent` counts both directions, and messages that were lost. The responder is kept from one
// exchange to the next, as a real one is.
pub type Radio {
  weather: Weather,
  rng: random.Rng,
  responder: Responder,
  history: List<List<u8>> = [],
  pub readonly bytes_sent: Int = 0,
}

// What each station was told, how many tables stalled, and how many messages were refused.
pub data Outcome<n> {
  initiator: Difference<n>,
  responder: Difference<n>,
  stalls: Int,
  refusals: Int,
}

pub data GaveUp { requests: Size }

GaveUp is Shown {
  fn text(self) -> LogLine { "the exchange wasn't finished after {@requests} requests" }
}

// The same seed gives the same faults.
pub fn Radio.new(weather: Weather = Weather {}, seed: u64 = 0) -> Radio {
  var rng = random.new(seed)
  responder = Responder.new(:south, rng.bytes(8))
  Radio { weather, rng, responder }
}

// Sends a message, and returns what the other station hears.
pub fn Radio.carry(edit self, message: [u8]) -> List<List<u8>> {
  var heard = List<List<u8>>()
  if not @rng.chance(@weather.loss) {
    is_garbled = @rng.chance(@weather.garbling)
    heard.push(if is_garbled { garble(edit @rng, message) } else { copy message })
  }

  if @rng.chance(@weather.echo) and @rng.choice(@history) is some(echo) { heard.push(echo) }
  @history.push(message)
  @bytes_sent += message.size
  heard
}

// Flips a bit, drowns up to 64 bytes in static, or cuts the message short.
fn garble(edit rng: random.Rng, message: [u8]) -> List<u8> {
  var bytes = copy message
  if bytes.is_empty() { return bytes }
  at = rng.below(bytes.size)
  match rng.below(3) {
    0 => bytes[at] ^= u8(1) << rng.below(8)
    1 => for i in at..min(at + 64, bytes.size) { bytes[i] = u8.wrap(rng.next()) }
    else => bytes.truncate(at)
  }

  bytes
}

// Runs a whole exchange, sending each request again until it's answered. Anything that the radio
// has carried may be echoed. If that makes the responder forget the exchange, a new one is started.
pub fn Radio.reconcile<n>(
  edit self,
  initiator_has: Inventory<n>,
  responder_has: Inventory<n>,
  exchange: u64,
  max_requests: Size = 100,
) -> Outcome<n> fails GaveUp | Obstacle {
  require n > 0

  var initiator = Initiator.new(:north, initiator_has, exchange, @rng.bytes(8))
  var at_initiator: Difference<n>? = none, at_responder: Difference<n>? = none
  var stalls = 0, refusals = 0
  for _ in 0..max_requests {
    request = initiator.request else break
    var answers = List<List<u8>>()
    for heard in @carry(request) {
      reply = @responder.receive(responder_has, heard) catch _ {
        refusals += 1
        continue
      }

      if reply.difference is some(found) { at_responder = found }
      answers.append(@carry(reply.message))
    }

    for heard in answers {
      progress = initiator.receive(initiator_has, heard) catch _ {
        refusals += 1
        continue
      }

      match progress {
        :stalled => stalls += 1
        :reconciled(found) => at_initiator = found
        :renumbered | :finished => {}
        :failed(:forgotten) => {
          initiator = Initiator.new(:north, initiator_has, initiator.number(), @rng.bytes(8))
        }
        :failed(obstacle) => fail obstacle
      }
    }
  }

  if initiator.request is not none { fail GaveUp { requests: max_requests } }
  Outcome {
    initiator: at_initiator else panic("the initiator finished without a difference"),
    responder: at_responder else panic("the responder sent a receipt without a difference"),
    stalls,
    refusals,
  }
}
