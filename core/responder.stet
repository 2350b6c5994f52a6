// The station that answers. It only ever speaks in reply, and answers a repeated request again, so
// it needs no timers.

must only panic explicitly

import splitmix
import ./difference { Difference }
import ./iblt { Table }
import ./inventory { Inventory }
import ./message { Body, Message }
import ./refusal { Refusal }
import ./sizing { Width }

// Serves one other station, for any number of exchanges, and remembers only the newest.
pub type Responder { pub readonly exchange: u64, stage: Stage }

type Stage = idle | offered(attempt: u64, width: Width) | finished

// `message` is to be sent back. Just one reply in an exchange has a `difference`.
pub data Reply<n> { message: List<u8>, difference: Difference<n>? }

// Exchanges before `first_exchange` are refused. After a restart, pass one more than the last
// `exchange`, so that late copies of its messages aren't taken for news.
pub fn Responder.new(first_exchange: u64 = 0) -> Responder {
  Responder { exchange: first_exchange, stage: :idle }
}

// Answers a message from an Initiator. If it's refused, send nothing and go on listening.
pub fn Responder.receive<n>(edit self, ours: Inventory<n>, bytes: [u8]) -> Reply<n> fails Refusal {
  require n > 0

  claim if not message.is_intact(bytes) { fails Refusal.garbled }
  claim if fails { identical(self, old self) }
  claim if succeeds and result.difference is some(found) {
    message.decode<n>(bytes).digest() is some(digest) and found.is_confirmed(ours, digest)
  }

  Message { exchange, body } = message.decode<n>(bytes)
  is_opening = exchange > @exchange and body is :estimator(_)
  if exchange != @exchange and not is_opening { fail :other_exchange(@exchange) }

  match (body, @stage) {
    (:estimator(sketch), stage) if is_opening or stage is :idle | :offered(0, _) => {
      @offer(ours, exchange, 0, sizing.first_width(sketch.compare(ours.records)))
    }
    (:retry(wanted), :offered(attempt, width)) if wanted == attempt => {
      @offer(ours, exchange, attempt, width)
    }
    (:retry(wanted), :offered(attempt, width)) if wanted > 0 and wanted - 1 == attempt => {
      // Growth stops at the inventory's own size, so no request can ask for more memory than that.
      can_grow = sizing.is_table_smaller(width, ours.records)
      @offer(ours, exchange, wanted, if can_grow { sizing.next_width(width) } else { width })
    }
    (:report(findings), :offered(_, _)) => {
      found = findings.confirm(ours) else fail :unconfirmed
      @stage = :finished
      Reply { message: message.encode<n>(Message { exchange, body: :receipt }), difference: found }
    }

    // The receipt was lost. The caller has had the difference, and may have acted on it.
    (:report(_), :finished) => {
      Reply { message: message.encode<n>(Message { exchange, body: :receipt }), difference: none }
    }
    else => fail :out_of_turn
  }
}

fn Responder.offer<n>(
  edit self,
  ours: Inventory<n>,
  exchange: u64,
  attempt: u64,
  width: Width,
) -> Reply<n> {
  @exchange = exchange
  @stage = :offered(attempt, width)
  body: Body<n> = if sizing.is_table_smaller(width, ours.records) {
    var contents = Table<n>.new(splitmix.mix(exchange) ^ attempt, width)
    contents.toggle_all(ours.records)
    :cells(attempt, ours.digest(), contents)
  } else {
    :everything(ours.digest(), ours)
  }

  Reply { message: message.encode(Message { exchange, body }), difference: none }
}
