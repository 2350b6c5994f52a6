// The station that answers. It only ever speaks in reply, and answers a repeated request again, so
// it needs no timers.

must only panic explicitly

import splitmix
import ./difference { Difference }
import ./envelope
import ./exchange { Exchange }
import ./iblt { Table }
import ./inventory { Inventory }
import ./message { Body, Message }
import ./refusal { Refusal }
import ./sizing { Width }
import ./station { Station }

// Serves one other station, for any number of exchanges, and remembers only the newest.
// `serving` is that exchange, unless it was from before a restart.
pub type Responder {
  internal readonly station: Station,
  internal readonly nonce: u64,
  pub readonly last_exchange: u64?,
  serving: Exchange?,
  stage: Stage,
}
  claim (@serving is none) == (@stage is :idle)
  claim if @serving is some(exchange) {
    exchange.number == @last_exchange and exchange.responder_nonce == @nonce
  }

// Once it has said that its inventory `changed`, the initiator may have given up, so that's final.
type Stage = idle | offered(attempt: u64, width: Width) | changed | finished

// `message` is to be sent back. Just one reply in an exchange has a `difference`.
pub data Reply<n> { message: List<u8>, difference: Difference<n>? }

// `station` is our own name, and `nonce` is 8 random bytes, drawn for this call alone. After a
// restart, pass the old Responder's `last_exchange`, so that late requests don't get tables.
pub fn Responder.new(station: Station, nonce: [u8], last_exchange: u64? = none) -> Responder {
  require nonce.size == 8

  claim result.station == station and result.last_exchange == last_exchange
  claim result.nonce == nonce.load_le64(0) and result.stage is :idle

  Responder { station, nonce: nonce.load_le64(0), last_exchange, serving: none, stage: :idle }
}

// Answers a message from an Initiator. If it's refused, send nothing and go on listening.
pub fn Responder.receive<n>(edit self, ours: Inventory<n>, bytes: [u8]) -> Reply<n> fails Refusal {
  require n > 0

  claim if not envelope.is_intact(bytes) { fails Refusal.garbled }
  claim if fails { identical(self, old self) }
  claim if succeeds and result.difference is some(found) {
    message.decode<n>(bytes).digest() is some(digest) and found.is_confirmed(ours, digest)
  }

  // A station never acts on its own echo, which would reconcile it with itself.
  claim @station == old @station
  claim if message.is_from(bytes, @station) { fails }
  claim if succeeds { message.is_from(result.message, @station) }

  // The only digest that it ever sends is its own inventory's.
  spec is_served = succeeds and (old self).serves(message.decode<n>(bytes))
  claim if succeeds {
    message.carries(
      result.message,
      if is_served and @stage is :offered(_, _) { ours.digest() } else { none },
    )
  }

  // Old exchanges stay closed, and don't disturb the current one.
  claim if is_served { @last_exchange == message.decode<n>(bytes).exchange.number }
  claim if not is_served { identical(self, old self) }
  claim if succeeds and not is_served { result.message.size <= 100 and result.difference is none }

  // A reply names the request's exchange, and a table has our nonce.
  claim @nonce == old @nonce
  claim if succeeds {
    asked = message.decode<n>(bytes).exchange
    message.exchange_of(result.message) == if is_served { @serving } else { some(asked) }
      and message.exchange_of(result.message) is some(named)
      and named.number == asked.number
      and named.initiator_nonce == asked.initiator_nonce
  }

  // A difference comes from a report of the current exchange, against the inventory as it is now.
  claim if succeeds and result.difference is not none {
    heard = message.decode<n>(bytes)
    heard.exchange == old @serving
      and heard.body is :report(findings)
      and findings.basis == ours.digest()
  }

  // A receipt is only sent once the caller has had this exchange's difference.
  claim if succeeds {
    message.is_receipt(result.message) == (is_served and @stage is :finished)
  }

  claim if @serving != old @serving { @stage is :offered(0, _) }

  // Each exchange gives its difference just once, and not after it has said that it can't.
  claim if @last_exchange == old @last_exchange and old @stage is :changed | :finished {
    @stage == old @stage
  }

  claim if succeeds {
    (result.difference is not none) == (@stage is :finished and old @stage is not :finished)
  }

  // Until then, each reply is the table that the stage describes, and each new one is larger.
  claim if is_served and @stage is :offered(attempt, width) {
    @serving is some(served)
      and result.message == message.encode(Message {
        sender: @station,
        exchange: served,
        body: offering(ours, served, attempt, width),
      })
  }

  claim if is_served and message.decode<n>(bytes).body is :retry(wanted) {
    old @stage is :offered(was, old_width)
      and @stage is :offered(attempt, width)
      and attempt == wanted
      and if attempt == was {
        width == old_width
      } else {
        attempt == was + 1
          and (width > old_width or not sizing.is_table_smaller(width, ours.records))
      }
  }

  // No late copy can take it back to an earlier table, which would leave the next retry refused.
  claim if @last_exchange == old @last_exchange and old @stage is :offered(was, _) {
    @stage is :changed | :finished or (@stage is :offered(attempt, _) and attempt >= was)
  }

  Message { sender, exchange, body } = message.decode<n>(bytes)
  if sender == @station { fail :own_message }
  match (body, @stage) {
    (:estimator(sketch), stage) => {
      // This is the one request that's sent before our nonce is known.
      opened = Exchange { ..exchange, responder_nonce: @nonce }
      if opened == @serving {
        if stage is not :offered(0, _) { fail :out_of_turn }
      } else if @last_exchange is some(last) and exchange.number <= last {
        // We can't tell a late copy from a new exchange, but only a new one will act on this.
        return @say<n>(exchange, :too_low(last))
      }

      @offer(ours, opened, 0, sizing.first_width(sketch.compare(ours.records)))
    }
    (:retry(_) | :report(_), _) if exchange != @serving => @say<n>(exchange, :forgotten)
    (:retry(wanted), :offered(attempt, width)) if wanted == attempt => {
      @offer(ours, exchange, attempt, width)
    }
    (:retry(wanted), :offered(attempt, width)) if wanted > 0 and wanted - 1 == attempt => {
      // Growth stops at the inventory's own size, so no request can ask for more memory than that.
      can_grow = sizing.is_table_smaller(width, ours.records)
      @offer(ours, exchange, wanted, if can_grow { sizing.next_width(width) } else { width })
    }
    (:report(findings), :offered(_, _)) => {
      // The report only points at our records, so it could fit others that have taken their places.
      if findings.basis != ours.digest() {
        @stage = :changed
        return @say<n>(exchange, :changed)
      }

      found = findings.confirm(ours) else fail :unconfirmed
      @stage = :finished
      Reply { ..@say<n>(exchange, :receipt), difference: found }
    }
    (:report(_), :changed) => @say<n>(exchange, :changed)

    // The receipt was lost. The caller has had the difference, and may have acted on it.
    (:report(_), :finished) => @say<n>(exchange, :receipt)
    else => fail :out_of_turn
  }
}

pub spec fn Responder.own_nonce(self) -> u64 { @nonce }

// Whether its caller has been given a difference in the exchange of the initiator with this nonce.
pub spec fn Responder.has_finished_with(self, nonce: u64) -> Bool {
  @stage is :finished and @serving?.initiator_nonce == nonce
}

// Whether a request is part of the current exchange, or opens a newer one.
spec fn Responder.serves<n>(self, heard: Message<n>) -> Bool {
  if heard.body is not :estimator(_) { return heard.exchange == @serving }
  last = @last_exchange else return true
  heard.exchange.number > last
    or (heard.exchange.number == last
      and @serving?.initiator_nonce == heard.exchange.initiator_nonce)
}

fn Responder.offer<n>(
  edit self,
  ours: Inventory<n>,
  exchange: Exchange,
  attempt: u64,
  width: Width,
) -> Reply<n> {
  proved require exchange.responder_nonce == @nonce

  @last_exchange = exchange.number
  @serving = exchange
  @stage = :offered(attempt, width)
  @say(exchange, offering(ours, exchange, attempt, width))
}

fn Responder.say<n>(self, exchange: Exchange, take body: Body<n>) -> Reply<n> {
  Reply { message: message.encode(Message { sender: @station, exchange, body }), difference: none }
}

// Returns a table of our records, or the records themselves if that's no larger.
fn offering<n>(ours: Inventory<n>, exchange: Exchange, attempt: u64, width: Width) -> Body<n> {
  claim message.digest_of(result) == ours.digest()
  claim if sizing.is_table_smaller(width, ours.records) {
    result is :cells(number, _, contents)
      and number == attempt
      and contents.seed == table_seed(exchange, attempt)
      and contents.cells.size == iblt.bands * width
  } else {
    result is :everything(_, records) and records == ours
  }

  if not sizing.is_table_smaller(width, ours.records) { return :everything(ours.digest(), ours) }
  var contents = Table<n>.new(table_seed(exchange, attempt), width)
  contents.toggle_all(ours.records)
  :cells(attempt, ours.digest(), contents)
}

fn table_seed(exchange: Exchange, attempt: u64) -> u64 { splitmix.mix(exchange.seed()) ^ attempt }

// No two attempts in an exchange have the same seed.
pub proof fn seeds_are_fresh(exchange: Exchange, attempt: u64, other: u64) {
  claim if other != attempt { table_seed(exchange, other) != table_seed(exchange, attempt) }
}
