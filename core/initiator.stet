// The station that starts an exchange, and decodes the table. It has one request at a time, which
// its caller sends until an answer is accepted.

must only panic explicitly

import ./difference { Difference }
import ./envelope
import ./estimator { Estimator }
import ./exchange { Exchange }
import ./iblt { Table }
import ./inventory { Digest, Inventory }
import ./message { Body, Message }
import ./obstacle { Obstacle }
import ./refusal { Refusal }
import ./report { Report }
import ./station { Station }

// One side of one exchange. `request` is the message to send next, or none once the exchange has
// finished or failed.
pub type Initiator {
  internal readonly station: Station,
  internal readonly exchange: Exchange,
  stage: Stage,
  pub readonly request: List<u8>?,
}
  claim if @request is some(bytes) {
    message.is_from(bytes, @station) and message.exchange_of(bytes) == @exchange
  }

type Stage = awaiting_table(attempt: u64) | awaiting_receipt | over

// What an answer led to. After `renumbered` and `stalled` nothing is known yet, and the request is
// for a first table or a larger one. After `reconciled` it tells the other station, and `finished`
// means that it has heard. After `failed` there's no request, and the exchange never will finish.
pub type Progress<n> =
  | renumbered
  | stalled
  | reconciled(Difference<n>)
  | finished
  | failed(Obstacle)

// `station` is our own name, and `nonce` is 8 random bytes, drawn for this call alone. Any number
// will do for `exchange`, but unless it's above the last one's `number`, it costs a second
// estimator.
pub fn Initiator.new<n>(
  station: Station,
  ours: Inventory<n>,
  exchange: u64,
  nonce: [u8],
) -> Initiator {
  require nonce.size == 8

  claim result.station == station
  claim result.exchange == Exchange { number: exchange, initiator_nonce: nonce.load_le64(0) }

  opening = Exchange { number: exchange, initiator_nonce: nonce.load_le64(0) }
  request = estimator_request(station, ours, opening)
  Initiator { station, exchange: opening, stage: :awaiting_table(0), request }
}

fn estimator_request<n>(sender: Station, ours: Inventory<n>, exchange: Exchange) -> List<u8> {
  body: Body<n> = :estimator(Estimator.of(exchange.seed(), ours.records))
  message.encode(Message { sender, exchange, body })
}

// The exchange's number, which goes up if the other station finds it too low.
pub fn Initiator.number(self) -> u64 { @exchange.number }

pub spec fn Initiator.own_nonce(self) -> u64 { @exchange.initiator_nonce }

// Acts on an answer from a Responder. If it's refused, the request still stands.
pub fn Initiator.receive<n>(edit self, ours: Inventory<n>, bytes: [u8]) -> Progress<n>
    fails Refusal {
  require n > 0

  claim if not envelope.is_intact(bytes) { fails Refusal.garbled }
  claim if fails { identical(self, old self) }
  claim if succeeds and result is :reconciled(found) {
    message.decode<n>(bytes).digest() is some(digest) and found.is_confirmed(ours, digest)
  }

  // A station never acts on its own echo, which would reconcile it with itself.
  claim @station == old @station
  claim if message.is_from(bytes, @station) { fails }

  // The report has its own inventory's digest.
  claim if succeeds and result is :reconciled(_) {
    @request is some(request) and message.carries(request, ours.digest())
  }

  // Its basis is the digest that the difference was confirmed by.
  claim if succeeds and result is :reconciled(_) {
    message.decode<n>(bytes).digest() is some(digest)
      and @request is some(request)
      and message.basis_of(request) == digest[..]
  }

  // Only this exchange's messages count, and it gives its difference just once.
  claim @exchange.initiator_nonce == old @exchange.initiator_nonce
  claim if succeeds {
    (old @exchange).is_answered_by(message.decode<n>(bytes).exchange)
  }

  claim if succeeds and result is :stalled | :reconciled(_) {
    @exchange == message.decode<n>(bytes).exchange
  }

  claim if succeeds {
    match result {
      :renumbered => old @stage is :awaiting_table(0)
        and @stage is :awaiting_table(0)
        and message.decode<n>(bytes).body is :too_low(last)
        and @number() == last + 1
        and @number() > (old self).number()
        and @request == estimator_request(@station, ours, @exchange)
      :stalled => old @stage is :awaiting_table(was)
        and @stage is :awaiting_table(attempt)
        and attempt == was + 1
        and @request == message.encode<n>(Message {
          sender: @station,
          exchange: @exchange,
          body: :retry(attempt),
        })
      :reconciled(_) => old @stage is :awaiting_table(_) and @stage is :awaiting_receipt
      :finished => old @stage is :awaiting_receipt and @stage is :over and @request is none
      :failed(_) => old @stage is not :over and @stage is :over and @request is none
    }
  }

  // It never stops asking until the other station has said that it heard, or why it can't go on.
  claim if succeeds and result is :finished { message.decode<n>(bytes).body is :receipt }
  claim if succeeds and result is :failed(obstacle) {
    body = message.decode<n>(bytes).body
    match obstacle {
      :inventory_changed => body is :changed
      :forgotten => body is :forgotten
      :out_of_numbers => body is :too_low(last) and last == u64.max_value()
    }
  }

  Message { sender, exchange, body } = message.decode<n>(bytes)
  if sender == @station { fail :own_message }
  if not @exchange.is_answered_by(exchange) { fail :other_exchange(@exchange.number) }
  match take (body, @stage) {
    (:cells(attempt, digest, contents), :awaiting_table(wanted)) if attempt == wanted => {
      // A wrong digest means that some cell passed for a single record, so that's a stall too.
      if subtract_and_confirm(ours, contents, digest) is some(found) {
        return @report(exchange, ours, found, digest)
      }

      next = attempt.checked_add(1) else panic("2^64 tables have stalled")
      @ask<n>(exchange, :retry(next), :awaiting_table(next))
      :stalled
    }
    (:everything(digest, theirs), :awaiting_table(_)) => {
      differing = ours.symmetric_difference(theirs)
      found = difference.confirm(ours, differing, digest) else fail :unconfirmed
      @report(exchange, ours, found, digest)
    }
    (:too_low(last), :awaiting_table(0)) if last >= exchange.number => {
      @exchange.number = last.checked_add(1) else return @end<n>(:failed(:out_of_numbers))
      @request = estimator_request(@station, ours, @exchange)
      :renumbered
    }
    (:receipt, :awaiting_receipt) => @end<n>(:finished)
    (:changed, :awaiting_receipt) => @end<n>(:failed(:inventory_changed))
    (:forgotten, :awaiting_table(_) | :awaiting_receipt) => @end<n>(:failed(:forgotten))
    else => fail :out_of_turn
  }
}

fn subtract_and_confirm<n>(
  ours: Inventory<n>,
  take theirs: Table<n>,
  digest: Digest,
) -> Difference<n>? {
  theirs.toggle_all(ours.records)
  difference.confirm(ours, Inventory.of(try theirs.peel()), digest)
}

fn Initiator.report<n>(
  edit self,
  exchange: Exchange,
  ours: Inventory<n>,
  take found: Difference<n>,
  basis: Digest,
) -> Progress<n> {
  @ask(exchange, :report(Report.of(ours, found, basis)), :awaiting_receipt)
  :reconciled(found)
}

fn Initiator.ask<n>(edit self, exchange: Exchange, take body: Body<n>, stage: Stage) {
  @request = message.encode(Message { sender: @station, exchange, body })
  @exchange = exchange
  @stage = stage
}

fn Initiator.end<n>(edit self, take ending: Progress<n>) -> Progress<n> {
  @request = none
  @stage = :over
  ending
}
