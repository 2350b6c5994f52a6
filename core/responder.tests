import ./estimator { Estimator }
import ./report { Report }
import ../tests/numbered { no_records, records }

const our_stock = records<8>(0, 299)
const their_stock = records<8>(0, 289)

fn ask(edit responder: Responder, number: u64, body: Body<8>) -> Reply<8> {
  responder_nonce = if body is :estimator(_) { none } else { some(responder.nonce) }
  exchange = Exchange { number, initiator_nonce: 1, responder_nonce }
  responder.receive(our_stock, message.encode(Message { sender: :north, exchange, body }))
}

fn opening() -> Body<8> { :estimator(Estimator.of(1, their_stock.records)) }

fn report_of(gaps: [u64]) -> Body<8> {
  :report(Report {
    digest: their_stock.digest(),
    basis: our_stock.digest(),
    records: no_records<8>(),
    gaps: copy gaps,
  })
}

fn true_report() -> Body<8> { report_of([290, 0, 0, 0, 0, 0, 0, 0, 0, 0]) }

fn body_of(reply: Reply<8>) -> Body<8> { message.decode<8>(reply.message).body }

test "each retry gets a larger table with a new seed, until the records are smaller" {
  var responder = Responder.new(:south, Random.bytes(8)), sizes = List<Int>(), seeds = Set<u64>()
  var body = body_of(ask(edit responder, 5, opening()))
  while body is :cells(attempt, digest, contents) {
    expect attempt == u64(sizes.size) and digest == our_stock.digest()
    sizes.push(contents.cells.size)
    seeds.add(contents.seed)
    body = body_of(ask(edit responder, 5, :retry(u64(sizes.size))))
  }

  expect sizes == [28, 44, 68, 104, 160] and seeds.size == 5
  expect body == :everything(our_stock.digest(), our_stock)

  // However often it's asked, it goes no larger.
  for attempt in 6..200 {
    expect body_of(ask(edit responder, 5, :retry(u64(attempt)))) == body
  }
}

test "a repeated request gets the same answer, but an overtaken one gets none" {
  var responder = Responder.new(:south, Random.bytes(8))
  first = ask(edit responder, 5, opening()).message
  expect ask(edit responder, 5, opening()).message == first
  second = ask(edit responder, 5, :retry(1)).message
  expect ask(edit responder, 5, :retry(1)).message == second
  expect ask(edit responder, 5, opening()) fails :out_of_turn
  expect ask(edit responder, 5, :retry(each(0, 3, u64.max_value()))) fails :out_of_turn
  expect responder.receive(our_stock, second) fails :own_message
  expect ask(edit responder, 5, message.decode<8>(second).body) fails :out_of_turn
}

test "a report gives the difference once, and a receipt each time" {
  var responder = Responder.new(:south, Random.bytes(8))
  _ = ask(edit responder, 5, opening())
  expect ask(edit responder, 5, report_of([290])) fails :unconfirmed
  first = ask(edit responder, 5, true_report())
  expect first.difference?.missing_there == records<8>(290, 299)
  expect first.difference?.missing_here == no_records<8>()
  again = ask(edit responder, 5, true_report())
  expect again.difference is none and body_of(first) == :receipt and body_of(again) == :receipt
}

test "only an estimator starts an exchange, and only a newer one" {
  var responder = Responder.new(:south, Random.bytes(8))
  expect body_of(ask(edit responder, 0, true_report())) == :forgotten
  _ = ask(edit responder, 0, opening())
  expect body_of(ask(edit responder, 1, true_report())) == :forgotten
  _ = ask(edit responder, 1, opening())
  expect body_of(ask(edit responder, 0, opening())) == :too_low(1)
  expect body_of(ask(edit responder, 0, true_report())) == :forgotten
  expect ask(edit responder, 1, true_report()).difference is not none
  expect ask(edit responder, 1, opening()) fails :out_of_turn
}

test "a station that has restarted doesn't reopen old exchanges" {
  var responder = Responder.new(:south, Random.bytes(8), last_exchange: 5)
  expect body_of(ask(edit responder, each(4, 5), opening())) == :too_low(5)
  expect body_of(ask(edit responder, 5, each(:retry(1), true_report()))) == :forgotten
  expect body_of(ask(edit responder, each(6, 7), opening())) is :cells(0, _, _)
}

fn seed_of(reply: Reply<8>) -> u64 {
  :cells(_, _, contents) = body_of(reply) else panic("it isn't a table")
  contents.seed
}

test "no two tables have the same seed, in one exchange or in different ones" {
  exchanges = Set.of(List.filled_by(20, i => u64(i)) + List.filled_by(64, bit => u64(1) << bit))
  var responder = Responder.new(:south, Random.bytes(8)), seeds = Set<u64>()
  for exchange in exchanges {
    for request in [opening(), :retry(1), :retry(2)] {
      seeds.add(seed_of(ask(edit responder, exchange, request)))
    }
  }

  expect seeds.size == 3 * exchanges.size
}

// Restarts a station as Responder.new says to.
fn restarted(responder: Responder) -> Responder {
  Responder.new(:south, Random.bytes(8), responder.last_exchange)
}

test "restarts with no exchange between them don't shut the next one out" {
  var responder = Responder.new(:south, Random.bytes(8))
  _ = ask(edit responder, 5, opening())
  for _ in 0..2 { responder = restarted(responder) }
  expect body_of(ask(edit responder, 6, opening())) is :cells(0, _, _)
}

type Number = u64 where it < 4
type Event = restart | open(Number) | open_largest
type Events = List<Event> where it.size <= 20

test "however often it restarts, a newer exchange is served, and one that's over is too low" (
  events: Events,
) {
  var responder = Responder.new(:south, Random.bytes(8)), served = List<u64>(), current: u64? = none
  for event in events {
    exchange: u64 = match event {
      :open(number) => number
      :open_largest => u64.max_value()
      :restart => {
        responder = restarted(responder)
        current = none
        continue
      }
    }

    if current == exchange or served.all(earlier => earlier < exchange) {
      expect body_of(ask(edit responder, exchange, opening())) is :cells(0, _, _)
      served.push(exchange)
      current = exchange
    } else {
      expect body_of(ask(edit responder, exchange, opening())) is :too_low(last)
        and last == served.max()
    }
  }
}
