// Any history of numbers, restarts and recounts, in which any message is lost or heard at any time.

import reconcile { Inventory }
import ./pair { Pair, Sent }
import ./numbered { records }

// With so few numbers, they're often repeated or out of order.
type Number = u64 where it < 3

// A change to or from `many` stalls a table that was sized before it, and `few` are sent whole,
// though in more bytes than a short answer has.
type Stock = common | one_more | another | many | few

fn Stock.inventory(self) -> Inventory<8> {
  match self {
    :common => records(1, 60)
    :one_more => records(1, 61)
    :another => records<8>(1, 60).union(records(999, 999))
    :many => records(1, 80)
    :few => records(1, 6)
  }
}

type Step =
  | start(Number)
  | run(Number)
  | take_turn
  | lose_request
  | lose_answer
  | echo_to_north(back: u8)
  | echo_to_south(back: u8)
  | replay_to_north
  | replay_to_south
  | restart_south
  | wipe_south
  | recount_north(Stock)
  | recount_south(Stock)
  | recount_midway(Stock)

type Steps = List<Step> where it.size <= 30

type History {
  pair: Pair,

  // The message that gave north its difference, in each exchange where one has.
  offer: Map<Int, Sent> = Map(),

  // The exchanges that south has heard of, the one that it last sent a table in, and the messages
  // of those that it has left behind. It can't know those from before it lost what it had saved.
  heard: Set<Int> = Set(),
  serving: Int? = none,
  left_behind: Set<List<u8>> = Set(),
  first_known: Int = 0,

  // The exchanges that south has stopped serving, and those that it has heard of after a recount.
  dropped: Set<Int> = Set(),
  recounted: Set<Int> = Set(),
}

fn History.new() -> History {
  var pair = Pair { north: Stock.common.inventory(), south: Stock.one_more.inventory() }
  pair.start(1)
  _ = pair.ask()
  History { pair }
}

fn History.north_hears(edit self, message: Sent) {
  before = @pair.now()
  if not @pair.north_hears(message) { return }

  // North only ever acts on what south made for this very exchange.
  expect message.sender == :south and message.exchange == @pair.current()
  told = @pair.now()
  if told.north != before.north {
    @offer[message.exchange] = message
    expect told.north is [found]
      and found.missing_here == message.inventory.without(@pair.north)
      and found.missing_there == @pair.north.without(message.inventory)
  }

  if told.is_finished { expect told.north.size == 1 and told.south.size == 1 }

  // It's only told that the exchange can't finish for a reason that's true.
  match told.obstacle else return {
    :inventory_changed => expect @recounted.has(message.exchange) and told.south == []
    :forgotten => expect @dropped.has(message.exchange)
    :out_of_numbers => panic("these numbers are nowhere near the largest")
  }

  expect message.bytes.size <= 100 and not told.is_finished and not @pair.has_request()
}

fn History.south_hears(edit self, message: Sent) -> Sent? {
  before = @pair.told[message.exchange]
  responder = @pair.responder
  answer = @pair.south_hears(message)
  if message.sender == :south { expect answer is none }

  // What south has left behind gets no table, and disturbs nothing.
  is_table = answer is some(sent) and sent.bytes.size > 100
  if @left_behind.has(message.bytes) { expect not is_table and @pair.responder == responder }

  if message.sender == :north { @heard.add(message.exchange) }
  if @offer.get(message.exchange) is some(offer) and offer.inventory != @pair.south {
    @recounted.add(message.exchange)
  }

  if is_table and @serving != message.exchange { @serve(message.exchange) }

  told = @pair.told[message.exchange]
  if told.south != before.south {
    // South is given just one difference in an exchange, and only for what it has said since it
    // last restarted.
    expect told.south.size == 1 and told.obstacle is none
    expect @offer[message.exchange].restarts == @pair.restarts

    // It's the one that north was given, seen from the other side.
    expect @offer[message.exchange].inventory == @pair.south
    expect told.south[0].missing_here == told.north[0].missing_there
    expect told.south[0].missing_there == told.north[0].missing_here
  }

  answer
}

// South leaves its exchange for this one, or for none if it has restarted.
fn History.serve(edit self, exchange: Int?) {
  for message in @pair.sent {
    is_left = if exchange is none {
      message.exchange == @serving
    } else {
      message.exchange != exchange and @heard.has(message.exchange)
    }

    if is_left and message.exchange >= @first_known { @left_behind.add(message.bytes) }
  }

  if @serving is some(last) { @dropped.add(last) }
  @serving = exchange
}

fn History.take_turn(edit self) {
  if not @pair.has_request() { return }
  request = @pair.ask()
  if @south_hears(request) is some(answer) { @north_hears(answer) }
}

fn History.recent(self, back: u8) -> Sent {
  @pair.sent[@pair.sent.size - 1 - Int(back) % @pair.sent.size]
}

fn History.take_step(edit self, step: Step) {
  match step {
    :start(number) => @pair.start(number)
    :run(number) => {
      @pair.start(number)
      for _ in 0..4 { @take_turn() }
    }
    :take_turn => @take_turn()
    :lose_request => if @pair.has_request() { _ = @pair.ask() }
    :lose_answer => if @pair.has_request() {
      request = @pair.ask()
      _ = @south_hears(request)
    }
    :echo_to_north(back) => @north_hears(@recent(back))
    :echo_to_south(back) => _ = @south_hears(@recent(back))
    :replay_to_north => for message in @pair.sent_by(:south) { @north_hears(message) }
    :replay_to_south => for message in @pair.sent_by(:north) { _ = @south_hears(message) }
    :restart_south => {
      @pair.restart_south(@pair.responder.last_exchange)
      @serve(none)
    }
    :wipe_south => {
      @pair.restart_south(none)
      @serve(none)
      @left_behind = Set()
      @first_known = @pair.told.size
    }
    :recount_north(stock) => @pair.north = stock.inventory()
    :recount_south(stock) => @pair.south = stock.inventory()
    :recount_midway(stock) => {
      @take_turn()
      @pair.south = stock.inventory()
      @take_turn()
    }
  }
}

test "whatever is lost or changed, no late message passes for a new one, and the stations agree" (
  steps: Steps,
) {
  var history = History.new()
  for step in steps { history.take_step(step) }
}

test "after any history, an exchange with any number finishes, for at most one more estimator" (
  steps: Steps,
  number: Number,
) {
  var history = History.new()
  for step in steps { history.take_step(step) }
  history.pair.start(number)
  for _ in 0..30 { history.take_turn() }
  expect history.pair.now().is_finished

  // Only these come before south's first table.
  sent = history.pair.sent.filter(message => message.exchange == history.pair.current())
  first_table = sent.find_where(message => message.sender == :south and message.bytes.size > 100)
  opening = sent[..first_table else panic("there's no table")]
  expect opening.sum(message => message.bytes.size) <= 2 * sent[0].bytes.size + 200
}

test "after any history, a clear link finishes the exchange, or tells north why it can't" (
  steps: Steps,
) {
  var history = History.new()
  for step in steps { history.take_step(step) }
  for _ in 0..30 { history.take_turn() }
  told = history.pair.now()
  expect not history.pair.has_request() and told.is_finished == (told.obstacle is none)
}
