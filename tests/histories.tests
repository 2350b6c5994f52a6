// Any history of numbers, restarts and recounts, in which any message is lost or heard at any time.

import reconcile { Inventory }
import ./pair { Pair, Sent, records }

// With so few numbers, they're often repeated or out of order.
type Number = u64 where it < 3

// A change to or from `many` stalls a table that was sized before it, and `few` are sent whole.
type Stock = common | one_more | another | many | few

fn Stock.inventory(self) -> Inventory<8> {
  match self {
    :common => records(1, 60)
    :one_more => records(1, 61)
    :another => records(1, 60).union(records(999, 999))
    :many => records(1, 80)
    :few => records(1, 3)
  }
}

type Step =
  | start(Number)
  | run(Number)
  | take_turn
  | lose_request
  | lose_answer
  | echo_to_north(back: u8)
  | echo_to_south(back: u8)
  | replay_to_north
  | replay_to_south
  | restart_south
  | wipe_south
  | recount_north(Stock)
  | recount_south(Stock)
  | recount_midway(Stock)

type Steps = List<Step> where it.size <= 30

// `offer` is the message that gave north its difference, in each exchange where one has.
type History { pair: Pair, offer: Map<Int, Sent> = Map() }

fn History.new() -> History {
  var pair = Pair { north: Stock.common.inventory(), south: Stock.one_more.inventory() }
  pair.start(1)
  _ = pair.ask()
  History { pair }
}

fn History.north_hears(edit self, message: Sent) {
  before = @pair.now()
  if not @pair.north_hears(message) { return }

  // North only ever acts on what south made for this very exchange.
  expect message.sender == :south and message.exchange == @pair.current()
  told = @pair.now()
  if told.north != before.north {
    @offer[message.exchange] = message
    expect told.north is [found]
      and found.missing_here == message.inventory.without(@pair.north)
      and found.missing_there == @pair.north.without(message.inventory)
  }

  if told.is_finished { expect told.north.size == 1 and told.south.size == 1 }
}

fn History.south_hears(edit self, message: Sent) -> Sent? {
  before = @pair.told[message.exchange]
  answer = @pair.south_hears(message)
  told = @pair.told[message.exchange]
  if told.south != before.south {
    // South is given just one difference in an exchange, and only for what it has said since it
    // last restarted.
    expect told.south.size == 1
    expect @offer[message.exchange].restarts == @pair.restarts

    // It's the one that north was given, seen from the other side.
    expect @offer[message.exchange].inventory == @pair.south
    expect told.south[0].missing_here == told.north[0].missing_there
    expect told.south[0].missing_there == told.north[0].missing_here
  }

  answer
}

fn History.take_turn(edit self) {
  if not @pair.has_request() { return }
  request = @pair.ask()
  if @south_hears(request) is some(answer) { @north_hears(answer) }
}

fn History.recent(self, back: u8) -> Sent {
  @pair.sent[@pair.sent.size - 1 - Int(back) % @pair.sent.size]
}

fn History.take_step(edit self, step: Step) {
  match step {
    :start(number) => @pair.start(number)
    :run(number) => {
      @pair.start(number)
      for _ in 0..3 { @take_turn() }
    }
    :take_turn => @take_turn()
    :lose_request => if @pair.has_request() { _ = @pair.ask() }
    :lose_answer => if @pair.has_request() {
      request = @pair.ask()
      _ = @south_hears(request)
    }
    :echo_to_north(back) => @north_hears(@recent(back))
    :echo_to_south(back) => _ = @south_hears(@recent(back))
    :replay_to_north => for message in @pair.sent_by(:south) { @north_hears(message) }
    :replay_to_south => for message in @pair.sent_by(:north) { _ = @south_hears(message) }
    :restart_south => @pair.restart_south(@pair.responder.last_exchange)
    :wipe_south => @pair.restart_south(none)
    :recount_north(stock) => @pair.north = stock.inventory()
    :recount_south(stock) => @pair.south = stock.inventory()
    :recount_midway(stock) => {
      @take_turn()
      @pair.south = stock.inventory()
      @take_turn()
    }
  }
}

test "whatever is lost or changed, no late message passes for a new one, and the stations agree" (
  steps: Steps,
) {
  var history = History.new()
  for step in steps { history.take_step(step) }
}
