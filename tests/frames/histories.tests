// Any history of numbers, restarts, recounts and frame sizes, in which any frame is lost or heard
// at any time.

import reconcile { Inventory }
import ../numbered { records }
import ./link { Link, Sent }

// With so few numbers, they're often repeated or out of order.
type Number = u64 where it < 3

// A change to or from `many` stalls a table that was sized before it.
type Stock = common | one_more | many | few

fn Stock.inventory(self) -> Inventory<32> {
  match self {
    :common => records(1, 60)
    :one_more => records(1, 61)
    :many => records(1, 80)
    :few => records(1, 6)
  }
}

// A mask says which frames of a turn arrive, eight at a time.
type Step =
  | start(Number)
  | take_turn
  | take_poor_turn(southward: u8, northward: u8)
  | report_silence
  | echo(back: u8)
  | replay
  | restart_south
  | wipe_south
  | recount_north(Stock)
  | recount_south(Stock)
  | resize_north(extra: u8)
  | resize_south(extra: u8)

type Steps = List<Step> where it.size <= 30

// `left_behind` is the seeds of the exchanges that south has gone on from, since it was last wiped.
// `held` is all that south has held in the current exchange.
type History {
  link: Link,
  serving: u64? = none,
  left_behind: Set<u64> = Set(),
  held: List<Inventory<32>> = [],
}

// At first an estimator takes seven frames, and even a receipt takes two.
fn History.new() -> History {
  var link = Link.new(Stock.common.inventory(), Stock.one_more.inventory(), 2000, 64)
  link.start(1)
  History { link, held: [link.south] }
}

fn History.south_hears(edit self, sent: Sent) -> List<Sent> {
  (before, told) = (@link.responder, @link.told[sent.exchange])
  answers = @link.south_hears([sent])
  seed = sent.frame().header.seed
  if @left_behind.has(seed) {
    expect answers is [] or (answers is [answer] and answer.bytes.size <= 100)
    expect @link.responder == before
  }

  // A receipt or an obstacle is a message of 37 bytes, and no table is as short.
  if not answers.any(answer => answer.piece() is some(piece) and piece.message_size > 37) {
    expect answers.size <= 2 and answers.sum(answer => answer.bytes.size) <= 128
  }

  if @link.responder.last_exchange != before.last_exchange { @serve(seed) }

  // South is given one difference in an exchange: north's, and for the inventory that it holds.
  now = @link.told[sent.exchange]
  if now.south != told.south {
    expect now.south is [found]
      and now.north is [norths]
      and now.obstacle is none
      and (found.missing_here, found.missing_there) == (norths.missing_there, norths.missing_here)
      and found.missing_there.without(@link.south).size() == 0
  }

  answers
}

fn History.serve(edit self, seed: u64?) {
  if @serving is some(last) { @left_behind.add(last) }
  @serving = seed
}

fn History.north_hears(edit self, sent: Sent) {
  before = @link.now()
  @link.north_hears([sent])
  now = @link.now()
  if now.north != before.north {
    expect now.north is [found] and @held.has(found.theirs(@link.north))
  }

  if now.is_finished { expect now.north.size == 1 and now.south.size == 1 }
  if now.obstacle == :inventory_changed { expect @held.size > 1 and now.south == [] }
  if now.obstacle == :forgotten { expect @link.restarts > 0 or not @left_behind.is_empty() }
}

fn masked(turn: [Sent], mask: u8) -> List<Sent> {
  List.filled_by(turn.size, i => i).filter(i => (mask >> (i % 8)) & 1 == 1).map(i => turn[i])
}

fn History.take_turn(edit self, southward: u8 = 255, northward: u8 = 255) {
  var answers = List<Sent>()
  for sent in masked(@link.north_speaks(), southward) { answers.append(@south_hears(sent)) }
  for sent in masked(answers, northward) { @north_hears(sent) }
}

fn History.both_hear(edit self, sent: Sent) {
  @north_hears(sent)
  for answer in @south_hears(sent) { @north_hears(answer) }
}

fn History.take_step(edit self, step: Step) {
  match step {
    :start(number) => {
      @link.start(number)
      @held = [@link.south]
    }
    :take_turn => @take_turn()
    :take_poor_turn(southward, northward) => @take_turn(southward, northward)
    :report_silence => @link.report_silence()
    :echo(back) => if @link.sent.last_items(Int(back) + 1).first() is some(sent) {
      @both_hear(copy sent)
    }
    :replay => for sent in copy @link.sent.last_items(100) { @both_hear(sent) }
    :restart_south => {
      @link.restart_south(@link.responder.last_exchange)
      @serve(none)
    }
    :wipe_south => {
      @link.restart_south(none)
      @serving = none
      @left_behind = Set()
    }
    :recount_north(stock) => @link.north = stock.inventory()
    :recount_south(stock) => {
      @link.south = stock.inventory()
      @held.push_unique(stock.inventory())
    }
    :resize_north(extra) => @link.resize_north(64 + 15 * Int(extra))
    :resize_south(extra) => @link.resize_south(64 + Int(extra))
  }
}

fn History.go_on(edit self) {
  for _ in 0..40 { @take_turn() }
  told = @link.now()
  expect @link.is_over() and told.is_finished == (told.obstacle is none)
}

test "after any history, the exchange finishes or north is told why, and then a new one finishes" (
  steps: Steps,
  number: Number,
) {
  var history = History.new()
  for step in steps { history.take_step(step) }
  history.go_on()
  history.take_step(:start(number))
  history.go_on()
  history.link.expect_exact()
}
