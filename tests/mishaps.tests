// Power cuts, wrong clocks and recounts, one at a time. North holds 1 to 200, and south 1 to 201.

import ./numbered { no_records, records }
import ./pair { Pair, Sent }
import ./told { Told }

test "an exchange whose number was used before isn't given the earlier one's answer" {
  var pair = Pair {}
  pair.run(7)
  pair.expect_north_lacks(records(201, 201))
  pair.recount_south(201, 300)
  pair.start(7)
  for message in pair.sent_by(:south) { _ = pair.north_hears(message) }
  expect pair.now().north == [] and pair.has_request()
  pair.go_on()
  pair.expect_north_lacks(records(300, 300))
}

test "a responder that has lost its number is given no difference by old messages" {
  var pair = Pair {}
  pair.run(7)
  pair.north = pair.south
  pair.restart_south(none)
  for message in pair.sent_by(:north) { _ = pair.south_hears(message) }
  expect pair.now().south.size == 1
  pair.run(1)
  pair.expect_north_lacks(no_records())
}

test "a recount after the table was sent gives south no difference, and north is told" {
  var pair = Pair {}
  pair.start(1)
  pair.take_turn()
  expect pair.now().north is [found] and found.missing_here == records(201, 201)
  pair.recount_south(201, 999)
  report = pair.ask()
  expect pair.south_hears(report) is some(lost) and lost.bytes.size <= 100
  pair.take_turn()
  pair.expect_failed(:inventory_changed)
  pair.run(2)
  pair.expect_north_lacks(records(999, 999))
}

// South answers the same estimator before and after a recount.
fn Pair.answer_twice(edit self) -> (Sent, Sent) {
  @start(1)
  estimator = @ask()
  first = @south_hears(estimator) else panic("there's no first table")
  @recount_south(201, 999)
  (first, @south_hears(estimator) else panic("there's no second table"))
}

test "a report of the table from before a recount gives south no difference" {
  var pair = Pair {}
  (first, _) = pair.answer_twice()
  expect pair.north_hears(first) and pair.now().north.size == 1
  pair.take_turn()
  pair.expect_failed(:inventory_changed)
}

test "a report of the table from after a recount finishes the exchange" {
  var pair = Pair {}
  (_, second) = pair.answer_twice()
  expect pair.north_hears(second)
  pair.go_on()
  pair.expect_north_lacks(records(999, 999))
}

test "a recount that's been undone is no change, and one after the difference doesn't matter" {
  var pair = Pair {}
  pair.start(1)
  pair.take_turn()
  pair.recount_south(201, 999)
  pair.recount_south(999, 201)
  report = pair.ask()
  _ = pair.south_hears(report)
  pair.recount_south(201, 999)
  pair.go_on()
  pair.expect_north_lacks(records(201, 201))
}

test "after a clock that was far ahead, low and repeated numbers cost one more estimator" {
  var pair = Pair { north: records(1, 201) }
  for number in [u64(8), 4_000_000_000, 1_800_000_000, 1, 1] {
    pair.run(number)
    pair.expect_north_lacks(no_records())
    expect pair.bytes_sent() <= if number is 8 | 4_000_000_000 { 13_200 } else { 26_228 }
  }
}

// Both stations hear every message so far, and then the answers to those. Returns the answers.
fn Pair.hear_all_again(edit self) -> List<Sent> {
  var answers = List<Sent>()
  for message in copy @sent {
    _ = @north_hears(message)
    if @south_hears(message) is some(answer) { answers.push(answer) }
  }

  for answer in answers { _ = @north_hears(answer) }
  answers
}

test "an exchange with too low a number finishes, though every message keeps coming back" {
  var pair = Pair {}, answers = List<Sent>()
  pair.run(500)
  pair.start(1)
  for _ in 0..5 {
    if not pair.has_request() { break }
    request = pair.ask()
    answer = pair.south_hears(request) else panic("the request got no answer")
    answers += pair.hear_all_again()
    _ = pair.north_hears(answer)
    answers += pair.hear_all_again()
  }

  pair.expect_north_lacks(records(201, 201))
  expect answers.all(answer => answer.exchange == pair.current() or answer.bytes.size <= 100)
}

test "north can count on from the number that it was raised to" {
  var pair = Pair {}
  pair.run(500)
  pair.run(1)
  expect pair.initiator?.number() == 501
  pair.run(502)
  expect pair.initiator?.number() == 502
}

test "after the largest number north is told so at once, and a new responder gets them going" {
  var pair = Pair {}
  pair.run(u64.max_value())
  pair.expect_north_lacks(records(201, 201))
  pair.start(each(1, u64.max_value()))
  pair.take_turn()
  expect pair.now() == Told { obstacle: :out_of_numbers } and not pair.has_request()

  expect pair.responder.last_exchange == u64.max_value()
  pair.restart_south(none)
  pair.run(1)
  pair.expect_north_lacks(records(201, 201))
}

test "if south restarts before it hears the report, north is told" {
  var pair = Pair {}
  pair.start(1)
  pair.take_turn()
  pair.restart_south(pair.responder.last_exchange)
  pair.take_turn()
  pair.expect_failed(:forgotten)
  pair.run(2)
  pair.expect_north_lacks(records(201, 201))
}

test "if south restarts before north has heard a table, the exchange goes ahead" {
  var pair = Pair {}
  pair.start(1)
  estimator = pair.ask()
  _ = pair.south_hears(estimator)
  pair.restart_south(each(pair.responder.last_exchange, none))
  pair.go_on()
  pair.expect_north_lacks(records(201, 201))
}

test "if south loses everything after a stall, a late estimator doesn't leave north waiting" {
  var pair = Pair {}
  pair.start(1)
  pair.north = records(1, 150)
  for _ in 0..each(1, 2) { pair.take_turn() }
  pair.restart_south(none)
  estimator = pair.sent[0]
  _ = pair.south_hears(estimator)
  pair.take_turn()
  pair.expect_failed(:forgotten)
  expect pair.now().north == []
}

test "once south has said that its inventory changed, it goes on saying so" {
  var pair = Pair {}
  pair.start(1)
  pair.take_turn()
  pair.recount_south(201, 999)
  report = pair.ask()
  _ = pair.south_hears(report)
  pair.recount_south(999, 201)
  pair.take_turn()
  pair.expect_failed(:inventory_changed)
}

test "a late estimator that south never heard ends the exchange in progress, and north is told" {
  var pair = Pair {}
  pair.start(4_000_000_000)
  late = pair.ask()
  pair.run(1)
  pair.start(2)
  pair.take_turn()
  _ = pair.south_hears(late)
  pair.take_turn()
  pair.expect_failed(:forgotten)
  pair.run(3)
  pair.expect_north_lacks(records(201, 201))
}
