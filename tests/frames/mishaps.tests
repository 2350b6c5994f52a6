// Power cuts, wrong numbers and recounts, halfway through a message. Unless a test says otherwise,
// north holds 1 to 10,000, and south holds 501 to 10,500.

import reconcile { FramedResponder }
import ../told { Told }
import ./link { Link, link_before_report, small_link }

test "after a recount halfway through the table, south is given nothing, and north is told why" {
  var link = Link.new()
  link.start(1)
  _ = link.hear_part_of_table(100)
  link.recount_south(10_500, 99_999)
  link.go_on()
  link.now().expect_failed(:inventory_changed)
  link.run(2)
  link.expect_exact()
}

test "a recount halfway through the estimator, or one that's undone, does no harm" {
  var link = small_link()
  link.start(1)
  _ = link.hear_part_of_estimator(30)
  link.recount_south(330, 999)
  link.take_turn()
  _ = link.hear_part_of_table(3)
  link.recount_south(999, 330)
  answers = link.south_answers()
  link.recount_south(330, 999)
  link.north_hears(answers)
  link.go_on()
  link.expect_exact()
}

test "if south restarts halfway through the estimator or the table, the exchange goes ahead" {
  var link = Link.new()
  link.start(1)
  _ = if each(true, false) { link.hear_part_of_estimator(30) } else { link.hear_part_of_table(100) }
  link.restart_south(each(link.responder.last_exchange, none))
  link.go_on()
  link.expect_usual_answer()
}

test "if south really has restarted, the exchange goes ahead, even if its nonce is the same" {
  var link = Link.new()
  link.start(7)
  _ = link.hear_part_of_table(100)
  (saved, number) = each<(u64?, u64)>((link.responder.last_exchange, 8), (none, 7))
  link.responder = FramedResponder.new(:south, [u8(each(1, 0)); 8], 256, saved)
  link.go_on()
  link.expect_usual_answer()
  expect link.initiator?.number() == number
}

test "a table from before south lost everything isn't joined to the new one, nor holds it up" {
  var link = small_link()
  link.start(1)
  old_table = link.hear_part_of_table(3)
  link.restart_south(none)
  link.recount_south(330, 999)
  while not link.is_over() {
    for sent in link.south_answers() { link.north_hears([sent] + old_table[1..]) }
    expect link.turns < 30
  }

  link.expect_exact()
}

test "if south restarts halfway through the report, north is told" {
  var link = link_before_report(1)
  report = link.north_speaks()
  _ = link.south_hears(report[..10])
  link.restart_south(each(link.responder.last_exchange, none))
  if each(true, false) { _ = link.south_hears(copy link.sent[..each(1, 59)]) }
  link.go_on()
  link.now().expect_failed(:forgotten)
}

test "a low or reused number is raised, with no silence, whether or not the last one finished" {
  var link = small_link()
  link.start(500)
  if each(true, false) { link.go_on() } else { _ = link.hear_part_of_estimator(1) }
  link.run(each(1, 500))
  link.expect_exact()
  expect link.initiator?.number() == 501 and link.waits == 0
}

test "after the largest number north is told so, and a new responder gets them going" {
  var link = small_link()
  link.run(u64.max_value())
  link.expect_exact()
  link.run(each(1, u64.max_value()))
  expect link.now() == Told { obstacle: :out_of_numbers }
  expect link.responder.last_exchange == u64.max_value()
  link.restart_south(none)
  link.run(1)
  link.expect_exact()
}

test "a low number is raised after a silence, if the estimator's first frame is lost" {
  var link = Link.new()
  link.run(500)
  link.start(7)
  estimator = link.north_speaks()
  expect estimator.size == 59 and link.south_hears(estimator[1..]) == []
  expect link.responder.arriving() is none and link.responder.last_exchange == 500

  link.trade_one_frame_each()
  expect link.initiator?.number() == 501
  link.go_on()
  link.expect_usual_answer()
}

test "once south has refused the report for a recount, it's too late to undo it" {
  var link = link_before_report(7)
  link.recount_south(10_500, 99_999)
  expect link.south_answers().size == 1
  link.recount_south(99_999, 10_500)

  link.trade_one_frame_each()
  link.now().expect_failed(:inventory_changed)
  link.run(8)
  link.expect_usual_answer()
}
