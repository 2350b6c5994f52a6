// Silences and fades, and what north sends after them. Unless a test says otherwise, north holds 1
// to 10,000, and south holds 501 to 10,500.

import ../numbered { records }
import ./link { Link, link_before_report }

test "a silence before every turn changes none of the frames" {
  var link = Link.new(), plain = Link.new()
  link.start(7)
  while not link.is_over() {
    link.report_silence()
    link.take_turn()
    expect link.turns <= 4
  }

  plain.run(7)
  link.expect_usual_answer()
  expect link.turns == 4 and link.sent == plain.sent
}

test "a report that's waiting outlasts silences, and once it's taken they give one frame" {
  var link = link_before_report(7)
  for _ in 0..3 { link.report_silence() }
  expect link.take_frames().size == 77
  expect link.take_frames() == []

  for _ in 0..2 { link.report_silence() }
  expect link.take_frames().size == 1
  link.go_on()
  link.expect_usual_answer()
}

test "after a fade, the exchange goes on from where it was" {
  var link = Link.new()
  link.start(1)
  table = link.hear_part_of_table(100)
  for _ in 0..50 { expect link.north_speaks().size == 1 }
  expect link.waits == 50 and link.now().north == []
  expect link.initiator?.arriving() is some(arrival)
    and 20_000 < arrival.bytes_heard < 25_600
    and arrival.size > arrival.bytes_heard

  link.go_on()
  link.expect_usual_answer()
  link.expect_sent_once(table[..100])
}

test "once the exchange is over, a silence gives nothing to send" {
  var link = Link.new(records(1, 3), records(2, 4))
  link.run(1)
  edit initiator = link.initiator else panic("it has run")
  initiator.time_out()
  expect initiator.take_frames() == []
}

test "while south can't be heard, it sends one frame a turn" {
  var link = Link.new()
  link.start(1)
  _ = link.south_answers()
  for _ in 0..20 { expect link.south_answers().size == 1 }
  link.go_on()
  link.expect_usual_answer()
}
