// Silences that are reported while frames are waiting to be taken. North holds 1 to 10,000, and
// south holds 501 to 10,500.

import ./link { Link, link_before_report }

test "a silence before every turn changes none of the frames" {
  var link = Link.new(), plain = Link.new()
  link.start(7)
  while not link.is_over() {
    link.report_silence()
    link.take_turn()
    expect link.turns <= 4
  }

  plain.run(7)
  link.expect_usual_answer()
  expect link.turns == 4 and link.sent == plain.sent
}

test "a report that's waiting outlasts silences, and once it's taken they give one frame" {
  var link = link_before_report(7)
  for _ in 0..3 { link.report_silence() }
  expect link.take_frames().size == 77
  expect link.take_frames() == []

  for _ in 0..2 { link.report_silence() }
  expect link.take_frames().size == 1
  link.go_on()
  link.expect_usual_answer()
}
