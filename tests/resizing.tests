// Frame sizes that are changed. Unless a test says otherwise, north holds 1 to 10,000, south holds
// 501 to 10,500, and both are made with a size of 256. A Link checks every frame against the size
// that its sender was last set to.

import reconcile { Station }
import ./link { Link, Sent }

fn largest(frames: [Sent], sender: Station) -> Int {
  sizes = frames.filter(sent => sent.sender == sender).map(sent => sent.bytes.size)
  sizes.max() else panic("it sent nothing")
}

// North has just been given its difference, and hasn't taken any frame of its report.
fn link_before_report() -> Link {
  var link = Link.new()
  link.start(1)
  table = link.south_answers()
  link.north_hears(table)
  expect link.now().north.size == 1
  link
}

test "south keeps its last number, and north keeps its own size" {
  var link = Link.new()
  link.run(7)
  link.resize_south(128)
  expect link.responder.frame_size() == 128 and link.responder.last_exchange == 7

  before = link.sent.size
  link.run(8)
  link.expect_usual_answer()
  expect link.initiator?.number() == 8
  expect largest(link.sent[before..], :south) <= 128 < largest(link.sent[before..], :north)
}

test "south doesn't forget the exchange if its size is set just before the report" {
  var link = link_before_report()
  link.resize_south(64)
  before = link.sent.size
  link.go_on()
  link.expect_usual_answer()
  expect largest(link.sent[before..], :south) <= 64
}

test "south keeps what it has of the estimator, and puts a larger size to use" {
  var link = Link.new()
  link.start(1)
  arrived = copy link.north_speaks()[..30]
  _ = link.south_hears(arrived)
  (arrival, before) = (link.responder.arriving(), link.sent.size)
  link.resize_south(1000)
  expect link.responder.arriving() == arrival and arrival?.bytes_heard == 30 * 220

  link.go_on()
  link.expect_usual_answer()
  ids = Set.of(arrived.filter_map(sent => sent.piece_id()))
  expect not link.sent[before..].any(sent => sent.piece_id() is some(id) and ids.has(id))
  expect 900 < largest(link.sent, :south) <= 1000
}

test "halfway through the table, just the rest of it is sent, in the new size" {
  var link = Link.new()
  link.start(1)
  table = link.south_answers()
  link.north_hears(table[..100] + table[101..150])
  arrival = link.initiator?.arriving() else panic("part of the table has arrived")
  size = each(64, 255, 1000)
  link.resize_south(size)

  rest = link.south_answers()
  expect rest.filter_map(sent => sent.piece()?.bytes.size).sum()
    == arrival.size - arrival.bytes_heard
  expect size - 3 <= largest(rest, :south) <= size
  link.north_hears(rest)
  link.go_on()
  link.expect_usual_answer()
  expect link.turns == 6
}
