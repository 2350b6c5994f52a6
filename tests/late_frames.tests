// Frames that are overtaken by later ones. Unless a test says otherwise, north holds 1 to 10,000,
// and south holds 501 to 10,500.

import reconcile { Arrival, FramedResponder }
import ./link { Link, Sent, records }

// North's question overtakes its estimator. Returns south's answer to it, and then the table.
fn Link.answer_question_first(edit self) -> (List<Sent>, List<Sent>) {
  @start(7)
  (estimator, question) = (@north_speaks(), @north_speaks())
  late = @south_hears(question)
  table = @south_hears(estimator)
  expect late.size == 1 and table.size == 282
  (late, table)
}

fn Link.expect_sent_once(self, frames: [Sent]) {
  ids = Set.of(frames.filter_map(sent => sent.piece_id()))
  expect @sent.count(sent => sent.piece_id() is some(id) and ids.has(id)) == frames.size
}

test "a late frame just before the table's last costs north nothing" {
  var link = Link.new()
  (late, table) = link.answer_question_first()
  link.north_hears(table[..281] + late)
  expect link.initiator?.arriving() == Arrival { bytes_heard: 61_258, size: 61_424 }

  link.north_hears(table[281..])
  expect link.now().north.size == 1
  link.go_on()
  link.expect_usual_answer()
  link.expect_sent_once(table)
}

test "nor does one after the table's first 100 frames, if the rest are lost" {
  var link = Link.new()
  (late, table) = link.answer_question_first()
  link.north_hears(table[..100] + late)
  expect link.initiator?.arriving()?.bytes_heard == 21_800

  link.go_on()
  link.expect_usual_answer()
  link.expect_sent_once(table[..100])
}

test "if south really has restarted, the exchange goes ahead, even if its nonce is the same" {
  var link = Link.new()
  link.start(7)
  table = link.south_answers()
  link.north_hears(table[..100])
  (saved, number) = each<(u64?, u64)>((link.responder.last_exchange, 8), (none, 7))
  link.responder = FramedResponder.new(:south, [u8(each(1, 0)); 8], 256, saved)
  link.go_on()
  link.expect_usual_answer()
  expect link.initiator?.number() == number
}
