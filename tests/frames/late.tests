// Frames that are overtaken by later ones. Unless a test says otherwise, north holds 1 to 10,000,
// and south holds 501 to 10,500.

import random
import reconcile { Arrival, FramedResponder }
import ../numbered { records }
import ./link { Link, Sent }

// North's wanted frame overtakes its estimator. Returns south's answer to it, and then the table.
fn Link.answer_wanted_first(edit self) -> (List<Sent>, List<Sent>) {
  @start(7)
  (estimator, wanted) = (@north_speaks(), @north_speaks())
  late = @south_hears(wanted)
  table = @south_hears(estimator)
  expect late.size == 1 and table.size == 282
  (late, table)
}

test "a late frame just before the table's last costs north nothing" {
  var link = Link.new()
  (late, table) = link.answer_wanted_first()
  link.north_hears(table[..281] + late)
  expect link.initiator?.arriving() == Arrival { bytes_heard: 61_258, size: 61_424 }

  link.north_hears(table[281..])
  expect link.now().north.size == 1
  link.go_on()
  link.expect_usual_answer()
  link.expect_sent_once(table)
}

test "nor does one after the table's first 100 frames, if the rest are lost" {
  var link = Link.new()
  (late, table) = link.answer_wanted_first()
  link.north_hears(table[..100] + late)
  expect link.initiator?.arriving()?.bytes_heard == 21_800

  link.go_on()
  link.expect_usual_answer()
  link.expect_sent_once(table[..100])
}

test "if south really has restarted, the exchange goes ahead, even if its nonce is the same" {
  var link = Link.new()
  link.start(7)
  _ = link.hear_part_of_table(100)
  (saved, number) = each<(u64?, u64)>((link.responder.last_exchange, 8), (none, 7))
  link.responder = FramedResponder.new(:south, [u8(each(1, 0)); 8], 256, saved)
  link.go_on()
  link.expect_usual_answer()
  expect link.initiator?.number() == number
}

test "an estimator that's heard again halfway through the report costs south nothing" {
  var link = Link.new()
  link.start(7)
  estimator = link.north_speaks()
  table = link.south_hears(estimator)
  link.north_hears(table)
  report = link.north_speaks()
  expect estimator.size == 59 and report.size == 77
  expect link.south_hears(report[..10] + estimator) == []
  expect link.responder.arriving() == Arrival { bytes_heard: 2180, size: 16_606 }

  receipt = link.south_hears(report[10..])
  link.north_hears(receipt)
  link.expect_usual_answer()
}

// A plain record of which bytes a station has heard, for each message by its seed and step.
type Ledger { messages: Map<(u64, Size), List<Bool>> = Map() }

fn Ledger.add(edit self, sent: Sent) {
  (header, piece) = (sent.frame().header, sent.piece() else return)
  edit is_heard =
    @messages.get_or_insert((header.seed, header.step), List.filled(piece.message_size, false))
  for at in piece.offset..piece.offset + piece.bytes.size { is_heard[at] = true }
}

fn Ledger.partly_heard(self) -> Arrival? {
  for _, is_heard in @messages {
    bytes_heard = is_heard.count(is_here => is_here)
    if bytes_heard < is_heard.size { return Arrival { bytes_heard, size: is_heard.size } }
  }

  none
}

// `air` has the rest of each turn that's still on its way, in either direction.
type Sky {
  link: Link,
  air: List<List<Sent>> = [],
  at_north: Ledger = Ledger {},
  at_south: Ledger = Ledger {},
}

fn Sky.send(edit self, take turn: List<Sent>) {
  if not turn.is_empty() { @air.push(turn) }
}

fn Sky.deliver(edit self, sent: Sent) {
  if sent.sender == :north {
    answers = @link.south_hears([sent])
    @send(answers)

    // South keeps none of an estimator whose number is too low.
    if sent.frame().header.role is :initiator(number) and number == @link.responder.last_exchange {
      @at_south.add(sent)
    }
  } else {
    @link.north_hears([sent])
    @at_north.add(sent)
  }

  expect @link.initiator?.arriving() == @at_north.partly_heard()
  expect @link.responder.arriving() == @at_south.partly_heard()
}

// North speaks, an old frame is heard again, or some of any turn arrives or is lost.
fn Sky.take_step(edit self, edit rng: random.Rng) {
  if @air.is_empty() or rng.chance(0.2) {
    @link.resize_north(1000 + rng.below(3000))
    @link.resize_south(64 + rng.below(400))
    turn = @link.north_speaks()
    @send(turn)
  } else if rng.chance(0.2) and rng.choice(@link.sent) is some(echo) {
    @deliver(copy echo)
  } else {
    var turn = @air.remove(rng.below(@air.size))
    rng.shuffle(edit turn)
    @send(turn.split_off(1 + rng.below(turn.size)))
    if rng.chance(0.2) { return }
    for sent in turn { @deliver(sent) }
  }
}

test "however late frames are, each station keeps all that it has heard of its message" (
  seed: u64,
  is_number_low: Bool,
  is_stalling: Bool,
) {
  var rng = random.new(seed)
  for _ in 0..5 {
    var sky = Sky { link: Link.new(records(1, 100), records(4, 103)) }
    if is_number_low { sky.link.restart_south(9) }
    sky.link.start(7)
    if is_stalling { sky.link.north = records(1, 120) }
    while not sky.link.is_over() {
      sky.take_step(edit rng)
      expect sky.link.turns <= 5000
    }

    sky.link.expect_exact()
  }
}
