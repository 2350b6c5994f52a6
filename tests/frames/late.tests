// Frames that come late, from this exchange or another. Unless a test says otherwise, north holds 1
// to 10,000, and south holds 501 to 10,500.

import random
import reconcile { Arrival }
import ../numbered { recounted, records }
import ./faults { Delay, thin }
import ./link { Link, Sent, small_link }

// North's wanted frame overtakes its estimator. Returns south's answer to it, and then the table.
fn Link.answer_wanted_first(edit self) -> (List<Sent>, List<Sent>) {
  @start(7)
  (estimator, wanted) = (@north_speaks(), @north_speaks())
  late = @south_hears(wanted)
  table = @south_hears(estimator)
  expect late.size == 1 and table.size == 282
  (late, table)
}

test "a late frame just before the table's last costs north nothing" {
  var link = Link.new()
  (late, table) = link.answer_wanted_first()
  link.north_hears(table[..281] + late)
  expect link.initiator?.arriving() == Arrival { bytes_heard: 61_258, size: 61_424 }

  link.north_hears(table[281..])
  expect link.now().north.size == 1
  link.go_on()
  link.expect_usual_answer()
  link.expect_sent_once(table)
}

test "nor does one after the table's first 100 frames, if the rest are lost" {
  var link = Link.new()
  (late, table) = link.answer_wanted_first()
  link.north_hears(table[..100] + late)
  expect link.initiator?.arriving()?.bytes_heard == 21_800

  link.go_on()
  link.expect_usual_answer()
  link.expect_sent_once(table[..100])
}

test "an estimator that's heard again halfway through the report costs south nothing" {
  var link = Link.new()
  link.start(7)
  estimator = link.north_speaks()
  table = link.south_hears(estimator)
  link.north_hears(table)
  report = link.north_speaks()
  expect estimator.size == 59 and report.size == 77
  expect link.south_hears(report[..10] + estimator) == []
  expect link.responder.arriving() == Arrival { bytes_heard: 2180, size: 16_606 }

  receipt = link.south_hears(report[10..])
  link.north_hears(receipt)
  link.expect_usual_answer()
}

test "if the frames of a fade all arrive after it, the rest of the table is still sent once" {
  var link = Link.new(), late = List<Sent>()
  link.start(1)
  table = link.hear_part_of_table(100)
  for _ in 0..50 { late.append(link.north_speaks()) }
  answers = link.south_hears(late)
  expect answers.size == table.size - 100 + 49
  link.north_hears(answers)
  link.go_on()
  link.expect_usual_answer()
}

test "an exchange finishes though each answer comes after north has stopped waiting for it" {
  var link = small_link(), rng = random.new(each(0..5))
  var delay = Delay.new(each(1, 5))
  link.run_over(1, 1000, (sender, turn) => match sender {
    :north => thin(edit rng, turn)
    :south => thin(edit rng, delay.pass(turn))
  })

  link.expect_exact()
}

// Both stations hear one of the late frames, and north hears any answer.
fn Link.hear_late(edit self, edit rng: random.Rng, late: [Sent]) {
  sent = rng.choice(late) else panic("there are no late frames")
  @north_hears([sent])
  answers = @south_hears([sent])
  expect answers is [] or (answers is [answer] and answer.bytes.size <= 100)
  @north_hears(answers)
}

test "frames of an earlier exchange with the same number cost the new one nothing" {
  var link = Link.new(), rng = random.new(each(0..3))
  link.start(7)
  match each(0..3) {
    0 => link.go_on()
    1 => _ = link.hear_part_of_table(100)
    else => _ = link.hear_part_of_estimator(30)
  }

  // South is still serving it at first, so the rest of its estimator would get a table.
  late = copy link.sent[..if link.responder.arriving() is none { link.sent.size } else { 30 }]
  before = link.sent.size
  link.recount_south(10_500, 99_999)
  link.start(7)
  while not link.is_over() {
    var answers = List<Sent>()
    for sent in link.north_speaks() {
      answers.append(link.south_hears([sent]))
      link.hear_late(edit rng, late)
    }

    for sent in answers {
      link.north_hears([sent])
      link.hear_late(edit rng, late)
    }

    expect link.waits == 0
  }

  link.expect_lacked(recounted(records(10_001, 10_500), 10_500, 99_999), records(1, 500))
  ids = link.sent[before..].filter_map(sent => sent.piece_id())
  expect Set.of(ids).size == ids.size
}

test "a piece of a late estimator that south never heard ends the exchange, but not a wanted frame" {
  var link = small_link()
  link.start(4_000_000_000)
  (estimator, wanted) = (link.north_speaks(), link.north_speaks())
  link.start(2)
  link.take_turn()
  is_piece = each(true, false)
  _ = link.south_hears(if is_piece { estimator[7..8] } else { wanted })
  link.go_on()
  if is_piece { link.now().expect_failed(:forgotten) } else { link.expect_exact() }
}

// A plain record of which bytes a station has heard, for each message by its seed and step.
type Ledger { messages: Map<(u64, Size), List<Bool>> = Map() }

fn Ledger.add(edit self, sent: Sent) {
  (header, piece) = (sent.frame().header, sent.piece() else return)
  edit is_heard =
    @messages.get_or_insert((header.seed, header.step), List.filled(piece.message_size, false))
  for at in piece.offset..piece.offset + piece.bytes.size { is_heard[at] = true }
}

fn Ledger.partly_heard(self) -> Arrival? {
  for _, is_heard in @messages {
    bytes_heard = is_heard.count(is_here => is_here)
    if bytes_heard < is_heard.size { return Arrival { bytes_heard, size: is_heard.size } }
  }

  none
}

// `air` has the rest of each turn that's still on its way, in either direction.
type Sky {
  link: Link,
  air: List<List<Sent>> = [],
  at_north: Ledger = Ledger {},
  at_south: Ledger = Ledger {},
}

fn Sky.send(edit self, take turn: List<Sent>) {
  if not turn.is_empty() { @air.push(turn) }
}

fn Sky.deliver(edit self, sent: Sent) {
  if sent.sender == :north {
    answers = @link.south_hears([sent])
    @send(answers)

    // South keeps none of an estimator whose number is too low.
    if sent.frame().header.role is :initiator(number) and number == @link.responder.last_exchange {
      @at_south.add(sent)
    }
  } else {
    @link.north_hears([sent])
    @at_north.add(sent)
  }

  expect @link.initiator?.arriving() == @at_north.partly_heard()
  expect @link.responder.arriving() == @at_south.partly_heard()
}

// North speaks, an old frame is heard again, or some of any turn arrives or is lost.
fn Sky.take_step(edit self, edit rng: random.Rng) {
  if @air.is_empty() or rng.chance(0.2) {
    @link.resize_north(1000 + rng.below(3000))
    @link.resize_south(64 + rng.below(400))
    turn = @link.north_speaks()
    @send(turn)
  } else if rng.chance(0.2) and rng.choice(@link.sent) is some(echo) {
    @deliver(copy echo)
  } else {
    var turn = @air.remove(rng.below(@air.size))
    rng.shuffle(edit turn)
    @send(turn.split_off(1 + rng.below(turn.size)))
    if rng.chance(0.2) { return }
    for sent in turn { @deliver(sent) }
  }
}

test "however late frames are, each station keeps all that it has heard of its message" (
  seed: u64,
  is_number_low: Bool,
  is_stalling: Bool,
) {
  var rng = random.new(seed)
  for _ in 0..5 {
    var sky = Sky { link: Link.new(records(1, 100), records(4, 103)) }
    if is_number_low { sky.link.restart_south(9) }
    sky.link.start(7)
    if is_stalling { sky.link.north = records(1, 120) }
    while not sky.link.is_over() {
      sky.take_step(edit rng)
      expect sky.link.turns <= 5000
    }

    sky.link.expect_exact()
  }
}
