// Frames that are lost, repeated and reordered.

import random
import ../numbered { records }
import ./faults { Delay, Gaps, Sieve, thin, with_echoes }
import ./link { Link, Sent, link_before_report, small_link }

test "an exchange between sizes of 64 and 1,000 finishes, through losses, shuffles and echoes" {
  var link = Link.new(north_size: 64, south_size: 1000), rng = random.new(each(0..5))
  var earlier = List<Sent>()
  link.run_over(1, 60, (_, turn) => {
    earlier.extend(turn)
    heard = thin(edit rng, turn)
    with_echoes(edit rng, heard, earlier)
  })

  link.expect_usual_answer()
}

test "a piece that has arrived is only sent again if it was a probe, and all its answer was lost" (
  seed: u64,
  is_small: Bool,
) {
  size = if is_small { 64 } else { 256 }
  var link = Link.new(records(1, 300), records(21, 330), size, size), rng = random.new(seed)
  var arrived = Set<Text>(), earlier = List<Sent>(), probe: Text? = none
  link.run_over(1, 1000, (sender, turn) => {
    expect not turn.any(sent => sent.piece_id() is some(id) and arrived.has(id))
    heard = thin(edit rng, turn)
    if sender == :north {
      probe = if heard is [sent] and sent.frame().content is :probe(_) {
        sent.piece_id()
      } else {
        none
      }
    } else if heard.is_empty() and probe is some(id) {
      _ = arrived.swap_remove(id)
    }

    arrived.extend(heard.filter_map(sent => sent.piece_id()))
    earlier.extend(heard)
    with_echoes(edit rng, heard, earlier)
  })

  link.expect_exact()
}

test "after a fade, the exchange goes on from where it was" {
  var link = Link.new()
  link.start(1)
  table = link.hear_part_of_table(100)
  for _ in 0..50 { expect link.north_speaks().size == 1 }
  expect link.waits == 50 and link.now().north == []
  expect link.initiator?.arriving() is some(arrival)
    and 20_000 < arrival.bytes_heard < 25_600
    and arrival.size > arrival.bytes_heard

  link.go_on()
  link.expect_usual_answer()
  link.expect_sent_once(table[..100])
}

test "once the exchange is over, a silence gives nothing to send" {
  var link = Link.new(records(1, 3), records(2, 4))
  link.run(1)
  edit initiator = link.initiator else panic("it has run")
  initiator.time_out()
  expect initiator.take_frames() == []
}

test "if the frames of a fade all arrive after it, the rest of the table is still sent once" {
  var link = Link.new(), late = List<Sent>()
  link.start(1)
  table = link.hear_part_of_table(100)
  for _ in 0..50 { late.append(link.north_speaks()) }
  answers = link.south_hears(late)
  expect answers.size == table.size - 100 + 49
  link.north_hears(answers)
  link.go_on()
  link.expect_usual_answer()
}

test "while south can't be heard, it sends one frame a turn" {
  var link = Link.new()
  link.start(1)
  _ = link.south_answers()
  for _ in 0..20 { expect link.south_answers().size == 1 }
  link.go_on()
  link.expect_usual_answer()
}

test "however few frames get through, and in whatever rhythm, the exchange finishes" (
  northward: Gaps,
  southward: Gaps,
) {
  var link = Link.new(records(1, 100), records(11, 120), 2000, 256)
  var to_south = Sieve { gaps: southward }, to_north = Sieve { gaps: northward }
  link.run_over(1, 20_000, (sender, turn) => match sender {
    :north => to_south.pass(turn)
    :south => to_north.pass(turn)
  })

  link.expect_exact()
}

test "an exchange finishes though each answer comes after north has stopped waiting for it" {
  var link = small_link(), rng = random.new(each(0..5))
  var delay = Delay.new(each(1, 5))
  link.run_over(1, 1000, (sender, turn) => match sender {
    :north => thin(edit rng, turn)
    :south => thin(edit rng, delay.pass(turn))
  })

  link.expect_exact()
}

// Names each byte of a message that a frame carries.
fn byte_ids(sent: Sent) -> List<(Bool, Int, Int)> {
  piece = sent.piece() else return []
  step = sent.frame().header.step
  List.filled_by(piece.bytes.size, i => (sent.sender == :north, step, piece.offset + i))
}

test "though both sizes change in every turn, only a probe repeats a byte that has arrived" (
  seed: u64,
) {
  var link = small_link(), rng = random.new(seed)
  var arrived = Set<(Bool, Int, Int)>(), earlier = List<Sent>()
  link.start(1)
  while not link.is_over() {
    link.resize_north(64 + rng.below(400))
    link.resize_south(64 + rng.below(400))
    link.take_turn_over((_, turn) => {
      for sent in turn {
        expect sent.frame().content is :probe(_) or not byte_ids(sent).any(id => arrived.has(id))
      }

      heard = thin(edit rng, turn)
      arrived.extend(heard.flat_map(byte_ids))
      earlier.extend(heard)
      with_echoes(edit rng, heard, earlier)
    })

    expect link.turns <= 1000
  }

  link.expect_exact()
}

test "an exchange finishes though sizes keep changing, and frames are few and late" (
  northward: Gaps,
  southward: Gaps,
  seed: u64,
) {
  var link = Link.new(records(1, 100), records(11, 120)), rng = random.new(seed)
  var to_south = Sieve { gaps: southward }, to_north = Sieve { gaps: northward }
  var delay = Delay.new(rng.below(4))
  link.start(1)
  while not link.is_over() {
    link.resize_north(64 + rng.below(4000))
    link.resize_south(64 + rng.below(400))
    link.take_turn_over((sender, turn) => match sender {
      :north => to_south.pass(turn)
      :south => to_north.pass(delay.pass(turn))
    })

    expect link.turns <= 20_000
  }

  link.expect_exact()
}

test "a lost receipt is sent again, though south has taken in the records that it lacked" {
  var link = link_before_report(7)
  expect link.south_answers().size == 1
  link.south = link.south.union(link.now().south[0].missing_here)

  link.trade_one_frame_each()
  link.expect_usual_answer()
}
