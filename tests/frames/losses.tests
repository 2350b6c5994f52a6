// Frames that are lost, repeated and reordered.

import random
import ../numbered { records }
import ./link { Link, Sent }

// Loses one frame in five, and shuffles the rest.
fn thin(edit rng: random.Rng, turn: [Sent]) -> List<Sent> {
  var heard = List<Sent>()
  for sent in turn {
    if not rng.chance(0.2) { heard.push(sent) }
  }

  rng.shuffle(edit heard)
  heard
}

// Follows one frame in five by an echo of any of the earlier ones.
fn with_echoes(edit rng: random.Rng, turn: [Sent], earlier: [Sent]) -> List<Sent> {
  var heard = List<Sent>()
  for sent in turn {
    heard.push(sent)
    if rng.chance(0.2) and rng.choice(earlier) is some(echo) { heard.push(echo) }
  }

  heard
}

test "an exchange between sizes of 64 and 1,000 finishes, through losses, shuffles and echoes" {
  var link = Link.new(north_size: 64, south_size: 1000), rng = random.new(each(0..5))
  link.start(1)
  while not link.is_over() {
    turn = thin(edit rng, link.north_speaks())
    answers = link.south_hears(with_echoes(edit rng, turn, copy link.sent))
    heard = thin(edit rng, answers)
    link.north_hears(with_echoes(edit rng, heard, copy link.sent))
    expect link.turns <= 60
  }

  link.expect_usual_answer()
}

test "a piece that has arrived is only sent again if it was a probe, and all its answer was lost" (
  seed: u64,
  is_small: Bool,
) {
  size = if is_small { 64 } else { 256 }
  var link = Link.new(records(1, 300), records(21, 330), size, size), rng = random.new(seed)
  var arrived = Set<Text>(), earlier = List<Sent>()
  link.start(1)
  while not link.is_over() {
    var turn = link.north_speaks(), probe: Text? = none
    for is_north in [true, false] {
      expect not turn.any(sent => sent.piece_id() is some(id) and arrived.has(id))
      heard = thin(edit rng, turn)
      if not is_north and heard.is_empty() and probe is some(id) { _ = arrived.swap_remove(id) }
      if is_north {
        probe = if heard is [sent] and sent.frame().content is :probe(_) {
          sent.piece_id()
        } else {
          none
        }
      }

      arrived.extend(heard.filter_map(sent => sent.piece_id()))
      earlier.extend(heard)
      repeated = with_echoes(edit rng, heard, earlier)
      if is_north { turn = link.south_hears(repeated) } else { link.north_hears(repeated) }
    }

    expect link.turns <= 1000
  }

  link.expect_exact()
}

test "after a fade, the exchange goes on from where it was" {
  var link = Link.new()
  link.start(1)
  arrived = copy link.south_answers()[..100]
  link.north_hears(arrived)
  for _ in 0..50 { expect link.north_speaks().size == 1 }
  expect link.waits == 50 and link.now().north == []
  expect link.initiator?.arriving() is some(arrival)
    and 20_000 < arrival.bytes_heard < 25_600
    and arrival.size > arrival.bytes_heard

  before = link.sent.size
  link.go_on()
  link.expect_usual_answer()
  ids = Set.of(arrived.filter_map(sent => sent.piece_id()))
  expect not link.sent[before..].any(sent => sent.piece_id() is some(id) and ids.has(id))
}

test "once the exchange is over, a silence gives nothing to send" {
  var link = Link.new(records(1, 3), records(2, 4))
  link.run(1)
  edit initiator = link.initiator else panic("it has run")
  initiator.time_out()
  expect initiator.take_frames() == []
}

test "if the frames of a fade all arrive after it, the rest of the table is still sent once" {
  var link = Link.new(), late = List<Sent>()
  link.start(1)
  table = link.south_answers()
  link.north_hears(table[..100])
  for _ in 0..50 { late.append(link.north_speaks()) }
  answers = link.south_hears(late)
  expect answers.size == table.size - 100 + 49
  link.north_hears(answers)
  link.go_on()
  link.expect_usual_answer()
}

test "while south can't be heard, it sends one frame a turn" {
  var link = Link.new()
  link.start(1)
  _ = link.south_answers()
  for _ in 0..20 { expect link.south_answers().size == 1 }
  link.go_on()
  link.expect_usual_answer()
}

// Lets just one frame through after each gap, in one direction.
type Sieve { gaps: List<u8>, passed: Size = 0, lost: Size = 0 }

fn Sieve.pass(edit self, turn: [Sent]) -> List<Sent> {
  var heard = List<Sent>()
  for sent in turn {
    if @lost < Int(@gaps[@passed % @gaps.size]) % 12 {
      @lost += 1
    } else {
      heard.push(sent)
      @passed += 1
      @lost = 0
    }
  }

  heard
}

type Gaps = List<u8> where 1 <= it.size <= 4

test "however few frames get through, and in whatever rhythm, the exchange finishes" (
  northward: Gaps,
  southward: Gaps,
) {
  var link = Link.new(records(1, 100), records(11, 120), 2000, 256)
  var to_south = Sieve { gaps: southward }, to_north = Sieve { gaps: northward }
  link.start(1)
  while not link.is_over() {
    answers = link.south_hears(to_south.pass(link.north_speaks()))
    link.north_hears(to_north.pass(answers))
    expect link.turns <= 20_000
  }

  link.expect_exact()
}

test "an exchange finishes though each answer comes after north has stopped waiting for it" {
  var link = Link.new(records(1, 300), records(21, 330)), rng = random.new(each(0..5))
  var on_the_way = List.filled(each(1, 5), List<Sent>())
  link.start(1)
  while not link.is_over() {
    on_the_way.push(link.south_hears(thin(edit rng, link.north_speaks())))
    link.north_hears(thin(edit rng, on_the_way.remove(0)))
    expect link.turns <= 1000
  }

  link.expect_exact()
}

// Names each byte of a message that a frame carries.
fn byte_ids(sent: Sent) -> List<(Bool, Int, Int)> {
  piece = sent.piece() else return []
  step = sent.frame().header.step
  List.filled_by(piece.bytes.size, i => (sent.sender == :north, step, piece.offset + i))
}

test "though both sizes change in every turn, only a probe repeats a byte that has arrived" (
  seed: u64,
) {
  var link = Link.new(records(1, 300), records(21, 330)), rng = random.new(seed)
  var arrived = Set<(Bool, Int, Int)>(), earlier = List<Sent>()
  link.start(1)
  while not link.is_over() {
    link.resize_north(64 + rng.below(400))
    link.resize_south(64 + rng.below(400))
    var turn = link.north_speaks()
    for is_north in [true, false] {
      for sent in turn {
        expect sent.frame().content is :probe(_) or not byte_ids(sent).any(id => arrived.has(id))
      }

      heard = thin(edit rng, turn)
      arrived.extend(heard.flat_map(byte_ids))
      earlier.extend(heard)
      repeated = with_echoes(edit rng, heard, earlier)
      if is_north { turn = link.south_hears(repeated) } else { link.north_hears(repeated) }
    }

    expect link.turns <= 1000
  }

  link.expect_exact()
}

test "an exchange finishes though sizes keep changing, and frames are few and late" (
  northward: Gaps,
  southward: Gaps,
  seed: u64,
) {
  var link = Link.new(records(1, 100), records(11, 120)), rng = random.new(seed)
  var to_south = Sieve { gaps: southward }, to_north = Sieve { gaps: northward }
  var on_the_way = List.filled(rng.below(4), List<Sent>())
  link.start(1)
  while not link.is_over() {
    link.resize_north(64 + rng.below(4000))
    link.resize_south(64 + rng.below(400))
    on_the_way.push(link.south_hears(to_south.pass(link.north_speaks())))
    link.north_hears(to_north.pass(on_the_way.remove(0)))
    expect link.turns <= 20_000
  }

  link.expect_exact()
}

test "a lost receipt is sent again, though south has taken in the records that it lacked" {
  var link = Link.new()
  link.start(7)
  table = link.south_answers()
  link.north_hears(table)
  expect link.south_answers().size == 1
  link.south = link.south.union(link.now().south[0].missing_here)

  link.trade_one_frame_each()
  link.expect_usual_answer()
}
