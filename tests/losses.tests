// Frames that are lost, repeated and reordered.

import random
import ./link { Link, Sent, records }

// Loses one frame in five, and shuffles the rest.
fn thin(edit rng: random.Rng, turn: [Sent]) -> List<Sent> {
  var heard = List<Sent>()
  for sent in turn {
    if not rng.chance(0.2) { heard.push(sent) }
  }

  rng.shuffle(edit heard)
  heard
}

// Follows one frame in five by an echo of any of the earlier ones.
fn with_echoes(edit rng: random.Rng, turn: [Sent], earlier: [Sent]) -> List<Sent> {
  var heard = List<Sent>()
  for sent in turn {
    heard.push(sent)
    if rng.chance(0.2) and rng.choice(earlier) is some(echo) { heard.push(echo) }
  }

  heard
}

test "an exchange between sizes of 64 and 1,000 finishes, through losses, shuffles and echoes" {
  var link = Link.new(north_size: 64, south_size: 1000), rng = random.new(each(0..5))
  link.start(1)
  while not link.is_over() {
    turn = thin(edit rng, link.north_speaks())
    answers = link.south_hears(with_echoes(edit rng, turn, copy link.sent))
    heard = thin(edit rng, answers)
    link.north_hears(with_echoes(edit rng, heard, copy link.sent))
    expect link.turns <= 60
  }

  link.expect_usual_answer()
}

test "a piece that has arrived is never sent again, whatever else is lost, shuffled or repeated" (
  seed: u64,
  is_small: Bool,
) {
  size = if is_small { 64 } else { 256 }
  var link = Link.new(records(1, 300), records(21, 330), size, size), rng = random.new(seed)
  var arrived = Set<Text>(), earlier = List<Sent>()
  link.start(1)
  while not link.is_over() {
    var turn = link.north_speaks()
    for is_north in [true, false] {
      expect not turn.any(sent => sent.piece_id() is some(id) and arrived.has(id))
      heard = thin(edit rng, turn)
      arrived.extend(heard.filter_map(sent => sent.piece_id()))
      earlier.extend(heard)
      repeated = with_echoes(edit rng, heard, earlier)
      if is_north { turn = link.south_hears(repeated) } else { link.north_hears(repeated) }
    }

    expect link.turns <= 1000
  }

  link.expect_exact()
}

test "after a fade, the exchange goes on from where it was" {
  var link = Link.new()
  link.start(1)
  arrived = copy link.south_answers()[..100]
  link.north_hears(arrived)
  for _ in 0..50 { expect link.north_speaks().size == 1 }
  expect link.waits == 50 and link.now().north == []
  expect link.initiator?.arriving() is some(arrival)
    and 20_000 < arrival.bytes_heard < 25_600
    and arrival.size > arrival.bytes_heard

  before = link.sent.size
  link.go_on()
  link.expect_usual_answer()
  ids = Set.of(arrived.filter_map(sent => sent.piece_id()))
  expect not link.sent[before..].any(sent => sent.piece_id() is some(id) and ids.has(id))
}

test "once the exchange is over, a silence gives nothing to send" {
  var link = Link.new(records(1, 3), records(2, 4))
  link.run(1)
  edit initiator = link.initiator else panic("it has run")
  initiator.time_out()
  expect initiator.take_frames() == []
}
