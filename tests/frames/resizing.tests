// Frame sizes that are changed. Unless a test says otherwise, north holds 1 to 10,000, south holds
// 501 to 10,500, and both are made with a size of 256. A Link checks every frame against the size
// that its sender was last set to.

import random
import reconcile { FrameTooSmall, Station }
import ../../radio { Radio, Weather }
import ../numbered { records }
import ./faults { Delay, Gaps, Sieve, thin, with_echoes }
import ./link { Link, Sent, link_before_report, small_link }

fn largest(frames: [Sent], sender: Station) -> Int {
  sizes = frames.filter(sent => sent.sender == sender).map(sent => sent.bytes.size)
  sizes.max() else panic("it sent nothing")
}

fn Link.resize_both(edit self, size: Int) {
  @resize_north(size)
  @resize_south(size)
}

test "south keeps its last number, and north keeps its own size" {
  var link = Link.new()
  link.run(7)
  link.resize_south(128)
  expect link.responder.frame_size() == 128 and link.responder.last_exchange == 7

  before = link.sent.size
  link.run(8)
  link.expect_usual_answer()
  expect link.initiator?.number() == 8
  expect largest(link.sent[before..], :south) <= 128 < largest(link.sent[before..], :north)
}

test "south doesn't forget the exchange if its size is set just before the report" {
  var link = link_before_report(1)
  link.resize_south(64)
  before = link.sent.size
  link.go_on()
  link.expect_usual_answer()
  expect largest(link.sent[before..], :south) <= 64
}

test "south keeps what it has of the estimator, and puts a larger size to use" {
  var link = Link.new()
  link.start(1)
  estimator = link.hear_part_of_estimator(30)
  arrival = link.responder.arriving()
  link.resize_south(1000)
  expect link.responder.arriving() == arrival and arrival?.bytes_heard == 30 * 220

  link.go_on()
  link.expect_usual_answer()
  link.expect_sent_once(estimator[..30])
  expect 900 < largest(link.sent, :south) <= 1000
}

test "halfway through the table, just the rest of it is sent, in the new size" {
  var link = Link.new()
  link.start(1)
  table = link.south_answers()
  link.north_hears(table[..100] + table[101..150])
  arrival = link.initiator?.arriving() else panic("part of the table has arrived")
  size = each(64, 255, 1000)
  link.resize_south(size)

  rest = link.south_answers()
  expect rest.filter_map(sent => sent.piece()?.bytes.size).sum()
    == arrival.size - arrival.bytes_heard
  expect size - 3 <= largest(rest, :south) <= size
  link.north_hears(rest)
  link.go_on()
  link.expect_usual_answer()
  expect link.turns == 6
}

test "a report that's waiting to be taken is cut to the new size, and takes no more turns" {
  var link = link_before_report(1)
  (size, before, turns) = (each(64, 1000), link.sent.size, link.turns)
  link.resize_north(size)
  expect link.initiator?.frame_size() == size
  link.go_on()
  link.expect_usual_answer()
  expect size - 3 <= largest(link.sent[before..], :north) <= size and link.turns == turns + 2
}

test "halfway through the report, just the rest of it is sent, in the new size" {
  var link = link_before_report(1)
  report = link.north_speaks()
  _ = link.south_hears(report[..10] + report[11..30])
  arrival = link.responder.arriving() else panic("part of the report has arrived")
  link.take_turn()
  size = each(64, 255, 1000)
  link.resize_north(size)

  rest = link.north_speaks()
  expect rest.filter_map(sent => sent.piece()?.bytes.size).sum()
    == arrival.size - arrival.bytes_heard
  expect size - 3 <= largest(rest, :north) <= size
  receipt = link.south_hears(rest)
  link.north_hears(receipt)
  link.expect_usual_answer()
}

test "north keeps what it has of the table, and a wanted frame that's waiting is still one frame" {
  var link = Link.new(south_size: 64)
  link.start(1)
  table = link.south_answers()
  link.north_hears(table.chunks(2).map(pair => pair[0]))
  edit initiator = link.initiator else panic("it has started")
  initiator.time_out()
  var unchanged = copy initiator
  expect unchanged.take_frames() is [wanted] and wanted.size > 250

  initiator.set_frame_size(64)
  expect initiator.take_frames() is [wanted] and wanted.size <= 64
  expect initiator.arriving() == unchanged.arriving() and initiator.arriving() is not none
}

test "a probe is cut again, so a smaller size gets through a link that loses every long frame" {
  var link = Link.new()
  link.start(1)
  for _ in 0..5 {
    heard = link.north_speaks().filter(sent => sent.bytes.size <= 64)
    answers = link.south_hears(heard)
    link.north_hears(answers)
  }

  expect link.sent.last()?.frame().content is some(:probe(_)) and link.responder.arriving() is none
  link.resize_north(64)
  link.go_on()
  link.expect_usual_answer()
}

fn frames_if_nothing_is_set() -> List<Sent> {
  var link = Link.new()
  link.run(1)
  link.sent
}

test "a size below 64 is refused, and changes nothing" {
  var link = Link.new()
  link.start(1)
  expect link.resize_north(63) fails FrameTooSmall { size: 63 }
  expect link.resize_south(63) fails FrameTooSmall { size: 63 }
  expect link.resize_north(0) fails FrameTooSmall { size: 0 }
  expect link.resize_south(0) fails FrameTooSmall { size: 0 }
  expect link.initiator?.frame_size() == 256 and link.responder.frame_size() == 256
  link.go_on()
  link.expect_usual_answer()
  expect link.sent == frames_if_nothing_is_set()
}

test "setting the size that a station has changes nothing" {
  var link = Link.new()
  link.start(1)
  while not link.is_over() {
    turn = link.north_speaks()
    link.resize_both(256)
    answers = link.south_hears(turn)
    link.north_hears(answers)
    link.resize_both(256)
  }

  link.expect_usual_answer()
  expect link.sent == frames_if_nothing_is_set()
}

test "an exchange that has finished stays over" {
  var link = Link.new()
  link.run(1)
  edit initiator = link.initiator else panic("it has run")
  initiator.set_frame_size(100)
  expect initiator.is_over() and initiator.take_frames() == []
  initiator.time_out()
  expect initiator.is_over() and initiator.take_frames() == []
}

// Names each byte of a message that a frame carries.
fn byte_ids(sent: Sent) -> List<(Bool, Int, Int)> {
  piece = sent.piece() else return []
  step = sent.frame().header.step
  List.filled_by(piece.bytes.size, i => (sent.sender == :north, step, piece.offset + i))
}

test "though both sizes change in every turn, only a probe repeats a byte that has arrived" (
  seed: u64,
) {
  var link = small_link(), rng = random.new(seed)
  var arrived = Set<(Bool, Int, Int)>(), earlier = List<Sent>()
  link.start(1)
  while not link.is_over() {
    link.resize_north(64 + rng.below(400))
    link.resize_south(64 + rng.below(400))
    link.take_turn_over((_, turn) => {
      for sent in turn {
        expect sent.frame().content is :probe(_) or not byte_ids(sent).any(id => arrived.has(id))
      }

      heard = thin(edit rng, turn)
      arrived.extend(heard.flat_map(byte_ids))
      earlier.extend(heard)
      with_echoes(edit rng, heard, earlier)
    })

    expect link.turns <= 1000
  }

  link.expect_exact()
}

test "an exchange finishes though sizes keep changing, and frames are few and late" (
  northward: Gaps,
  southward: Gaps,
  seed: u64,
) {
  var link = Link.new(records(1, 100), records(11, 120)), rng = random.new(seed)
  var to_south = Sieve { gaps: southward }, to_north = Sieve { gaps: northward }
  var delay = Delay.new(rng.below(4))
  link.start(1)
  while not link.is_over() {
    link.resize_north(64 + rng.below(4000))
    link.resize_south(64 + rng.below(400))
    link.take_turn_over((sender, turn) => match sender {
      :north => to_south.pass(turn)
      :south => to_north.pass(delay.pass(turn))
    })

    expect link.turns <= 20_000
  }

  link.expect_exact()
}

fn carry(edit radio: Radio, turn: [Sent]) -> List<Sent> {
  turn.flat_map(sent => radio.carry(sent.bytes).map(bytes => Sent { ..sent, bytes }))
}

// Runs an exchange at one bad bit in 1,000, and calls `resize` before each of north's turns.
fn run_in_noise(seed: Int, resize: fn(edit Link) fails FrameTooSmall) -> Link {
  var link = Link.new(), radio = Radio.new(Weather { bit_flip: 0.001 }, u64(seed))
  link.start(1)
  while not link.is_over() {
    resize(edit link)
    link.take_turn_over((_, turn) => carry(edit radio, turn))
    expect link.turns <= 2000
  }

  link.expect_usual_answer()
  link
}

test "at one bad bit in 1,000, stations that are set to 128 take a median of at most 450,000 bytes" {
  links = List.filled_by(9, seed => run_in_noise(seed, link => if link.turns == 0 {
    link.resize_both(128)
  }))

  expect links.all(link => link.sent.all(sent => sent.bytes.size <= 128))
  expect links.map(link => link.bytes_sent()).sorted()[4] <= 450_000
}

// Left at 256, these exchanges take a median of 744,223 bytes and 493 turns.
test "it pays to set them to 128 even after the table has been sent once" {
  links = List.filled_by(9, seed => run_in_noise(seed, link => {
    if link.initiator?.arriving() is not none { link.resize_both(128) }
  }))

  expect links.map(link => link.bytes_sent()).sorted()[4] <= 450_000
  expect links.map(link => link.turns).sorted()[4] <= 350
}
