// Exchanges in frames. Unless a test says otherwise, north holds 1 to 10,000, south holds 501 to
// 10,500, and frames are of at most 256 bytes.

import crc
import reconcile {
  Arrival, FrameTooSmall, FramedInitiator, FramedResponder, Initiator, Inventory, Refusal,
  Responder,
}
import ../../core/frame { Format, Piece }
import ../numbered { no_records, records }
import ./link { Link, Sent, small_link }

test "equal inventories take at most 16,340 bytes and 8 turns" {
  var link = Link.new(south: records(1, 10_000))
  link.run(1)
  link.expect_lacked(no_records(), no_records())
  expect link.bytes_sent() <= 16_340 and link.turns <= 8 and link.waits == 0
}

test "the stations' sizes may differ, from 64 bytes up" {
  var link =
    Link.new(records(1, 300), records(21, 330), each(64, 65, 1000), each(64, Int.max_value()))
  link.run(1)
  link.expect_exact()
}

test "a size below 64 is refused" {
  size = each(63, 0, -1)
  expect FramedInitiator.new(:north, records<32>(1, 1), 1, [0; 8], size) fails FrameTooSmall { .. }
  expect FramedResponder.new(:south, [0; 8], size) fails FrameTooSmall { .. }
}

test "each caller is shown how much of a message has arrived" {
  var link = Link.new()
  link.start(1)
  estimator = link.north_speaks()
  expect link.responder.arriving() is none
  _ = link.south_hears(estimator[..2] + estimator[..2])
  expect link.responder.arriving() == Arrival { bytes_heard: 2 * 220, size: 12_837 }

  answers = link.south_hears(estimator[2..])
  expect link.responder.arriving() is none and link.initiator?.arriving() is none
  link.north_hears(answers[5..8])
  expect link.initiator?.arriving() is some(arrival) and arrival.bytes_heard == 3 * 218
}

test "a frame that's garbled, echoed or taken for a whole message is refused, and changes nothing" {
  var link = Link.new(records(1, 30), records(3, 33))
  link.run(1)
  var initiator = FramedInitiator.new(:north, link.north, 1, [0; 8], 256)
  var responder = FramedResponder.new(:south, [0; 8], 256)
  var whole_initiator = Initiator.new(:north, link.north, 1, [0; 8])
  var whole_responder = Responder.new(:south, [0; 8])
  (old_initiator, old_responder) = (initiator, responder)
  for at, sent in link.sent {
    var damaged = copy sent.bytes
    damaged[at % sent.bytes.size] ^= 4
    expect initiator.receive(link.north, damaged) fails :garbled
    expect responder.receive(link.south, damaged) fails :garbled
    expect whole_initiator.receive(link.north, sent.bytes) fails :malformed
    expect whole_responder.receive(link.south, sent.bytes) fails :malformed
    match sent.sender {
      :north => expect initiator.receive(link.north, sent.bytes) fails :own_message
      :south => expect responder.receive(link.south, sent.bytes) fails :own_message
    }
  }

  request = whole_initiator.request else []
  expect responder.receive(link.south, request) fails :malformed
  answer = whole_responder.receive(link.south, request).message
  expect initiator.receive(link.north, answer) fails :malformed
  expect initiator == old_initiator and responder == old_responder
}

// The messages that take several frames.
type Long = estimator | table | report

// Changes a frame, and gives it a good checksum.
fn forged(sent: Sent, change: fn(edit Piece)) -> Sent {
  var changed = sent.frame()
  :piece(piece) = edit changed.content else panic("it isn't a piece")
  change(edit piece)
  Sent { ..sent, bytes: Format { record_size: 32, frame_size: 1000 }.encode(changed) }
}

test "damage that a frame's checksum misses gives no wrong answer, and the exchange finishes" {
  var link = small_link()
  link.start(1)
  (kind, at, target) = (each(0..5), each(0, 2), each(Long.all))
  if target == :report { link.take_turn() }

  var turn = if target == :table { link.south_answers() } else { link.north_speaks() }
  turn[at] = forged(turn[at], piece => match kind {
    0 => piece.bytes[0] ^= 1
    1 => piece.message_size = 1 << 56
    2 => piece.offset = min(piece.offset + piece.bytes.size, piece.message_size - piece.bytes.size)
    3 => piece.offset += 1
    else => piece.bytes.truncate(5)
  })

  answers = if target == :table { turn } else { link.south_hears(turn) }
  link.north_hears(answers)
  link.go_on()
  link.expect_exact()
}

test "a frame of another version or record size is refused, saying which" {
  var initiator = FramedInitiator.new(:north, records<32>(1, 1), 1, [0; 8], 256)
  var responder = FramedResponder.new(:south, [0; 8], 256)
  bytes = initiator.take_frames()[0]
  shorter = Inventory<8>.of([])
  expect responder.receive(shorter, bytes) fails :other_record_size(32)
  expect initiator.receive(shorter, bytes) fails :other_record_size(32)

  version = u8(each(3, 5))
  var other = concat([[version], bytes[1..bytes.size - 8]])
  other.put_le64(crc.crc64(0, other))
  expect responder.receive(records<32>(1, 1), other) fails Refusal.other_version(version)
  expect initiator.receive(records<32>(1, 1), other) fails Refusal.other_version(version)
}
