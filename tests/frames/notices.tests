// What it costs, in frames, for south to say why an exchange can't finish.

import leb128
import reconcile { FramedInitiator, FramedResponder, Inventory, Obstacle }
import ../../core/frame { Content, Format, Frame, Header }
import ../../core/pieces { Cut }
import ../../core/wanted { Wanted }

fn expect_within_limit(frames: [List<u8>]) {
  expect 1 <= frames.size <= 2 and frames.sum(bytes => bytes.size) <= 128
}

// Returns the frames by which south tells north of the obstacle.
fn notice<n>(obstacle: Obstacle, frame_size: Int) -> List<List<u8>> {
  var north = Inventory<n>.of([[1; n]]), south = Inventory<n>.of([[2; n]])
  var initiator = FramedInitiator.new(:north, north, 7, [0; 8], Int.max_value())
  last: u64 = if obstacle == :out_of_numbers { u64.max_value() } else { 6 }
  var responder = FramedResponder.new(:south, [0; 8], frame_size, last)
  for _ in 0..2 {
    answers = responder.receive(south, initiator.take_frames()[0]).frames
    for bytes in answers {
      if initiator.receive(north, bytes) is some(:failed(told)) {
        expect told == obstacle
        return answers
      }
    }

    south = Inventory<n>.of([])
    if obstacle == :forgotten { responder = FramedResponder.new(:south, [1; 8], frame_size) }
  }

  panic("north wasn't told")
}

test "that the inventory changed takes 105 bytes in frames of 64 to 70, and 71 in larger ones" {
  expect notice<32>(:inventory_changed, each(64..=70)).sum(bytes => bytes.size) == 105
  expect notice<32>(:inventory_changed, each(71, 256)) is [bytes] and bytes.size == 71
}

// A record's size takes another byte from 128 on, and from 16,384.
test "any obstacle takes at most two frames and 128 bytes, for short records and long ones" {
  obstacle = each(Obstacle.all)
  for size in List.filled_by(14, i => 64 + i) + [256, Int.max_value()] {
    expect_within_limit(notice<1>(obstacle, size))
    expect_within_limit(notice<127>(obstacle, size))
    expect_within_limit(notice<128>(obstacle, size))
    expect_within_limit(notice<16_384>(obstacle, size))
  }
}

// Such a message has 36 bytes and the record's size. Only the lengths of the numbers matter, and
// from 128 bytes up it's one frame. Each stall makes the table half as large again, so no exchange
// has 128 steps.
test "that holds for every size of frame, and records up to the longest that a list can be" {
  (record_size, step) = (1 << each(0..=48), each(1, 127))
  var message = List.filled(36, u8(0))
  leb128.put(edit message, u64(record_size))
  header = Header { sender: :south, role: :responder(0), seed: 0, step, turn: 1 }
  for frame_size in 64..=128 {
    format = Format { record_size, frame_size }
    cut = Cut { message, piece_size: format.piece_size(step, message.size) }
    frames =
      cut.pieces(Wanted {}).map(piece => format.encode(Frame { header, content: :piece(piece) }))
    expect_within_limit(frames)
    expect frame_size < 128 or frames.size == 1
  }
}
