// Two stations in one program, with a radio between them that carries short frames and flips bits.

import reconcile { FramedInitiator, FramedResponder, Inventory }
import ../radio { Radio, Weather }

fn crates(first: Int, last: Int) -> Inventory<8> {
  Inventory.of(List.filled_by(last - first + 1, i => u64(first + i).be_bytes()))
}

fn main() {
  var north = crates(1, 10_000), south = crates(4, 10_002)
  var radio = Radio.new(Weather { bit_flip: 0.0001 })
  var initiator = FramedInitiator.new(:north, north, 1, Random.bytes(8), frame_size: 256)
  var responder = FramedResponder.new(:south, Random.bytes(8), frame_size: 256)
  while not initiator.is_over() {
    // On a real link, north first goes on listening until it has been quiet for a while.
    initiator.time_out()
    turn = initiator.take_frames()

    var answers = List<List<u8>>()
    for frame in turn.flat_map(sent => radio.carry(sent)) {
      reply = responder.receive(south, frame) catch _ { continue }
      if reply.difference is some(found) { south = south.union(found.missing_here) }
      answers.append(reply.frames)
    }

    for frame in answers.flat_map(sent => radio.carry(sent)) {
      progress = initiator.receive(north, frame) catch _ { continue }
      match progress else continue {
        :renumbered | :stalled => {}
        :reconciled(found) => north = north.union(found.missing_here)
        :finished => Console.print("they now agree: {north == south}")
        :failed(obstacle) => Console.print("they have to start again, since {obstacle}")
      }
    }
  }
}
