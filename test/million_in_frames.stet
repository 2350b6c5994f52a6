// Sends a million records in frames through noise, and checks the answer and its cost.

import reconcile { FramedInitiator, FramedResponder, Inventory }
import ../radio { Radio, Weather }
import ../tests/lacked { Lacked }
import ../tests/numbered { no_records, records }

fn check(name: Str, north: Inventory<32>, south: Inventory<32>, frame_size: Int, max_bytes: Int) {
  var radio = Radio.new(Weather { bit_flip: 0.0001 })
  start = Clock.monotonic()
  outcome = radio.reconcile_in_frames(north, south, 1, frame_size, frame_size)
  elapsed = Clock.monotonic() - start
  Console.print("{name}: {radio.bytes_sent} bytes and {radio.turns} turns in {elapsed}")

  if not Lacked.between(north, south).is_told_in(outcome) { panic("the answer is wrong") }
  if radio.bytes_sent > max_bytes { panic("too many bytes were sent") }
  if elapsed > 20s { panic("it took more than seconds") }
}

// South holds nothing, and both sizes change in every turn, so the pieces have no length in common.
fn check_changing_sizes(north: Inventory<32>, max_bytes: Int) {
  sizes = [256, 129, 1000, 64, 200]
  var radio = Radio.new(Weather { bit_flip: 0.0001 }), south = Inventory<32>.of([]), requests = 0
  var initiator = FramedInitiator.new(:north, north, 1, [0; 8], 256)
  var responder = FramedResponder.new(:south, [1; 8], 256)
  start = Clock.monotonic()
  while not initiator.is_over() {
    size = sizes[requests % sizes.size]
    initiator.set_frame_size(size)
    responder.set_frame_size(size)
    initiator.time_out()
    turn = initiator.take_frames()
    var answers = List<List<u8>>()
    for frame in turn.flat_map(sent => radio.carry(sent)) {
      reply = responder.receive(south, frame) catch _ { continue }
      if reply.difference is some(found) { south = found.missing_here }
      answers.append(reply.frames)
    }

    for frame in answers.flat_map(sent => radio.carry(sent)) {
      _ = initiator.receive(north, frame) catch _ { none }
    }

    if (turn + answers).any(frame => frame.size > size) { panic("a frame is too large") }
    requests += 1
  }

  elapsed = Clock.monotonic() - start
  Console.print("in changing sizes: {radio.bytes_sent} bytes and {requests} requests in {elapsed}")
  if south != north { panic("the answer is wrong") }
  if radio.bytes_sent > max_bytes { panic("too many bytes were sent") }
  if elapsed > 20s { panic("it took more than seconds") }
}

fn main() {
  (all, nothing) = (records<32>(1, 1_000_000), no_records<32>())
  check("south lacks them all", all, nothing, 256, max_bytes: 55_000_000)
  check("north lacks them all", nothing, all, 256, max_bytes: 55_000_000)
  check("in the smallest frames", all, nothing, 64, max_bytes: 100_000_000)
  check_changing_sizes(all, max_bytes: 100_000_000)
}
