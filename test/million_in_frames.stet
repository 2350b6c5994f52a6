// Sends a million records in frames through noise, and checks the answer and its cost.

import reconcile { Inventory }
import ../radio { Radio, Weather }

fn record(number: Int) -> [u8; 32] {
  var bytes = [u8(0); 32]
  bytes[24..].copy_from(u64(number).be_bytes())
  bytes
}

fn check(name: Str, north: Inventory<32>, south: Inventory<32>, frame_size: Int, max_bytes: Int) {
  var radio = Radio.new(Weather { bit_flip: 0.0001 })
  start = Clock.monotonic()
  outcome = radio.reconcile_in_frames(north, south, 1, frame_size, frame_size)
  elapsed = Clock.monotonic() - start
  Console.print("{name}: {radio.bytes_sent} bytes and {radio.turns} turns in {elapsed}")

  (only_north, only_south) = (north.without(south), south.without(north))
  if outcome.initiator.missing_here != only_south
      or outcome.initiator.missing_there != only_north
      or outcome.responder.missing_here != only_north
      or outcome.responder.missing_there != only_south {
    panic("the answer is wrong")
  }

  if radio.bytes_sent > max_bytes { panic("too many bytes were sent") }
  if elapsed > 20s { panic("it took more than seconds") }
}

fn main() {
  all = Inventory.of(List.filled_by(1_000_000, i => record(i + 1)))
  nothing = Inventory<32>.of([])
  check("south lacks them all", all, nothing, 256, max_bytes: 55_000_000)
  check("north lacks them all", nothing, all, 256, max_bytes: 55_000_000)
  check("in the smallest frames", all, nothing, 64, max_bytes: 100_000_000)
}
