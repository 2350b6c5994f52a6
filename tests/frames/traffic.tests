// What exchanges in frames cost, on the simulated radio.

import reconcile { Inventory }
import ../../radio { Radio, Weather }
import ../lacked { Lacked }
import ../numbered { no_records, records }

test "at one bad bit in 10,000, the median exchange takes at most 160,000 bytes and 60 turns" {
  (north, south) = (records<32>(1, 10_000), records<32>(501, 10_500))
  lacked = Lacked<32> { by_north: records(10_001, 10_500), by_south: records(1, 500) }
  var bytes = List<Int>(), turns = List<Int>()
  for seed in 0..9 {
    var radio = Radio.new(Weather { bit_flip: 0.0001 }, u64(seed))
    expect lacked.is_told_in(radio.reconcile_in_frames(north, south, 1))
    bytes.push(radio.bytes_sent)
    turns.push(radio.turns)
  }

  expect bytes.sorted()[4] <= 160_000 and turns.sorted()[4] <= 60
}

// Both radios draw the same nonce for the initiator, so they carry the same messages.
fn expect_little_overhead<n>(north: Inventory<n>, south: Inventory<n>, seed: u64) {
  var whole = Radio.new(seed: seed), framed = Radio.new(seed: seed)
  expect whole.reconcile(north, south, 7).stalls
    == framed.reconcile_in_frames(north, south, 7).stalls
  expect framed.bytes_sent <= whole.bytes_sent * 6 / 5 + 500 and framed.turns == whole.turns
}

test "on a clear link, frames cost at most a fifth more bytes, plus 500, and no more turns" {
  (lacked, extra) = (each(0, 1, 40, 3000), each(0, 7, 3000))
  expect_little_overhead<32>(records(1, 3000), records(1 + lacked, 3000 + extra), u64(each(0..3)))
}

test "that holds for long records, and for a number that's too low" {
  long = Inventory.of(List.filled_by(256, i => [u8(i); 301]))
  expect_little_overhead(long, Inventory<301>.of([]), 0)

  var whole = Radio.new(), framed = Radio.new()
  _ = whole.reconcile(long, long, 7)
  _ = framed.reconcile_in_frames(long, long, 7)
  (bytes, framed_bytes) = (whole.bytes_sent, framed.bytes_sent)
  _ = whole.reconcile(long, long, 7)
  _ = framed.reconcile_in_frames(long, long, 7)
  expect framed.bytes_sent - framed_bytes <= (whole.bytes_sent - bytes) * 6 / 5 + 500
  expect framed.turns == whole.turns
}

test "a radio's runs cost what their own frame sizes do, whatever came before" {
  (north, south) = (no_records<32>(), records<32>(1, 1000))
  var radio = Radio.new()
  for run, (size, cost) in [(64, 93_924), (1000, 49_586), (64, 93_924)] {
    (bytes, turns) = (radio.bytes_sent, radio.turns)
    _ = radio.reconcile_in_frames(north, south, u64(run + 1), 256, size)
    expect radio.bytes_sent - bytes == cost and radio.turns - turns == 4
  }
}
