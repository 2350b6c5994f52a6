import crc
import ./tests/lacked { Lacked }
import ./tests/numbered { records }

test "a clear radio delivers each message once, and counts its bytes" {
  var radio = Radio.new()
  expect radio.carry([1, 2, 3]) == [[1, 2, 3]] and radio.carry([4]) == [[4]]
  expect radio.bytes_sent == 4
}

test "bad weather loses, garbles and repeats messages" {
  message = List.filled(200, u8(7))
  var silent = Radio.new(Weather { loss: 1.0 })
  expect silent.carry(message) == [] and silent.bytes_sent == 200

  var noisy = Radio.new(Weather { garbling: 1.0 })
  for _ in 0..30 { expect noisy.carry(message) is [heard] and heard != message }

  var echoing = Radio.new(Weather { echo: 1.0 })
  expect echoing.carry([1]) == [[1]] and echoing.carry([2]) == [[2], [1]]
}

test "a link that carries nothing intact is a failure" {
  var radio = Radio.new(each(Weather { loss: 1.0 }, Weather { garbling: 1.0 }))
  inventory = Inventory<1>.of([[1]])
  expect radio.reconcile(inventory, inventory, 1, max_requests: 5) fails GaveUp { requests: 5 }
}

test "a radio can be used again with the same exchange number" {
  var radio = Radio.new(Weather { loss: 0.3, echo: 1.0 }, seed: u64(each(0..30)))
  (north, south) = (Inventory<1>.of([[1]]), Inventory<1>.of([[2]]))
  _ = radio.reconcile(north, north, 1)
  expect radio.reconcile(north, south, 1).initiator.missing_here == south
}

test "a number that's too low costs a radio one more estimator" {
  var radio = Radio.new()
  inventory = Inventory<1>.of([[1]])
  _ = radio.reconcile(inventory, inventory, 4_000_000_000)
  first = radio.bytes_sent
  _ = radio.reconcile(inventory, inventory, each(1, 4_000_000_000))
  expect radio.bytes_sent - first == first + 12_837 + 37
}

test "a radio says when its numbers have run out" {
  var radio = Radio.new()
  inventory = Inventory<1>.of([[1]])
  _ = radio.reconcile(inventory, inventory, u64.max_value())
  expect radio.reconcile(inventory, inventory, 1) fails :out_of_numbers
}

test "a run finishes though estimators that the responder never heard keep taking its place" {
  var radio = Radio.new(Weather { echo: 1.0 }, seed: u64(each(0..10)))
  (north, south) = (Inventory<1>.of([[1]]), Inventory<1>.of([[2]]))
  for number in 100..105 {
    _ = radio.carry(Initiator.new(:north, south, u64(number), Random.bytes(8)).request else [])
  }

  outcome = radio.reconcile(north, south, 1)
  expect Lacked { by_north: south, by_south: north }.is_told_in(outcome)
}

// With so few numbers, they're often repeated or out of order.
type Number = u64 where it < 3

data Run { exchange: Number, north: List<[u8; 1]>, south: List<[u8; 1]>, is_by_hand: Bool }

type Runs = List<Run> where it.size <= 8

test "each run's outcome is about its own inventories, whatever the radio has carried" (
  runs: Runs,
  seed: u64,
) {
  var radio = Radio.new(Weather { loss: 0.5, echo: 1.0 }, seed)
  for run in runs {
    (north, south) = (Inventory.of(run.north), Inventory.of(run.south))
    if run.is_by_hand {
      var responder = Responder.new(:south, Random.bytes(8))
      request = Initiator.new(:north, north, run.exchange, Random.bytes(8)).request else []
      _ = radio.carry(request)
      _ = radio.carry(responder.receive(south, request).message)
      continue
    }

    outcome = radio.reconcile(north, south, run.exchange, max_requests: 500)
    expect Lacked.between(north, south).is_told_in(outcome)
  }
}

test "each bit is flipped with the chance that's given" {
  zeros = List.filled(10_000, u8(0))
  for (chance, low, high) in [
    (0.0, 0, 0),
    (0.01, 700, 900),
    (0.5, 39_500, 40_500),
    (1.0, 80_000, 80_000),
  ] {
    var radio = Radio.new(Weather { bit_flip: chance })
    expect radio.carry(zeros) is [heard]
      and low <= heard.sum(byte => Int(byte.count_ones())) <= high
  }
}

test "a radio counts turns, whether or not they're heard" {
  inventory = Inventory<1>.of([[1]])
  var clear = Radio.new(), dead = Radio.new(Weather { loss: 1.0 })
  _ = clear.reconcile(inventory, inventory, 1)
  expect clear.turns == 4
  _ = clear.reconcile_in_frames(inventory, inventory, 1)
  expect clear.turns == 8
  expect dead.reconcile_in_frames(inventory, inventory, 1, max_requests: 5) fails GaveUp {
    requests: 5,
  }

  expect dead.turns == 5 and dead.bytes_sent > 12_837
}

test "a radio refuses a small frame, and keeps its last number when the size changes" {
  var radio = Radio.new()
  inventory = Inventory<1>.of([[1]])
  expect radio.reconcile_in_frames(inventory, inventory, 1, 63, 64) fails FrameTooSmall { size: 63 }
  expect radio.reconcile_in_frames(inventory, inventory, 1, 64, 63) fails FrameTooSmall { size: 63 }
  _ = radio.reconcile_in_frames(inventory, inventory, u64.max_value())
  expect radio.reconcile_in_frames(inventory, inventory, 1, 64, each(64, 256)) fails :out_of_numbers
}

test "a run with another size sets it, and doesn't restart the responder" {
  var radio = Radio.new()
  inventory = Inventory<1>.of([[1]])
  _ = radio.reconcile_in_frames(inventory, inventory, 1)
  var expected = copy radio.framed else panic("it has run")
  expect radio.reconcile_in_frames(inventory, inventory, 2, 64, 63) fails FrameTooSmall { size: 63 }
  expect radio.framed == expected

  expected.set_frame_size(64)
  expect radio.reconcile_in_frames(inventory, inventory, 2, 64, 64, 0) fails GaveUp { .. }
  expect radio.framed == expected

  before = radio.history.size
  _ = radio.reconcile_in_frames(inventory, inventory, 2, 64, 64)
  expect radio.history[before..].all(frame => frame.size <= 64)
}

test "each run in frames is about its own inventories, in any weather" (runs: Runs, seed: u64) {
  var radio = Radio.new(Weather { loss: 0.3, garbling: 0.1, echo: 0.5, bit_flip: 0.000_01 }, seed)
  for run in runs {
    (north, south) = (Inventory.of(run.north), Inventory.of(run.south))

    // This leaves an exchange unfinished, with frames that were never heard.
    max_requests = if run.is_by_hand { 1 } else { 1000 }
    outcome = radio.reconcile_in_frames(
      north,
      south,
      run.exchange,
      2000,
      64,
      max_requests,
    ) catch _ {
      expect run.is_by_hand
      continue
    }

    expect Lacked.between(north, south).is_told_in(outcome)
  }
}

// The figures are recorded, and not worked out. They change if a format does, or a station's choice
// of what to send, or the order in which the radio draws its faults and nonces.
test "a seed always gives the same messages, frames and figures" {
  (north, south) = (records<8>(1, 300), records<8>(21, 330))
  var radio = Radio.new(Weather { loss: 0.3, garbling: 0.1, echo: 0.5, bit_flip: 0.000_001 }, 7)
  var refusals = 0, checksum: u64 = 0
  for number in [u64(5), 6, 2] {
    refusals += radio.reconcile(north, south, number).refusals
    refusals += radio.reconcile_in_frames(north, south, number, 256, 100).refusals
  }

  // Each message and frame ends with a CRC, which stands for the rest of it.
  for bytes in radio.history { checksum = crc.crc64(checksum, bytes.last_items(8)) }
  expect (radio.bytes_sent, radio.turns, refusals) == (253_696, 121, 264)
  expect checksum == 4_261_137_144_312_226_792
}
