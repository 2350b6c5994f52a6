import ../tests/numbered { no_records, records }

const our_stock = records<8>(0, 99)
const their_stock = records<8>(0, 119)
const nonce = u64(1).le_bytes()
const fifth = Exchange { number: 5, initiator_nonce: 1, responder_nonce: 2 }

fn answer(edit initiator: Initiator, body: Body<8>, exchange: Exchange = fifth) -> Progress<8> {
  initiator.receive(our_stock, message.encode(Message { sender: :south, exchange, body }))
}

fn cells(attempt: u64, width: Size, digest: Digest = their_stock.digest()) -> Body<8> {
  var contents = Table<8>.new(attempt, width)
  contents.toggle_all(their_stock.records)
  :cells(attempt, digest, contents)
}

fn request_of(initiator: Initiator) -> Body<8> {
  message.decode<8>(initiator.request else panic("there's no request")).body
}

test "a table that's too small is a stall, and the next one gives the difference" {
  var initiator = Initiator.new(:north, our_stock, 5, nonce)
  expect request_of(initiator) is :estimator(_)

  // Some of the records can be peeled from this, but not all.
  expect answer(edit initiator, cells(0, 6)) is :stalled
  expect request_of(initiator) == :retry(1)
  expect answer(edit initiator, cells(0, 6)) fails :out_of_turn
  expect answer(edit initiator, cells(1, 20)) is :reconciled(found)
    and found.missing_here == records<8>(100, 119)
    and found.missing_there == no_records<8>()

  expect request_of(initiator) is :report(_)
  expect answer(edit initiator, cells(1, 20)) fails :out_of_turn
  expect answer(edit initiator, :receipt) is :finished
  expect initiator.request is none
  expect answer(edit initiator, :receipt) fails :out_of_turn
}

test "records that don't match the digest are never a success" {
  var initiator = Initiator.new(:north, our_stock, 5, nonce)
  wrong = records<8>(0, 118).digest()
  expect answer(edit initiator, cells(0, 20, wrong)) is :stalled
  expect answer(edit initiator, :everything(wrong, their_stock)) fails :unconfirmed
  expect answer(edit initiator, :everything(wrong, records<8>(0, 118))) is :reconciled(_)
}

test "all the records, heard a second time, don't give the difference again" {
  var initiator = Initiator.new(:north, our_stock, 5, nonce)
  everything: Body<8> = :everything(their_stock.digest(), their_stock)
  expect answer(edit initiator, everything) is :reconciled(_)
  expect answer(edit initiator, everything) fails :out_of_turn
  expect answer(edit initiator, :receipt) is :finished
  expect answer(edit initiator, everything) fails :out_of_turn
}

test "an echo, a request, an early receipt and another exchange's table are refused" {
  var initiator = Initiator.new(:north, our_stock, 5, nonce)
  expect initiator.receive(our_stock, initiator.request else []) fails :own_message
  expect answer(edit initiator, request_of(initiator)) fails :out_of_turn
  expect answer(edit initiator, :receipt) fails :out_of_turn
  other = each(
    Exchange { ..fifth, number: 4 },
    Exchange { ..fifth, number: 6 },
    Exchange { ..fifth, initiator_nonce: 2 },
  )
  expect answer(edit initiator, cells(0, 20), other) fails :other_exchange(5)
}

test "after its first table, it only listens to the responder that sent that" {
  var initiator = Initiator.new(:north, our_stock, 5, nonce)
  expect answer(edit initiator, cells(0, 6)) is :stalled
  other = Exchange { ..fifth, responder_nonce: each(none, some(3)) }
  expect answer(edit initiator, cells(1, 20), other) fails :other_exchange(5)
}

test "a number that's too low is raised once, and not after the first table" {
  var initiator = Initiator.new(:north, our_stock, 2, nonce)
  second = Exchange { number: 2, initiator_nonce: 1 }
  expect answer(edit initiator, :too_low(1), second) fails :out_of_turn
  expect answer(edit initiator, :too_low(4), second) is :renumbered
  expect initiator.request == Initiator.new(:north, our_stock, 5, nonce).request
  expect answer(edit initiator, :too_low(5), second) fails :other_exchange(5)
  expect answer(edit initiator, cells(0, each(6, 20))) is :stalled | :reconciled(_)
  expect answer(edit initiator, :too_low(5)) fails :out_of_turn
}

test "an exchange that has failed stays failed" {
  var initiator = Initiator.new(:north, our_stock, 5, nonce)
  expect answer(edit initiator, cells(0, 20)) is :reconciled(_)
  expect answer(edit initiator, each(:changed, :forgotten)) is :failed(_)
  expect answer(
    edit initiator,
    each(:receipt, :changed, :forgotten, cells(0, 20)),
  ) fails :out_of_turn
  expect initiator.request is none
}

test "each exchange's estimator has a seed of its own" {
  exchanges = Set.of(List.filled_by(20, i => u64(i)) + List.filled_by(64, bit => u64(1) << bit))
  var seeds = Set<u64>()
  for exchange in exchanges {
    :estimator(sketch) = request_of(Initiator.new(:north, records<8>(0, 9), exchange, nonce))
      else panic("no estimator")
    seeds.add(sketch.seed)
  }

  expect seeds.size == exchanges.size
}
