// Whole exchanges, seen as a user of the package sees them. Numbered records are as regular as
// records can be, which a weak hash would stumble on.

import crc
import reconcile { Initiator, Inventory, Responder }
import ../radio { Outcome, Radio, Weather }
import ./numbered { record_list, records }

const estimator_bytes = 12_837
const storm = Weather { loss: 0.2, garbling: 0.2, echo: 0.5 }

// The plain version: one station simply looks through all of the other's records.
fn lacked<n>(by: [[u8; n]], others: [[u8; n]]) -> List<[u8; n]> {
  held = Set.of(by)
  Set.of(others).keys().filter(record => not held.has(record)).sorted_by(record => record[..])
}

fn reconcile_exactly<n>(
  edit radio: Radio,
  north: List<[u8; n]>,
  south: List<[u8; n]>,
  exchange: u64,
) -> Outcome<n> {
  outcome = radio.reconcile(Inventory.of(north), Inventory.of(south), exchange, max_requests: 500)
  expect outcome.initiator.missing_here.records == lacked(north, south)
  expect outcome.initiator.missing_there.records == lacked(south, north)
  expect outcome.responder.missing_here.records == lacked(south, north)
  expect outcome.responder.missing_there.records == lacked(north, south)
  outcome
}

test "both stations learn exactly what each lacks, in a storm" (
  north: List<[u8; 5]>,
  south: List<[u8; 5]>,
  common: u8,
  exchange: u64,
) {
  var radio = Radio.new(storm, seed: exchange)
  both = record_list<5>(0, 3 * Int(common) - 1)
  _ = reconcile_exactly(edit radio, north + both, both + south, exchange)
}

test "empty, equal, nested and disjoint inventories" {
  (a, b) = each((1, 0), (0, 0), (0, 599), (1, 599), (300, 899), (600, 1199))
  (c, d) = each((1, 0), (0, 599))
  var radio = Radio.new()
  _ = reconcile_exactly(edit radio, record_list<32>(a, b), record_list<32>(c, d), 1)
  _ = reconcile_exactly(edit radio, record_list<2>(c, d), record_list<2>(a, b), 2)
}

test "records of one byte" {
  var radio = Radio.new()
  all = List.filled_by(256, i => [u8(i)])
  _ = reconcile_exactly(edit radio, copy all[1..], copy all[..255], 1)
}

// If they couldn't be told apart, the answer would still be right, but only after every table had
// stalled and the whole inventory had been sent.
test "long records that differ only in their last bytes are found with the first table" {
  var radio = Radio.new()
  outcome = reconcile_exactly(edit radio, record_list<301>(0, 399), record_list<301>(5, 404), 1)
  expect outcome.stalls == 0 and radio.bytes_sent <= estimator_bytes + 40 * 301
}

// One radio carries them all, so messages from earlier exchanges come back too.
test "tables that stall by chance are retried, while the inventories change between exchanges" {
  var radio = Radio.new(storm), stalls = 0, refusals = 0
  for day in 0..150 {
    (north, south) = (record_list<8>(day, day + 199), record_list<8>(day + 2, day + 202))
    outcome = reconcile_exactly(edit radio, north, south, u64(day))
    stalls += outcome.stalls
    refusals += outcome.refusals
  }

  expect stalls > 0 and refusals > 100
}

// So few differences are counted exactly, and only the table's seed can change what happens.
test "records that stall in one exchange don't in the others" {
  stalls = List.filled_by(200, exchange => {
    var radio = Radio.new()
    reconcile_exactly(
      edit radio,
      record_list<8>(0, 99),
      record_list<8>(3, 101),
      u64(exchange),
    ).stalls
  })

  expect 0 < stalls.sum() <= 12
}

// Only the estimator's seed can change the size of the first table.
test "an estimate that's off in one exchange is off differently in the next" {
  (north, south) = (records<8>(0, 1999), records<8>(150, 2149))
  var responder = Responder.new(:south, Random.bytes(8)), sizes = Set<Int>()
  for exchange in 0..20 {
    request = Initiator.new(:north, north, u64(exchange), Random.bytes(8)).request else []
    sizes.add(responder.receive(south, request).message.size)
  }

  expect sizes.size >= 8
}

test "stations that always use the same number get new seeds too" {
  (north, south) = (records<8>(0, 99), records<8>(3, 101))
  var estimators = Set<List<u8>>(), tables = Set<List<u8>>()
  for _ in 0..20 {
    var responder = Responder.new(:south, Random.bytes(8))
    request = Initiator.new(:north, north, 1, Random.bytes(8)).request else []
    reply = responder.receive(south, request).message

    // These bytes are all cells, with none of the header or the checksum.
    estimators.add(copy request[100..request.size - 8])
    tables.add(copy reply[100..reply.size - 8])
  }

  expect estimators.size == 20 and tables.size == 20
}

// Returns the median of three exchanges, since any one of them may stall by chance.
fn traffic(size: Int, differences: Int) -> Int {
  var radio = Radio.new(), costs = List<Int>()
  half = differences / 2
  (north, south) = (record_list<32>(0, size - 1), record_list<32>(half, size + half - 1))
  for exchange in 0..3 {
    before = radio.bytes_sent
    _ = reconcile_exactly(edit radio, north, south, u64(exchange))
    costs.push(radio.bytes_sent - before - estimator_bytes)
  }

  costs.sorted()[1]
}

test "traffic follows the differences, and not the size of the inventories" {
  size = each(3000, 20_000)
  differences = each(0, 10, 100, 1000)
  expect traffic(size, differences) <= 800 + 100 * differences
}

test "a station can take the records it lacks before the exchange has finished" {
  var north = records<8>(0, 199), south = records<8>(3, 203)
  var initiator = Initiator.new(:north, north, 1, Random.bytes(8))
  var responder = Responder.new(:south, Random.bytes(8))
  offer = responder.receive(south, initiator.request else [])
  :reconciled(found) = initiator.receive(north, offer.message) else panic("it stalled")
  north = north.union(found.missing_here)
  lost = responder.receive(south, initiator.request else [])
  south = south.union(lost.difference?.missing_here else panic("there's no difference"))
  again = responder.receive(south, initiator.request else [])
  expect initiator.receive(north, again.message) is :finished
  expect north == south and north.records == record_list<8>(0, 203)
}

test "the exchange fails if a shared record has gone since the table was sent" {
  (north, south) = (records<8>(0, 199), records<8>(3, 203))
  var initiator = Initiator.new(:north, north, 1, Random.bytes(8))
  var responder = Responder.new(:south, Random.bytes(8))
  offer = responder.receive(south, initiator.request else [])
  expect initiator.receive(north, offer.message) is :reconciled(_)
  changed = south.without(records<8>(100, 100))
  reply = responder.receive(changed, initiator.request else [])
  expect reply.difference is none
  expect initiator.receive(north, reply.message) is :failed(:inventory_changed)
}

test "a station that both starts and answers exchanges isn't reconciled with its own echo" {
  north = records<8>(0, 199)
  var initiator = Initiator.new(:north, north, 1, Random.bytes(8))
  var responder = Responder.new(:north, Random.bytes(8))
  expect responder.receive(north, initiator.request else []) fails :own_message

  // South starts an exchange with the same number, and north's answer to it comes back.
  request = Initiator.new(:south, records<8>(3, 203), 1, Random.bytes(8)).request else []
  expect initiator.receive(north, responder.receive(north, request).message) fails :own_message
}

// Changes a byte and mends the checksum, as damage does once in 2^64 times.
fn slipped_past_checksum(message: [u8], at: u16, change: u8) -> List<u8> {
  var bytes = copy message[..message.size - 8]
  bytes[Int(at) % bytes.size] ^= change
  concat([bytes, crc.crc64(0, bytes).le_bytes()])
}

type Turn = Int where 0 <= it < 4

test "damage that the checksum misses still can't give a wrong answer" (
  turn: Turn,
  at: u16,
  change: u8,
  is_small: Bool,
) {
  size = if is_small { 10 } else { 200 }
  (ours, theirs) = (record_list<8>(0, size - 1), record_list<8>(3, size + 3))
  (north, south) = (Inventory.of(ours), Inventory.of(theirs))
  var initiator = Initiator.new(:north, north, 1, Random.bytes(8))
  var responder = Responder.new(:south, Random.bytes(8))
  for round in 0..10 {
    var request = initiator.request else break
    if turn == 2 * round { request = slipped_past_checksum(request, at, change) }
    reply = responder.receive(south, request) catch _ { continue }
    if reply.difference is some(found) {
      expect found.missing_here.records == lacked(theirs, ours)
      expect found.missing_there.records == lacked(ours, theirs)
    }

    var answer = reply.message
    if turn == 2 * round + 1 { answer = slipped_past_checksum(answer, at, change) }
    progress = initiator.receive(north, answer) catch _ { continue }
    if progress is :reconciled(found) {
      expect found.missing_here.records == lacked(ours, theirs)
      expect found.missing_there.records == lacked(theirs, ours)
    }
  }
}
