// Reconciles inventories of the size that the spec speaks of, and checks the answer and its cost.

import reconcile { Inventory }
import sha256
import ../examples/stations { Stations, record_size }
import ../radio { Radio }
import ../tests/lacked { Lacked }

fn check(name: Str, pair: Stations, max_bytes: Int) {
  var radio = Radio.new()
  start = Clock.monotonic()
  outcome = radio.reconcile(pair.north, pair.south, exchange: 1)
  elapsed = Clock.monotonic() - start
  Console.print("{name}: {radio.bytes_sent} bytes in {elapsed}")

  lacked = Lacked { by_north: pair.only_south, by_south: pair.only_north }
  if not lacked.is_told_in(outcome) { panic("the answer is wrong") }
  if radio.bytes_sent > max_bytes { panic("too many bytes were sent") }
  if elapsed > 20s { panic("it took more than seconds") }
}

// Each station in turn has all of these records, and the other lacks some.
fn check_one_sided(all: Inventory<record_size>, lacked: Inventory<record_size>, bytes_each: Int) {
  (rest, nothing) = (all.without(lacked), Inventory<record_size>.of([]))
  max_bytes = 13_200 + bytes_each * lacked.size()
  check(
    "the initiator lacks {lacked.size()}",
    Stations { north: rest, south: all, only_north: nothing, only_south: lacked },
    max_bytes,
  )

  check(
    "the responder lacks {lacked.size()}",
    Stations { north: all, south: rest, only_north: lacked, only_south: nothing },
    max_bytes,
  )
}

// The plain version lays out all the bytes, and hashes them at once.
fn check_digest(inventory: Inventory<record_size>) {
  var bytes = concat([u64(record_size).le_bytes(), u64(inventory.size()).le_bytes()])
  for record in inventory.records { bytes.extend(record) }
  if inventory.digest() != sha256.sha256(bytes) { panic("the digest is wrong") }
}

fn main() {
  check("no differences", Stations.differing_by(0), max_bytes: 13_200)
  pair = Stations.differing_by(5001)
  check("5001 differences", pair, max_bytes: 13_200 + 100 * 5001)

  // With nothing in common, each station has to send all that it has, and little more.
  check("nothing in common", Stations.differing_by(2_000_000), max_bytes: 66_000_000)

  all = pair.north.union(pair.south)
  check_digest(all)
  check_one_sided(all, pair.only_north.union(pair.only_south), bytes_each: 110)

  // A station that has lost everything gets each record once.
  check_one_sided(all, all, bytes_each: record_size + 1)
}
