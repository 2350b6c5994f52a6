// Reconciles inventories of the size that the spec speaks of, and checks the answer and its cost.

import sha256
import ../examples/stations { Differences, Stations, record_size }
import ../radio { Radio }

fn check(differences: Differences, max_bytes: Int) {
  pair = Stations.differing_by(differences)
  var radio = Radio.new()
  start = Clock.monotonic()
  outcome = radio.reconcile(pair.north, pair.south, exchange: 1)
  elapsed = Clock.monotonic() - start
  Console.print("{differences} differences: {radio.bytes_sent} bytes in {elapsed}")

  if outcome.initiator.missing_here != pair.only_south
      or outcome.initiator.missing_there != pair.only_north
      or outcome.responder.missing_here != pair.only_north
      or outcome.responder.missing_there != pair.only_south {
    panic("the answer is wrong")
  }

  if radio.bytes_sent > max_bytes { panic("too many bytes were sent") }
  if elapsed > 20s { panic("it took more than seconds") }
}

// The plain version lays out all the bytes, and hashes them at once.
fn check_digest() {
  inventory = Stations.differing_by(0).north
  var bytes = concat([u64(record_size).le_bytes(), u64(inventory.size()).le_bytes()])
  for record in inventory.records { bytes.extend(record) }
  if inventory.digest() != sha256.sha256(bytes) { panic("the digest is wrong") }
}

fn main() {
  check_digest()
  check(0, max_bytes: 13_200)
  check(5001, max_bytes: 13_200 + 100 * 5001)

  // With nothing in common, each station has to send all that it has, and little more.
  check(2_000_000, max_bytes: 66_000_000)
}
