// Numbered records, for the tests and the scripts. Every range includes both of its ends.

import ../core/inventory { Inventory }

// The record that's this number, big-endian.
pub fn record_of<n>(number: u64) -> [u8; n] {
  require n >= 8 or number >> (8 * n) == 0

  var bytes = [u8(0); n]
  kept = min(n, 8)
  bytes[n - kept..].copy_from(number.be_bytes()[8 - kept..])
  bytes
}

pub fn record_list<n>(first: Int, last: Int) -> List<[u8; n]> {
  List.filled_by(last - first + 1, i => record_of<n>(u64(first + i)))
}

pub fn records<n>(first: Int, last: Int) -> Inventory<n> {
  Inventory.of(record_list<n>(first, last))
}

pub fn no_records<n>() -> Inventory<n> { Inventory.of([]) }

// Returns the inventory with one record in place of another.
pub fn recounted<n>(held: Inventory<n>, was: Int, now: Int) -> Inventory<n> {
  held.without(records<n>(was, was)).union(records<n>(now, now))
}
