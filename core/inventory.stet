// A set of fixed-size records. It's kept as one sorted list, so two stations that hold the same
// records have the same digest, and give each record the same position.

import sha256

pub type Digest = [u8; 32]

// A set of records of n bytes each.
pub type Inventory<n> { pub readonly records: List<[u8; n]> }
  claim is_ascending(@records)

Inventory is Equal

spec fn is_ascending<n>(records: [[u8; n]]) -> Bool {
  every j in 0..records.size {
    every i in 0..j { records[i][..] < records[j][..] }
  }
}

// Takes records in any order. One that's repeated counts once.
pub fn Inventory.of(take records: List<[u8; n]>) -> Inventory<n> {
  claim every record: [u8; n] { result.records.has(record) == (old records).has(record) }

  records.sort_by(record => record[..])
  records.dedup()
  Inventory { records }
}

pub fn Inventory.size(self) -> Size { @records.size }

pub fn Inventory.has(self, record: [u8; n]) -> Bool {
  claim result == @records.has(record)

  at = @records.partition_point(other => other[..] < record[..])
  at < @records.size and @records[at] == record
}

// Returns the SHA-256 of the record size, the number of records, and the records in order.
pub fn Inventory.digest(self) -> Digest {
  claim result[..] == sha256.sha256_of(@spelling())

  spec start = spelled_sizes(n, @records.size)
  var hash = sha256.Sha256.new()
  hash.add(u64(n).le_bytes())
  hash.add(u64(@records.size).le_bytes())
  for at, record in @records {
    invariant hash.has_input(start + joined(@records[..at]))

    hash.add(record)
  }

  hash.digest()
}

// The bytes that the digest is of.
pub spec fn Inventory.spelling(self) -> [u8] { spelled_sizes(n, @records.size) + joined(@records) }

spec fn spelled_sizes(record_size: Size, count: Size) -> [u8] {
  u64(record_size).le_bytes()[..] + u64(count).le_bytes()[..]
}

spec fn joined<n>(records: [[u8; n]]) -> [u8] {
  claim result.size == records.size * n

  last = records.last() else return []
  joined(records[..records.size - 1]) + last[..]
}

// Returns the records that are in either. It makes a pass over both, as the next two do, so change
// an inventory in batches.
pub fn Inventory.union(self, other: Inventory<n>) -> Inventory<n> {
  claim every record: [u8; n] {
    result.records.has(record) == (@records.has(record) or other.records.has(record))
  }

  @merge(other, Keep { common: true, others: true })
}

// Returns the records that aren't in the other.
pub fn Inventory.without(self, other: Inventory<n>) -> Inventory<n> {
  claim every record: [u8; n] {
    result.records.has(record) == (@records.has(record) and not other.records.has(record))
  }

  @merge(other, Keep { common: false, others: false })
}

// Returns the records that are in just one of the two.
pub fn Inventory.symmetric_difference(self, other: Inventory<n>) -> Inventory<n> {
  claim every record: [u8; n] {
    result.records.has(record) == (@records.has(record) != other.records.has(record))
  }

  @merge(other, Keep { common: false, others: true })
}

// The records that only self has are always kept.
fn Inventory.merge(self, other: Inventory<n>, keep: Keep) -> Inventory<n> {
  claim every record: [u8; n] {
    result.records.has(record) == is_kept(record, @records, other.records, keep)
  }

  a = @records
  b = other.records
  var records = List<[u8; n]>(), i = 0, j = 0
  records.reserve(if keep.others { a.size + b.size } else { a.size })
  while i < a.size or j < b.size {
    // The next record of each list is above all that has been passed, so the result stays in order.
    invariant i == a.size or (is_above(a[i], records) and is_above(a[i], b[..j]))
    invariant j == b.size or (is_above(b[j], records) and is_above(b[j], a[..i]))

    // Nothing is kept that shouldn't be, and nothing that should be is left behind.
    invariant every record in records { is_kept(record, a, b, keep) }
    invariant every k in 0..i { not is_kept(a[k], a, b, keep) or records.has(a[k]) }
    invariant every k in 0..j { not is_kept(b[k], a, b, keep) or records.has(b[k]) }

    if i < a.size and j < b.size and a[i] == b[j] {
      if keep.common { records.push(a[i]) }
      i += 1
      j += 1
    } else if j == b.size or (i < a.size and a[i][..] < b[j][..]) {
      records.push(a[i])
      i += 1
    } else {
      if keep.others { records.push(b[j]) }
      j += 1
    }
  }

  Inventory { records }
}

// Whether a merge keeps the records that both lists have, and those that only the second has.
data Keep { common: Bool, others: Bool }

spec fn is_kept<n>(record: [u8; n], a: [[u8; n]], b: [[u8; n]], keep: Keep) -> Bool {
  if a.has(record) { keep.common or not b.has(record) } else { keep.others and b.has(record) }
}

spec fn is_above<n>(record: [u8; n], others: [[u8; n]]) -> Bool {
  every other in others { other[..] < record[..] }
}

// No byte of any record is left out, so two inventories can only share a digest if SHA-256 itself
// has a collision.
pub proof fn spelling_is_unique<n>(a: Inventory<n>, b: Inventory<n>) {
  require n > 0

  claim if a.spelling() == b.spelling() { a.records == b.records }

  prove joined(a.records) == a.spelling()[16..]
  prove joined(b.records) == b.spelling()[16..]

  if a.spelling() == b.spelling() { joined_is_unique(a.records, b.records) }
}

proof fn joined_is_unique<n>(a: [[u8; n]], b: [[u8; n]]) {
  require n > 0, joined(a) == joined(b)

  claim a == b

  if a.size > 0 {
    last = a.size - 1
    prove b.size == a.size
    prove joined(a[..last]) == joined(a)[..last * n]
    prove joined(b[..last]) == joined(b)[..last * n]
    prove a[last][..] == joined(a)[last * n..]
    prove b[last][..] == joined(b)[last * n..]
    joined_is_unique(a[..last], b[..last])
  }
}

// Stations that hold the same records have the same list, and so the same digest.
pub proof fn order_is_unique<n>(a: Inventory<n>, b: Inventory<n>) {
  require every record: [u8; n] { a.records.has(record) == b.records.has(record) }

  claim a.records == b.records

  same_members_sorted(a.records, b.records, (x, y) => x[..] < y[..])
}
