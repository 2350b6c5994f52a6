import codec

// With so few records, two generated lists often share some.
type Digit = u8 where it < 3

fn records_of(pairs: [(Digit, Digit)]) -> List<[u8; 2]> { pairs.map(((a, b)) => [u8(a), u8(b)]) }

test "an inventory is sorted, and holds each record once" {
  expect Inventory<2>.of([[2, 0], [1, 9], [2, 0], [0, 0]]).records == [[0, 0], [1, 9], [2, 0]]
}

test "inventories combine as sets do" (a: List<(Digit, Digit)>, b: List<(Digit, Digit)>) {
  (xs, ys) = (records_of(a), records_of(b))
  (left, right) = (Inventory.of(xs), Inventory.of(ys))
  only_left = xs.filter(record => not ys.has(record))
  only_right = ys.filter(record => not xs.has(record))
  expect left.union(right) == Inventory.of(xs + ys)
  expect left.without(right) == Inventory.of(only_left)
  expect left.symmetric_difference(right) == Inventory.of(only_left + only_right)
  expect ys.all(record => left.has(record) == xs.has(record))
  expect (left.digest() == right.digest()) == (only_left.is_empty() and only_right.is_empty())
}

// The expected value is from Python's hashlib.
test "the digest, worked by hand" {
  digest = Inventory<2>.of([[3, 4], [1, 2]]).digest()
  expect codec.hex(digest) == "de49d741e67ea1c42211240cc0dd16716e6c59b7c9b7acbedcf51905c25ba9e4"
}

// Record i starts with i, and then its byte k is i + k. The expected value is from hashlib too.
test "the digest of thousands of long records" {
  records = List.filled_by(2500, i => {
    var record = [u8(0); 100]
    for k in 2..100 { record[k] = u8.wrap(i + k) }
    record.store_be16(0, u16(i))
    record
  })

  digest = Inventory.of(records.reversed()).digest()
  expect codec.hex(digest) == "aa419b370da0967834cfa4f9e289e70c0de9c912c35b2cea7518b319764a0296"
}

test "a change to any byte of a record changes the digest" {
  var digests = Set.of([Inventory<301>.of([[0; 301]]).digest()])
  for at in 0..301 {
    var record = [u8(0); 301]
    record[at] = 1
    digests.add(Inventory.of([record]).digest())
  }

  expect digests.size == 302
}
