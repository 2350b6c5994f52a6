import codec

// With so few records, two generated lists often share some.
type Digit = u8 where it < 3

fn records_of(pairs: [(Digit, Digit)]) -> List<[u8; 2]> { pairs.map(((a, b)) => [u8(a), u8(b)]) }

test "an inventory is sorted, and holds each record once" {
  expect Inventory<2>.of([[2, 0], [1, 9], [2, 0], [0, 0]]).records == [[0, 0], [1, 9], [2, 0]]
}

test "inventories combine as sets do" (a: List<(Digit, Digit)>, b: List<(Digit, Digit)>) {
  (xs, ys) = (records_of(a), records_of(b))
  (left, right) = (Inventory.of(xs), Inventory.of(ys))
  only_left = xs.filter(record => not ys.has(record))
  only_right = ys.filter(record => not xs.has(record))
  expect left.union(right) == Inventory.of(xs + ys)
  expect left.without(right) == Inventory.of(only_left)
  expect left.symmetric_difference(right) == Inventory.of(only_left + only_right)
  expect ys.all(record => left.has(record) == xs.has(record))
  expect (left.digest() == right.digest()) == (only_left.is_empty() and only_right.is_empty())
}

// The expected value is from Python's hashlib.
test "the digest, worked by hand" {
  digest = Inventory<2>.of([[3, 4], [1, 2]]).digest()
  expect codec.hex(digest) == "de49d741e67ea1c42211240cc0dd16716e6c59b7c9b7acbedcf51905c25ba9e4"
}
