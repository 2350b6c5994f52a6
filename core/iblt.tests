import random
import ../tests/numbered { record_list, record_of }

fn table_of(seed: u64, width: Size, records: [[u8; 4]]) -> Table<4> {
  var result = Table<4>.new(seed, width)
  result.toggle_all(records)
  result
}

fn peeled(take remainder: Table<4>) -> List<[u8; 4]>? {
  remainder.peel().map(records => records.sorted_by(record => record[..]))
}

test "subtracting leaves only the records that differ" {
  var remainder = table_of(1, 12, record_list<4>(0, 999))
  remainder.toggle_all(record_list<4>(3, 1002))
  expect peeled(remainder) == record_list<4>(0, 2) + record_list<4>(1000, 1002)
}

test "a record of zeros isn't taken for an empty cell" (seed: u64) {
  expect peeled(table_of(seed, 1, [[0; 4]])) == record_list<4>(0, 0)
  expect peeled(table_of(seed, 1, [])) == List<[u8; 4]>()
}

// Peeling has to get as far as it can: until every cell that's in use is shared.
fn can_be_peeled(empty: Table<4>, records: [[u8; 4]]) -> Bool {
  var left = records.map(record => empty.place(record).cells)
  loop {
    at = left.find_where(own => own.any(cell => left.count(other => other.has(cell)) == 1))
      else break
    left.remove(at)
  }

  left.is_empty()
}

test "peeling gives everything if a plain search can, or else nothing" (seed: u64, count: u8) {
  records = record_list<4>(0, Int(count) % 40 - 1)
  found = peeled(table_of(seed, 8, records))
  if can_be_peeled(Table.new(seed, 8), records) {
    expect found == records
  } else {
    expect found is none
  }
}

test "records that stall with one seed come out with another" {
  records = record_list<4>(0, 21)
  stalls = List.filled_by(100, seed => peeled(table_of(u64(seed), 8, records)) is none)
  expect stalls.has(true) and stalls.has(false)
}

test "a record that's missing from one of its cells can't be peeled forever" {
  var broken = table_of(1, 1, [record_of<4>(7)])
  broken.cells[0] = Cell { sum: [0; 4], check: 0 }
  expect broken.peel() is none
}

test "a cell that's left with only a sum, or only a check, is a stall" {
  var broken = table_of(1, 4, [])
  broken.cells[5] = each(Cell<4> { sum: [0, 0, 0, 1], check: 0 }, Cell { sum: [0; 4], check: 2 })
  expect broken.peel() is none
}

test "noise is a stall" (seed: u64) {
  var rng = random.new(seed)
  cells = List.filled_by(32, _ => Cell {
    sum: u32.wrap(rng.next()).le_bytes(),
    check: u32.wrap(rng.next()),
  })

  expect peeled(Table { seed, cells }) is none
}

test "long records that differ in just one byte can all be peeled" {
  records = List.filled_by(301, at => {
    var record = [u8(0); 301]
    record[300 - at] = 1
    record
  })

  var remainder = Table<301>.new(1, 150)
  remainder.toggle_all(records)
  expect remainder.peel().map(found => found.sorted_by(record => record[..])) == records
}

test "a record is only peeled from a cell that it belongs in" (seed: u64) {
  var single = table_of(seed, 8, [record_of<4>(7)])
  homes = single.place(record_of<4>(7)).cells
  single.cells = List.filled(32, single.cells[homes[0]])
  for at in 0..32 {
    expect (single.lone_placement(at) is not none) == homes.has(at)
  }
}
