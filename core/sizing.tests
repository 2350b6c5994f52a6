import ./estimator { Estimator }
import ./iblt { Table }
import ../tests/numbered { record_list }

test "first tables seldom stall, and aren't wasteful" {
  count = each(1, 5, 30, 100, 1000)
  records = record_list<8>(0, count - 1)
  var stalls = 0, cells = 0
  for trial in 0..100 {
    estimate = Estimator.of(u64(trial), records).compare(records[..0])
    var first = Table<8>.new(u64(1000 + trial), first_width(estimate))
    first.toggle_all(records)
    cells += first.cells.size
    if first.peel() is none { stalls += 1 }
  }

  expect stalls <= 6
  expect cells / 100 <= 1800 * count / 1000 + 16
}

test next_width {
  1    => 2
  2    => 4
  1000 => 1501
}

test "a table is only sent if it's smaller than the records" {
  // Four cells of 12 bytes are as large as six records of 8.
  expect not is_table_smaller(1, List.filled(6, [u8(0); 8]))
  expect is_table_smaller(1, List.filled(7, [u8(0); 8]))
}
