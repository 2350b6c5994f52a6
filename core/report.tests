fn inventory_of(bytes: [u8]) -> Inventory<1> { Inventory.of(bytes.map(byte => [byte])) }

fn report_from(sender: Inventory<1>, receiver: Inventory<1>) -> Report<1> {
  found = difference.confirm(sender, sender.symmetric_difference(receiver), receiver.digest())
  Report.of(sender, found else panic("the true difference wasn't confirmed"), receiver.digest())
}

test "a report, worked by hand" {
  report = report_from(inventory_of("abXcde"), inventory_of("abcdfgeA"))
  expect report.records == inventory_of("X")
  expect report.gaps == [0, 5, 0]
}

test "the receiver of a report learns what each side lacks" (a: List<u8>, b: List<u8>) {
  found = report_from(inventory_of(a), inventory_of(b)).confirm(inventory_of(b))
  expect found?.missing_here == inventory_of(a.filter(byte => not b.has(byte)))
  expect found?.missing_there == inventory_of(b.filter(byte => not a.has(byte)))
}

test "a report that points at the wrong record, or past the end, isn't confirmed" {
  var report = report_from(inventory_of("ac"), inventory_of("abc"))
  report.gaps = [each(0, 2, 3, u64.max_value())]
  expect report.confirm(inventory_of("abc")) is none
}
