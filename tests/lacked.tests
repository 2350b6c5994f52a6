import ../radio { Radio }
import ./numbered { records }

// Most other tests rely on this check, and would all pass if it overlooked something.
test "an answer isn't exact if either station is told wrongly about either's records" {
  (north, south) = (records<8>(1, 5), records<8>(3, 8))
  var radio = Radio.new()
  right = radio.reconcile(north, south, 1)
  wrong = if each(true, false) {
    radio.reconcile(records<8>(2, 5), south, 2)
  } else {
    radio.reconcile(north, records<8>(3, 7), 2)
  }

  lacked = Lacked.between(north, south)
  expect lacked == Lacked { by_north: records<8>(6, 8), by_south: records<8>(1, 2) }
  expect lacked.is_told_in(right)
  expect not lacked.is_told_by(wrong.initiator, right.responder)
  expect not lacked.is_told_by(right.initiator, wrong.responder)
}
