// Power cuts, wrong clocks and recounts, one at a time. North holds 1 to 200, and south 1 to 201.

import ./pair { Pair, records }

test "an exchange whose number was used before isn't given the earlier one's answer" {
  var pair = Pair {}
  pair.run(7)
  pair.expect_north_lacks(records(201, 201))
  pair.recount_south(201, 300)
  pair.start(7)
  for message in pair.sent_by(:south) { _ = pair.north_hears(message) }
  expect pair.now().north == [] and pair.has_request()
}

test "a responder that has lost its number is given no difference by old messages" {
  var pair = Pair {}
  pair.run(7)
  pair.north = pair.south
  pair.restart_south(none)
  for message in pair.sent_by(:north) { _ = pair.south_hears(message) }
  expect pair.now().south.size == 1
}
