import ./framed_responder { FramedResponder }

test "a fade that outlasts the count of turns doesn't end the exchange" {
  (north, south) = (Inventory<1>.of([[1]]), Inventory<1>.of([[2]]))
  var framed = FramedInitiator.new(:north, north, 1, [0; 8], 64)
  var responder = FramedResponder.new(:south, [0; 8], 64)
  framed.round.turn = u32.max_value() - 2
  for round in 0..100 {
    // Only the first half of each turn gets through, and one in three is lost.
    framed.time_out()
    for _ in 0..2 {
      frames = framed.take_frames()
      for bytes in frames[..if round % 3 == 0 { 0 } else { frames.size.ceil_div(2) }] {
        answers = responder.receive(south, bytes).frames catch _ { continue }
        if answers is [first, ..] {
          _ = framed.receive(north, first) catch _ { none }
        }
      }
    }
  }

  expect framed.is_over()
}

test "once every turn has the last number, a late frame is still told from a restart" {
  (north, south) = (Inventory<1>.of([[1]]), Inventory<1>.of([[2]]))
  var framed = FramedInitiator.new(:north, north, 1, [0; 8], 20_000)
  var responder = FramedResponder.new(:south, [0; 8], 64)
  framed.round.turn = u32.max_value()
  estimator = framed.take_frames()[0]
  framed.time_out()
  wanted = framed.take_frames()[0]
  late = responder.receive(south, wanted).frames[0]
  _ = framed.receive(north, responder.receive(south, estimator).frames[0])
  expect framed.receive(north, late) fails :out_of_turn
  expect framed.arriving() is not none

  responder = FramedResponder.new(:south, [1; 8], 64)
  _ = framed.receive(north, responder.receive(south, wanted).frames[0])
  expect framed.arriving() is none and framed.take_frames().size == 1
}
