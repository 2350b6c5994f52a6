// The words in which callers are told of a refusal.

import reconcile { FramedInitiator, FramedResponder, Initiator, Inventory, Responder }

// Returns what each kind of station says of the bytes, if it refuses them.
fn refusals_of(bytes: [u8]) -> List<Text> {
  ours = Inventory<32>.of([])
  var initiator = Initiator.new(:north, ours, 7, [0; 8]), responder = Responder.new(:south, [0; 8])
  var framed_initiator = FramedInitiator.new(:north, ours, 7, [0; 8], 256)
  var framed_responder = FramedResponder.new(:south, [0; 8], 256)
  var words = List<Text>()
  { _ = initiator.receive(ours, bytes) } catch e { words.push("{e}") }
  { _ = responder.receive(ours, bytes) } catch e { words.push("{e}") }
  { _ = framed_initiator.receive(ours, bytes) } catch e { words.push("{e}") }
  { _ = framed_responder.receive(ours, bytes) } catch e { words.push("{e}") }
  words
}

test "every kind of station refuses a stuck line in the same words" {
  (count, byte, words) = each<(Size, u8, Text)>(
    (8, 0, "the message arrived intact, but doesn't follow the format"),
    (9, 0, "the message was damaged on its way"),
    (16, 255, "the other station uses version 255 of the format"),
  )
  expect refusals_of(List.filled(count, byte)) == List.filled(4, words)
}

test "a frame size that's too small is refused, saying what's needed" {
  var words = List<Text>()
  {
    _ = FramedInitiator.new(:north, Inventory<32>.of([]), 7, [0; 8], 63)
  } catch e {
    words.push("{e}")
  }

  { _ = FramedResponder.new(:south, [0; 8], 63) } catch e { words.push("{e}") }
  expect words == List.filled(2, "a frame needs room for 64 bytes, and not 63")
}
