// The two stations, through many stalls and exchanges, with any earlier message heard again.

import reconcile { Initiator, Inventory, Responder }
import ./lacked { Lacked }
import ./numbered { records }
import ./told { Told }

// Two stations whose estimator is of the responder's own records. So the first table is as small as
// can be, as it would be after the worst of estimates.
type Underestimate {
  north: Inventory<8>,
  south: Inventory<8>,
  initiator: Initiator,
  responder: Responder,
  sent: List<List<u8>> = [],
  stalls: Int = 0,
  told: Told<8> = Told {},
}

fn Underestimate.new(north: Inventory<8>, south: Inventory<8>) -> Underestimate {
  Underestimate {
    north,
    south,
    initiator: Initiator.new(:north, south, 1, Random.bytes(8)),
    responder: Responder.new(:south, Random.bytes(8)),
  }
}

fn Underestimate.tell_responder(edit self, message: [u8]) -> List<u8>? {
  reply = @responder.receive(@south, message) catch _ { return none }
  if reply.difference is some(found) { @told.south.push(found) }
  @sent.push(reply.message)
  reply.message
}

fn Underestimate.tell_initiator(edit self, message: [u8]) {
  progress = @initiator.receive(@north, message) catch _ { return }
  if progress is :renumbered | :failed(_) { panic("neither station has lost anything") }
  if progress is :stalled { @stalls += 1 }
  @told.add(progress)
}

// On a clear link, every request is answered, and every answer leads to something new.
fn Underestimate.take_turn(edit self) {
  request = @initiator.request else return
  @sent.push(request)
  @tell_initiator(@tell_responder(request) else panic("the request was refused"))
  expect @initiator.request != request
}

// Each station has been given the right difference, just once.
fn Underestimate.finish(edit self) {
  for _ in 0..30 { @take_turn() }
  expect @initiator.request is none
  @told.expect_finished(Lacked.between(@north, @south))
}

fn Underestimate.recent(self, back: u8) -> List<u8> {
  @sent[@sent.size - 1 - Int(back) % @sent.size]
}

fn Underestimate.start_again(edit self) {
  last = @responder.last_exchange else panic("no exchange has begun")
  @initiator = Initiator.new(:north, @south, last + 1, Random.bytes(8))
  @told = Told {}
  @take_turn()
}

test "however low the estimate, retries end with a large enough table or with all the records" {
  var stations = Underestimate.new(records(each(300, 1900), 2099), records(0, 1999))
  stations.finish()
  expect stations.stalls >= 9
}

// An echo can be of any earlier message, from either station and any exchange.
type Step =
  | take_turn
  | lose_answer
  | echo_to_initiator(u8)
  | echo_to_responder(u8)
  | start_again
  | finish

type Steps = List<Step> where it.size <= 40

test "whatever has been lost, repeated or given up on, a clear link finishes the exchange" (
  steps: Steps,
  is_small: Bool,
) {
  size = if is_small { 12 } else { 100 }
  var stations = Underestimate.new(records(0, size - 1), records(4, size + 4))
  stations.take_turn()
  for step in steps {
    match step {
      :take_turn => stations.take_turn()
      :lose_answer => _ = stations.tell_responder(stations.initiator.request else continue)
      :echo_to_initiator(back) => stations.tell_initiator(stations.recent(back))
      :echo_to_responder(back) => _ = stations.tell_responder(stations.recent(back))
      :start_again => stations.start_again()
      :finish => stations.finish()
    }
  }

  stations.finish()
}
