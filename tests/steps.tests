// The two stations, through many stalls and exchanges, with any earlier message heard again.

import reconcile { Difference, Initiator, Inventory, Responder }
import ./numbered { records }

// `answers` and `reports` are the differences that the initiator and the responder were given.
type Link {
  north: Inventory<8>,
  south: Inventory<8>,
  initiator: Initiator,
  responder: Responder,
  sent: List<List<u8>> = [],
  stalls: Int = 0,
  answers: List<Difference<8>> = [],
  reports: List<Difference<8>> = [],
}

// The estimator is of the responder's own records, so the first table is as small as can be, as it
// would be after the worst of estimates.
fn Link.new(north: Inventory<8>, south: Inventory<8>) -> Link {
  Link {
    north,
    south,
    initiator: Initiator.new(:north, south, 1, Random.bytes(8)),
    responder: Responder.new(:south, Random.bytes(8)),
  }
}

fn Link.tell_responder(edit self, message: [u8]) -> List<u8>? {
  reply = @responder.receive(@south, message) catch _ { return none }
  if reply.difference is some(found) { @reports.push(found) }
  @sent.push(reply.message)
  reply.message
}

fn Link.tell_initiator(edit self, message: [u8]) {
  match @initiator.receive(@north, message) catch _ { return } {
    :stalled => @stalls += 1
    :reconciled(found) => @answers.push(found)
    :finished => {}
    :renumbered | :failed(_) => panic("neither station has lost anything")
  }
}

// On a clear link, every request is answered, and every answer leads to something new.
fn Link.take_turn(edit self) {
  request = @initiator.request else return
  @sent.push(request)
  @tell_initiator(@tell_responder(request) else panic("the request was refused"))
  expect @initiator.request != request
}

// Each station has been given the right difference, just once.
fn Link.finish(edit self) {
  for _ in 0..30 { @take_turn() }
  expect @initiator.request is none
  (only_north, only_south) = (@north.without(@south), @south.without(@north))
  expect @answers is [found]
    and (found.missing_here, found.missing_there) == (only_south, only_north)
  expect @reports is [found]
    and (found.missing_here, found.missing_there) == (only_north, only_south)
}

fn Link.recent(self, back: u8) -> List<u8> { @sent[@sent.size - 1 - Int(back) % @sent.size] }

fn Link.start_again(edit self) {
  last = @responder.last_exchange else panic("no exchange has begun")
  @initiator = Initiator.new(:north, @south, last + 1, Random.bytes(8))
  @answers.clear()
  @reports.clear()
  @take_turn()
}

test "however low the estimate, retries end with a large enough table or with all the records" {
  var link = Link.new(records(each(300, 1900), 2099), records(0, 1999))
  link.finish()
  expect link.stalls >= 9
}

// An echo can be of any earlier message, from either station and any exchange.
type Step =
  | take_turn
  | lose_answer
  | echo_to_initiator(u8)
  | echo_to_responder(u8)
  | start_again
  | finish

type Steps = List<Step> where it.size <= 40

test "whatever has been lost, repeated or given up on, a clear link finishes the exchange" (
  steps: Steps,
  is_small: Bool,
) {
  size = if is_small { 12 } else { 100 }
  var link = Link.new(records(0, size - 1), records(4, size + 4))
  link.take_turn()
  for step in steps {
    match step {
      :take_turn => link.take_turn()
      :lose_answer => _ = link.tell_responder(link.initiator.request else continue)
      :echo_to_initiator(back) => link.tell_initiator(link.recent(back))
      :echo_to_responder(back) => _ = link.tell_responder(link.recent(back))
      :start_again => link.start_again()
      :finish => link.finish()
    }
  }

  link.finish()
}
