// Both stations start exchanges and answer them, at the same time and with the same numbers.
// Anything that has been sent may be heard by either, including the station that sent it.

import reconcile { Difference, Initiator, Inventory, Responder, Station }
import ./numbered { records }

// What runs at one station. `theirs` is only there to check the differences that it's given.
type Base {
  station: Station,
  ours: Inventory<8>,
  theirs: Inventory<8>,
  initiator: Initiator,
  responder: Responder,
  exchange: u64 = 1,
}

fn Base.new(station: Station, ours: Inventory<8>, theirs: Inventory<8>) -> Base {
  initiator = Initiator.new(station, ours, 1, Random.bytes(8))
  Base { station, ours, theirs, initiator, responder: Responder.new(station, Random.bytes(8)) }
}

fn Base.start_again(edit self) {
  @exchange += 1
  @initiator = Initiator.new(@station, @ours, @exchange, Random.bytes(8))
}

fn Base.expect_exact(self, found: Difference<8>) {
  expect found.missing_here == @theirs.without(@ours)
  expect found.missing_there == @ours.without(@theirs)
}

// Offers a message to both of the station's roles, and returns its reply.
fn Base.hear(edit self, message: [u8]) -> List<u8>? {
  progress = some(@initiator.receive(@ours, message)) catch _ { none }
  if progress is some(:reconciled(found)) { @expect_exact(found) }
  reply = @responder.receive(@ours, message) catch _ { return none }
  if reply.difference is some(found) { @expect_exact(found) }
  reply.message
}

type Step = send(Station) | hear_last(Station) | hear_any(Station, u8) | start_again(Station)
type Steps = List<Step> where it.size <= 40

test "whoever hears what, each difference is from the other station, and both exchanges finish" (
  steps: Steps,
  is_small: Bool,
) {
  size = if is_small { 12 } else { 100 }
  (north, south) = (records<8>(0, size - 1), records<8>(4, size + 4))
  var bases = [Base.new(:north, north, south), Base.new(:south, south, north)]
  var sent = bases.filter_map(base => base.initiator.request)
  for step in steps {
    match step {
      :send(station) => sent.push(bases[Int(station)].initiator.request else continue)
      :hear_last(station) => sent.push(bases[Int(station)].hear(sent[sent.size - 1]) else continue)
      :hear_any(station, at) => {
        sent.push(bases[Int(station)].hear(sent[Int(at) % sent.size]) else continue)
      }
      :start_again(station) => bases[Int(station)].start_again()
    }
  }

  // Now the link is clear, and the stations take turns to ask.
  for turn in 0..30 {
    asker = turn % 2
    request = bases[asker].initiator.request else continue
    reply = bases[1 - asker].hear(request) else panic("the request was refused")
    expect bases[asker].hear(reply) is none
  }

  expect bases.all(base => base.initiator.request is none)
}
