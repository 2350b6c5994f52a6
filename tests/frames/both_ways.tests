// Both stations have both roles on one radio, with the same numbers and nonces. Every frame is
// heard by all four, unless it's lost.

import random
import reconcile { Difference, FramedInitiator, FramedResponder, Inventory, Station }
import ../numbered { records }

// What runs at one station, and the differences that it's given.
type Base {
  station: Station,
  ours: Inventory<32>,
  initiator: FramedInitiator,
  responder: FramedResponder,
  found: List<Difference<32>> = [],
}

fn Base.new(station: Station, ours: Inventory<32>) -> Base {
  Base {
    station,
    ours,
    initiator: FramedInitiator.new(station, ours, 1, [0; 8], 1000),
    responder: FramedResponder.new(station, [0; 8], 256),
  }
}

// Offers a frame to both of the station's roles, and returns the responder's answers.
fn Base.hear(edit self, frame: [u8]) -> List<List<u8>> {
  progress = @initiator.receive(@ours, frame) catch _ { none }
  if progress is some(:reconciled(found)) { @found.push(found) }
  reply = @responder.receive(@ours, frame) catch _ { return [] }
  if reply.difference is some(found) { @found.push(found) }
  reply.frames
}

test "two exchanges at once don't mix, and no answer is answered" (seed: u64) {
  var bases = [Base.new(:north, records(1, 100)), Base.new(:south, records(5, 105))]
  var rng = random.new(seed)
  for round in 0..2 {
    for _ in 0..200 {
      var requests = List<List<u8>>(), answers = List<List<u8>>()
      for edit base in bases {
        frames = base.initiator.take_frames()
        if frames.is_empty() { base.initiator.time_out() }
        requests.append(frames)
      }

      rng.shuffle(edit requests)
      for frame in requests {
        if rng.chance(0.2) { continue }
        for edit base in bases { answers.append(base.hear(frame)) }
      }

      rng.shuffle(edit answers)
      for frame in answers {
        if rng.chance(0.2) { continue }
        for edit base in bases { expect base.hear(frame) == [] }
      }
    }

    for at in 0..2 {
      (ours, theirs) = (bases[at].ours, bases[1 - at].ours)
      expect bases[at].initiator.is_over() and bases[at].found.size == 2 * (round + 1)
      expect bases[at].found.all(found => found.missing_here == theirs.without(ours))
      expect bases[at].found.all(found => found.missing_there == ours.without(theirs))
    }

    // The next two exchanges reuse the number, so each is turned away first.
    for edit base in bases {
      base.initiator = FramedInitiator.new(base.station, base.ours, 1, [1; 8], 1000)
    }
  }
}
