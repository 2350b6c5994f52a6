// Rules that involve both stations. This program is only here for its proofs.
//
// A generic function is proved for each record size that some program calls it with. The examples
// have records of 8 and 32 bytes, which can't show that the end of a longer one isn't overlooked.

import sha256
import ../core/difference { Difference }
import ../core/initiator { Initiator }
import ../core/inventory { Inventory }
import ../core/responder { Responder }

// Whatever records are guessed to differ, a confirmed answer is right.
fn confirm_any_guess<n>(
  ours: Inventory<n>,
  theirs: Inventory<n>,
  guess: Inventory<n>,
) -> Difference<n>? {
  claim if result is some(found) { is_right_unless_sha256_collides(found, ours, theirs) }

  found = try difference.confirm(ours, guess, theirs.digest())
  proof inventory.spelling_is_unique(found.theirs(ours), theirs)
  found
}

// The right guess is always confirmed.
fn confirm_right_guess<n>(ours: Inventory<n>, theirs: Inventory<n>) -> Difference<n>? {
  claim result is some(found) and found.is_between(ours, theirs)

  differing = ours.symmetric_difference(theirs)
  spec missing_here = differing.without(ours)
  proof inventory.order_is_unique(
    ours.without(differing.without(missing_here)).union(missing_here),
    theirs,
  )
  difference.confirm(ours, differing, theirs.digest())
}

// Either these are exactly the records that each lacks, or here are two different byte strings with
// the same SHA-256, which nobody has ever found.
spec fn is_right_unless_sha256_collides<n>(
  found: Difference<n>,
  ours: Inventory<n>,
  theirs: Inventory<n>,
) -> Bool {
  (a, b) = (found.theirs(ours).spelling(), theirs.spelling())
  found.is_between(ours, theirs) or (a != b and sha256.sha256_of(a) == sha256.sha256_of(b))
}

fn main() {
  call_everything<1>()
  call_everything<8>()
  call_everything<32>()

  // This size takes two bytes in a header, and isn't a whole number of any hash's blocks.
  call_everything<301>()
}

fn call_everything<n>() {
  ours = Inventory<n>.of([])
  var initiator = Initiator.new(ours, 0), responder = Responder.new()
  reply = responder.receive(ours, initiator.request else [])
  _ = initiator.receive(ours, reply.message)
  _ = ours.has([0; n])
  _ = confirm_any_guess(ours, ours, ours)
  _ = confirm_right_guess(ours, ours)
}
