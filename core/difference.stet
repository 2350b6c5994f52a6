// The answer that a reconciliation gives, and the check that every answer has to pass.

must only panic explicitly

import ./inventory { Digest, Inventory }

// What each station lacks, as seen from the station that was given this. Only `confirm` makes one.
pub type Difference<n> {
  pub readonly missing_here: Inventory<n>,
  pub readonly missing_there: Inventory<n>,
}

// Takes the records that only one station is thought to have. Returns who lacks which, if they
// really turn our inventory into one with the other station's digest.
pub fn confirm<n>(ours: Inventory<n>, differing: Inventory<n>, digest: Digest) -> Difference<n>? {
  claim if result is some(difference) { difference.is_confirmed(ours, digest) }

  missing_here = differing.without(ours)
  difference = Difference { missing_here, missing_there: differing.without(missing_here) }
  if difference.theirs(ours).digest() == digest { difference } else { none }
}

// Rebuilds the other station's inventory from ours, as ours was when the two were compared.
pub fn Difference.theirs(self, ours: Inventory<n>) -> Inventory<n> {
  ours.without(@missing_there).union(@missing_here)
}

// Whether this is exactly how our inventory differs from one that has this digest.
pub spec fn Difference.is_confirmed(self, ours: Inventory<n>, digest: Digest) -> Bool {
  theirs = @theirs(ours)
  theirs.digest() == digest and @is_between(ours, theirs)
}

// Whether this names exactly the records that each of the two lacks.
pub spec fn Difference.is_between(self, ours: Inventory<n>, theirs: Inventory<n>) -> Bool {
  every record: [u8; n] {
    (is_ours, is_theirs) = (ours.records.has(record), theirs.records.has(record))
    @missing_here.records.has(record) == (is_theirs and not is_ours)
      and @missing_there.records.has(record) == (is_ours and not is_theirs)
  }
}
