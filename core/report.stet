// How the station that decoded the table tells the other one what it found.

must only panic explicitly

import ./difference { Difference }
import ./inventory { Digest, Inventory }

// `digest` is of the sender's whole inventory, and `basis` is the digest of the receiver's that it
// was compared with. `records` are those that the receiver lacks. The receiver already holds the
// ones that the sender lacks, so they're only pointed at: each gap is how many of the receiver's
// records to pass over, in order, to reach the next.
pub data Report<n> { digest: Digest, basis: Digest, records: Inventory<n>, gaps: List<u64> }

pub fn Report.of(ours: Inventory<n>, found: Difference<n>, basis: Digest) -> Report<n> {
  // The records that are passed over are the ones that both stations have.
  common = ours.without(found.missing_there)
  var gaps = List<u64>(), rest = common.records[..]
  for record in found.missing_here.records {
    gap = rest.partition_point(other => other[..] < record[..])
    gaps.push(u64(gap))
    rest = rest[gap..]
  }

  Report { digest: ours.digest(), basis, records: found.missing_there, gaps }
}

// Returns the difference as the receiver sees it, or none if the digest doesn't bear it out.
pub fn Report.confirm(self, ours: Inventory<n>) -> Difference<n>? {
  claim if result is some(found) { found.is_confirmed(ours, @digest) }

  var differing = copy @records.records, rest = ours.records[..]
  for gap in @gaps {
    if gap >= u64(rest.size) { return none }
    differing.push(rest[Int(gap)])
    rest = rest[Int(gap) + 1..]
  }

  difference.confirm(ours, Inventory.of(differing), @digest)
}
