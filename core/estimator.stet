// A strata estimator, from Eppstein, Goodrich, Uyeda and Varghese, "What's the Difference?" (2011).
//
// A hash sends half of the records to the first stratum, a quarter to the second, and so on. Each
// stratum is a small table of fingerprints. The sparse ones can be peeled however much the stations
// differ, and are a sample of known size.

must only panic explicitly

import ./iblt { Table }

// The last stratum gets one record in 2^19, so it overflows at about 30 million differences. Beyond
// that the estimate is too low, and retries make up for it.
pub const strata_count = 20

// A stratum of 80 cells can be peeled if it holds up to about 55 fingerprints.
pub const stratum_width = 20

pub const fingerprint_size = 4

pub type Stratum = Table<fingerprint_size> where it.cells.size == iblt.bands * stratum_width

pub data Estimator { seed: u64, strata: List<Stratum> } where strata.size == strata_count

// The number of records that just one station has. If every stratum was peeled, they were counted
// and not sampled.
pub data Estimate { differences: u32, is_sampled: Bool }

pub fn Estimator.of<n>(seed: u64, records: [[u8; n]]) -> Estimator {
  empty: Stratum = Table.new(seed, stratum_width)
  var estimator = Estimator { seed, strata: List.filled(strata_count, empty) }
  estimator.toggle_all(records)
  estimator
}

// Estimates how much the estimator's records differ from these.
pub fn Estimator.compare<n>(take self, records: [[u8; n]]) -> Estimate {
  @toggle_all(records)
  var found = 0
  for level in reverse 0..strata_count {
    fingerprints = @strata[level].peel() else {
      // The strata above this one hold one record in 2^(level + 1). They may be empty by chance,
      // but a stall shows that there are differences.
      return Estimate { differences: u32(max(found, 1) << (level + 1)), is_sampled: true }
    }

    found += fingerprints.size
  }

  Estimate { differences: u32(found), is_sampled: false }
}

fn Estimator.toggle_all<n>(edit self, records: [[u8; n]]) {
  for record in records {
    hash = iblt.seeded_hash(@seed, record)
    level = min(hash.trailing_zeros(), strata_count - 1)
    @strata[level].toggle(u32(hash >> 32).le_bytes())
  }
}
