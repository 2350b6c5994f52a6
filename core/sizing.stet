// Chooses how large a table to send. A size is given as a width, which is the cells in each band.
//
// The margins come from trials of 1 to 20,000 differences. Narrower ones cost more in retries than
// they save. With these, at most about 3% of first tables stall.

must only panic explicitly

import ./estimator { Estimate }
import ./iblt

pub type Width = Int where 1 <= it <= 1 << 50

pub fn first_width(estimate: Estimate) -> Width {
  // It has room to peel that many records, and is in proportion to them.
  claim 1295 * estimate.differences <= 1000 * iblt.bands * result
  claim iblt.bands * result <= 2 * estimate.differences + 16

  // Equal inventories leave every cell empty, in a table of any size.
  if estimate.differences == 0 { return 1 }

  // A sample is off by about 12%, so this allows for twice that.
  sampled = Int(estimate.differences)
  differences = if estimate.is_sampled { sampled + sampled / 4 } else { sampled }

  // With four bands, peeling needs 1.295 cells a record in a large table, and more in a small one.
  cells = differences * 13 / 10 + 2 * differences.isqrt() + 8
  cells.ceil_div(iblt.bands)
}

// The width to try after a stall. It grows by half, so all the tables that stalled add up to less
// than twice the one that didn't.
pub fn next_width(width: Width) -> Width {
  require width <= 1 << 48

  claim result > width
  claim 3 * width <= 2 * result <= 3 * width + 2

  width + width / 2 + 1
}

// Whether a table would take fewer bytes than just sending all the records.
pub fn is_table_smaller<n>(width: Width, records: [[u8; n]]) -> Bool {
  claim if result { width * iblt.bands < records.size }
  claim result == (4 * width * (n + 4) < records.size * n)

  i128(width * iblt.bands) * (n + iblt.check_size) < i128(records.size) * n
}
