// An invertible Bloom lookup table.
//
// The cells are in four equal bands, and a record goes in one cell of each. A cell holds the xor
// of its records and the xor of their check hashes, so adding a record and subtracting it are the
// same operation. Cells have no count. Its sign would say which station has a record, but looking
// in the inventory says that for no bytes on the air.

must only panic explicitly

import siphash
import splitmix

// Three bands need 6% fewer cells in a large table, but small tables then stall far more often.
pub const bands = 4

pub const check_size = 4

pub data Cell<n> { sum: [u8; n], check: u32 }

pub data Table<n> { seed: u64, cells: List<Cell<n>> }
  where cells.size >= bands and cells.size % bands == 0

// Where a record goes, and the check hash that goes with it.
data Placement { cells: [Size; bands], check: u32 }

// Returns an empty table with `width` cells in each band.
pub fn Table.new(seed: u64, width: Size) -> Table<n> {
  require 1 <= width <= 1 << 50

  Table { seed, cells: List.filled(bands * width, Cell { sum: [u8(0); n], check: 0 }) }
}

// Adds a record, or takes it out if it's there.
pub fn Table.toggle(edit self, record: [u8; n]) { @toggle_at(@place(record), record) }

// Toggling a station's own records in a table that it has received subtracts its own table,
// without building that.
pub fn Table.toggle_all(edit self, records: [[u8; n]]) {
  for record in records { @toggle(record) }
}

// Takes out the records and returns them, in no particular order. Returns none if it stalls.
pub fn Table.peel(edit self) -> List<[u8; n]>? {
  claim if result is not none {
    every cell in @cells {
      cell.check == 0 and every byte in cell.sum { byte == 0 }
    }
  }

  claim if result is some(records) { records.size <= @cells.size }
  claim @cells.size == old @cells.size
  claim terminates

  var found = List<[u8; n]>(), pending = List<Size>()
  for start in 0..@cells.size {
    pending.push(start)
    while pending.pop() is some(at) {
      decreases (@cells.size - found.size, pending.size)

      placement = @lone_placement(at) else continue

      // Each record that's peeled empties a cell for good. Only a table that isn't a sum of
      // records can give more, and it could do so forever.
      if found.size >= @cells.size { return none }
      record = @cells[at].sum
      @toggle_at(placement, record)
      found.push(record)
      pending.extend(placement.cells)
    }
  }

  if @cells.all(cell => cell.check == 0 and cell.sum == [u8(0); n]) { found } else { none }
}

// If the cell holds just one record, returns that record's placement. A cell with several passes
// for one less than once in 2^31 times, and the digest then catches it.
fn Table.lone_placement(self, at: Size) -> Placement? {
  require at < @cells.size

  cell = @cells[at]
  if cell.check & 1 == 0 { return none }
  placement = @place(cell.sum)
  if placement.check == cell.check and placement.cells.has(at) { placement } else { none }
}

inline fn Table.place(self, record: [u8; n]) -> Placement {
  claim every at in result.cells { at < @cells.size }
  claim result.check == u32(hash_of(@seed, record[..]) >> 32) | 1

  hash = seeded_hash(@seed, record)
  width = @cells.size / bands
  var state = hash, cells = [Size(0); bands]
  for band in 0..bands {
    cells[band] = band * width + Int(splitmix.next(edit state).mul_high(u64(width)))
  }

  // Every check is odd, so a cell with an even number of records is ruled out without hashing, and
  // a record of zeros never looks like an empty cell.
  Placement { cells, check: u32(hash >> 32) | 1 }
}

inline fn Table.toggle_at(edit self, placement: Placement, record: [u8; n]) {
  proved require every at in placement.cells { at < @cells.size }

  for at in placement.cells {
    edit cell = @cells[at]
    for k in 0..n { cell.sum[k] ^= record[k] }
    cell.check ^= placement.check
  }
}

// Inventory records are very regular, so this mustn't be linear, as a CRC is. The xor of three
// records would then have the xor of their checks, and pass for a record itself.
pub fn seeded_hash(seed: u64, record: [u8]) -> u64 {
  claim result == hash_of(seed, record)

  siphash.siphash13([0; 16], seed, record)
}

// SipHash-1-3 of the seed and the whole record. Records that differ only in bytes that were left
// out would share their cells with every seed, so no retry could part them.
spec fn hash_of(seed: u64, record: [u8]) -> u64 {
  siphash.siphash_with_prefix_spec(repeated_byte(0, 16), seed, record, 1, 3)
}
