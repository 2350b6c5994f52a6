// Which pieces of a message a station still lacks, in few enough bits to fit in one frame.

must not panic

import cursor/bits
import ./refusal { Refusal }

pub type Run = Size where it > 0

// Every piece before `first` has arrived. From there, the runs count pieces that are lacking and
// pieces that have arrived, by turns. If they end with some that have arrived, or there are no
// runs, all the rest are lacking. Otherwise nothing is said of the rest.
pub data Wanted { first: Size = 0, runs: List<Run> = [] }

// Returns the pieces that are asked for, in order, of a message that has `count` of them.
pub fn Wanted.among(self, count: Size) -> List<Size> {
  claim every index in result { @first <= index < count }

  var indexes = List<Size>(), at = @first
  for position, run in @runs {
    end: Size = min(at + run, max(at, count))
    if position % 2 == 0 {
      for index in at..end { indexes.push(index) }
    }

    at = end
  }

  if @runs.size % 2 == 0 {
    for index in at..count { indexes.push(index) }
  }

  indexes
}

// Writes as many runs as fit in `room` bytes, and leaves the rest for a later turn. Each is in
// Elias's gamma code: a zero for each of its bits but the first, and then its bits.
pub fn write_runs(runs: [Run], room: Int) -> List<u8> {
  require room > 0

  claim if runs.is_empty() { result.is_empty() }

  var out = bits.Writer.new()
  for run in fitting(runs, room) {
    out.unary(u32(low_bits(run)))
    for bit in reverse 0..low_bits(run) { out.put(run >> bit, 1) }
  }

  out.finish()
}

fn fitting(runs: [Run], room: Int) -> List<Run> {
  var used = 0
  for count, run in runs {
    used += 2 * low_bits(run) + 1
    if used.ceil_div(8) <= room { continue }

    // They have to end with pieces that are lacking, or they'd ask for all the rest.
    return if count == 0 { [1] } else { copy runs[..count - (count + 1) % 2] }
  }

  copy runs
}

fn low_bits(run: Run) -> Int { 63 - u64(run).leading_zeros() }

pub fn read_runs(bytes: [u8]) -> List<Run> {
  var input = bits.reader(bytes), runs = List<Run>()

  // The last byte is filled with zeros.
  while input.remaining() >= 8 or input.peek() != 0 {
    count = input.unary()
    if count > 56 { fail Refusal.malformed }
    runs.push(Run.of((1 << count) + input.unsigned(count)) else fail Refusal.malformed)
  }

  runs
}
