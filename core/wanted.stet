// Which bytes of a message a station still lacks, in few enough bits to fit in one frame.

must not panic

import cursor/bits
import ./refusal { Refusal }

pub type Run = Size where it > 0

// Every byte before `first` has arrived. From there, the runs count bytes that are lacking and
// bytes that have arrived, by turns. If they end with some that have arrived, or there are no
// runs, all the rest are lacking. Otherwise nothing is said of the rest.
pub data Wanted { first: Size = 0, runs: List<Run> = [] }

// The bytes of a message from `start` up to `end`.
pub data Span { start: Size, end: Size } where start < end

// Returns the bytes that are asked for, in order, of a message that has `size` of them.
pub fn Wanted.spans(self, size: Size) -> List<Span> {
  claim every span in result { @first <= span.start and span.end <= size }

  var spans = List<Span>(), start = @first
  for position, run in @runs {
    if start >= size { break }
    end: Size = min(start + run, size)
    if position % 2 == 0 { spans.push(Span { start, end }) }
    start = end
  }

  if @runs.size % 2 == 0 and start < size { spans.push(Span { start, end: size }) }
  spans
}

// Returns the largest unit that all its numbers are multiples of, and the numbers in that unit. So
// while a message's pieces are of one length, a run takes no more bits than a count of them would.
pub fn Wanted.to_units(self) -> (Run, Wanted) {
  claim result.0 * result.1.first <= @first and result.1.runs.size == @runs.size

  var divisor = @first
  for run in @runs { divisor = divisor.gcd(run) }
  unit: Run = max(divisor, 1)
  runs = @runs.map(run => Run.of(run / unit) else panic("the unit divides each run"))
  (unit, Wanted { first: @first / unit, runs })
}

// Undoes that, or returns none if a number would be too large.
pub fn Wanted.from_units(unit: Run, in_units: Wanted) -> Wanted? {
  var runs = List<Run>()
  for run in in_units.runs { runs.push(try Run.of(try run.checked_mul(unit))) }
  Wanted { first: try Size.of(try in_units.first.checked_mul(unit)), runs }
}

// Writes as many runs as fit in `room` bytes, and leaves the rest for a later turn. Each is in
// Elias's gamma code: a zero for each of its bits but the first, and then its bits.
pub fn write_runs(runs: [Run], room: Int) -> List<u8> {
  require room > 0

  claim if runs.is_empty() { result.is_empty() }
  claim result.size <= room

  var out = List<u8>(), used = 0
  kept = fitting(runs, room)
  for count, run in kept {
    invariant used == kept[..count].sum(code_size) and used >= 0 and out.size == (used + 7) / 8

    for bit in reverse 0..code_size(run) {
      invariant used == kept[..count].sum(code_size) + code_size(run) - bit
      invariant used >= 0 and out.size == (used + 7) / 8

      if used % 8 == 0 { out.push(0) }
      if bit <= low_bits(run) and (run >> bit) & 1 == 1 { out[used / 8] |= u8(128) >> (used % 8) }
      used += 1
    }
  }

  out
}

fn fitting(runs: [Run], room: Int) -> List<Run> {
  claim if room > 0 { result.sum(code_size) <= 8 * room }

  var used = 0
  for count, run in runs {
    invariant if room > 0 { used <= 8 * room }

    used += code_size(run)
    if used.ceil_div(8) <= room { continue }

    // They have to end with bytes that are lacking, or they'd ask for all the rest.
    return if count == 0 { [1] } else { copy runs[..count - (count + 1) % 2] }
  }

  copy runs
}

fn code_size(run: Run) -> Int { 2 * low_bits(run) + 1 }

fn low_bits(run: Run) -> Int { 63 - u64(run).leading_zeros() }

pub fn read_runs(bytes: [u8]) -> List<Run> {
  var input = bits.reader(bytes), runs = List<Run>()

  // The last byte is filled with zeros.
  while input.remaining() >= 8 or input.peek() != 0 {
    count = input.unary()
    if count > 56 { fail Refusal.malformed }
    runs.push(Run.of((1 << count) + input.unsigned(count)) else fail Refusal.malformed)
  }

  runs
}
