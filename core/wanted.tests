// Returns each byte that's asked for.
fn Wanted.among(self, size: Size) -> List<Int> {
  @spans(size).flat_map(span => List.filled_by(span.end - span.start, i => span.start + i))
}

test "runs ask for the bytes that are lacking, and for the rest if they end with some that aren't" {
  expect Wanted {}.among(3) == [0, 1, 2]
  expect Wanted { first: 1, runs: [2, 1] }.among(7) == [1, 2, 4, 5, 6]
  expect Wanted { first: 1, runs: [2, 1, 1] }.among(7) == [1, 2, 4]
}

test "no byte is asked for that the message doesn't have" {
  expect Wanted { first: 5 }.among(3) == []
  expect Wanted { first: 1, runs: [1 << 56, 1 << 56] }.among(3) == [1, 2]
}

test "the unit is as large as the numbers allow" {
  expect Wanted { first: 436, runs: [218, 654] }.to_units()
    == (218, Wanted { first: 2, runs: [1, 3] })
  expect Wanted { runs: [218, 90] }.to_units() == (2, Wanted { runs: [109, 45] })
  expect Wanted {}.to_units() == (1, Wanted {})
}

test "the code, worked by hand" {
  expect write_runs([1, 2, 5], 2) == [0b1010_0010, 0b1000_0000]
  expect write_runs([], 2) == []
}

test "runs that don't fit are left out, and so is one that would then ask for all the rest" {
  expect read_runs(write_runs([1, 2, 5], 1)) == [1]
  expect read_runs(write_runs([1, 2, 3, 5], 1)) == [1, 2, 3]
  expect read_runs(write_runs([1000, 1], 1)) == [1]
}

test "a run that's cut short or too long is refused" {
  expect read_runs(each([0], [1], [0, 0, 0, 0, 0, 0, 0, 0, 255, 255])) fails _
}

test "any runs read back" (runs: List<Run>) {
  expect read_runs(write_runs(runs, 15 * runs.size + 1)) == runs
}

test "in any room, what's written asks for the first bytes that are lacking, and no others" (
  lengths: List<u8>,
  room: u8,
) {
  runs: List<Run> = lengths.map(length => Int(length) + 1)
  bytes = write_runs(runs, Int(room) % 16 + 1)
  expect bytes.size <= Int(room) % 16 + 1

  count = runs.sum() + 3
  asked = Wanted { runs: read_runs(bytes) }.among(count)
  expect not asked.is_empty() and Wanted { runs }.among(count).first_items(asked.size) == asked
}
