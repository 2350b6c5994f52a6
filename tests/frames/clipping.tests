// A radio that loses a frame at one end of every turn, and callers that send that frame twice.
// Unless a test says otherwise, north holds 1 to 10,000, and south holds 501 to 10,500.

import random
import ../numbered { records }
import ./link { Link, Sent }

type End = first | last

fn End.doubled(self, turn: [Sent]) -> List<Sent> {
  match self {
    :first => turn.first_items(1) + turn
    :last => turn + turn.last_items(1)
  }
}

fn End.clipped(self, turn: [Sent]) -> List<Sent> {
  if turn.is_empty() { return [] }
  match self {
    :first => copy turn[1..]
    :last => copy turn[..turn.size - 1]
  }
}

test "sending a frame twice gets an exchange past a radio that clips it, in 4 turns" {
  end = each(End.all)
  var link = Link.new()
  link.run_over(7, 2000, (_, turn) => end.clipped(end.doubled(turn)))
  link.expect_usual_answer()
  expect link.turns == 4
}

test "if both copies arrive, the stations give the very frames that they give without them" {
  end = each(End.all)
  var link = Link.new(), plain = Link.new()
  link.run_over(7, 2000, (_, turn) => end.doubled(turn))
  plain.run(7)
  link.expect_usual_answer()
  expect link.turns == 4 and link.sent == plain.sent
}

test "a wanted frame that's heard twice is answered once" {
  var link = Link.new()
  link.start(7)
  _ = link.hear_part_of_table(100)
  wanted = link.north_speaks()
  rest = link.south_hears(wanted)
  expect wanted.size == 1 and rest.size == 182
  expect link.south_hears(wanted) == []
  link.north_hears(rest)
  link.go_on()
  link.expect_usual_answer()
}

test "that works in noise too, at any size, and if the radio only clips some turns" (
  end: End,
  is_always_clipped: Bool,
  is_number_used: Bool,
  north_extra: u8,
  south_extra: u8,
  seed: u64,
) {
  var link =
    Link.new(records(1, 100), records(11, 120), 64 + 8 * Int(north_extra), 64 + Int(south_extra))
  var rng = random.new(seed)
  if is_number_used { link.restart_south(7) }
  link.run_over(7, 2000, (_, turn) => {
    sent = end.doubled(turn)
    heard = if is_always_clipped or rng.chance(0.5) { end.clipped(sent) } else { sent }
    heard.filter(_ => not rng.chance(0.2))
  })

  link.expect_exact()
}
