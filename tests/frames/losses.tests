// Frames that are lost, along with some that are shuffled or echoed. Unless a test says otherwise,
// north holds 1 to 10,000, and south holds 501 to 10,500.

import random
import ../numbered { records }
import ./faults { Gaps, Sieve, thin, with_echoes }
import ./link { Link, Sent, link_before_report }

test "an exchange between sizes of 64 and 1,000 finishes, through losses, shuffles and echoes" {
  var link = Link.new(north_size: 64, south_size: 1000), rng = random.new(each(0..5))
  var earlier = List<Sent>()
  link.run_over(1, 60, (_, turn) => {
    earlier.extend(turn)
    heard = thin(edit rng, turn)
    with_echoes(edit rng, heard, earlier)
  })

  link.expect_usual_answer()
}

test "a piece that has arrived is only sent again if it was a probe, and all its answer was lost" (
  seed: u64,
  is_small: Bool,
) {
  size = if is_small { 64 } else { 256 }
  var link = Link.new(records(1, 300), records(21, 330), size, size), rng = random.new(seed)
  var arrived = Set<Text>(), earlier = List<Sent>(), probe: Text? = none
  link.run_over(1, 1000, (sender, turn) => {
    expect not turn.any(sent => sent.piece_id() is some(id) and arrived.has(id))
    heard = thin(edit rng, turn)
    if sender == :north {
      probe = if heard is [sent] and sent.frame().content is :probe(_) {
        sent.piece_id()
      } else {
        none
      }
    } else if heard.is_empty() and probe is some(id) {
      _ = arrived.swap_remove(id)
    }

    arrived.extend(heard.filter_map(sent => sent.piece_id()))
    earlier.extend(heard)
    with_echoes(edit rng, heard, earlier)
  })

  link.expect_exact()
}

test "however few frames get through, and in whatever rhythm, the exchange finishes" (
  northward: Gaps,
  southward: Gaps,
) {
  var link = Link.new(records(1, 100), records(11, 120), 2000, 256)
  var to_south = Sieve { gaps: southward }, to_north = Sieve { gaps: northward }
  link.run_over(1, 20_000, (sender, turn) => match sender {
    :north => to_south.pass(turn)
    :south => to_north.pass(turn)
  })

  link.expect_exact()
}

test "a lost receipt is sent again, though south has taken in the records that it lacked" {
  var link = link_before_report(7)
  expect link.south_answers().size == 1
  link.south = link.south.union(link.now().south[0].missing_here)

  link.trade_one_frame_each()
  link.expect_usual_answer()
}
