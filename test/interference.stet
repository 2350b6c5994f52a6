// Sends half a million records in the smallest frames, each way, and checks that losing half of the
// frames in a pattern takes about as much computing as losing them at random.

import random
import reconcile { FramedInitiator, FramedResponder, Inventory, Station }
import ../tests/numbered { no_records, records }

// Which frames are lost. They're counted on from turn to turn. `stubborn_gap` loses them at random,
// and the first of every long turn too, so one gap stays open while all the rest arrives.
type Pattern = at_random | every_second | in_bursts | stubborn_gap

// The station that holds all the records, and whose frames are lost. The other holds none.
type Route { sender: Station, north: Inventory<32>, south: Inventory<32> }

// One exchange, and what it has cost so far.
type Trial {
  pattern: Pattern,
  initiator: FramedInitiator,
  responder: FramedResponder,
  rng: random.Rng = random.new(0),
  frames: Int = 0,
  bytes: Int = 0,
  turns: Int = 0,
  computing: Duration = 0s,
  is_south_told: Bool = false,
}

fn Trial.new(route: Route, pattern: Pattern) -> Trial {
  Trial {
    pattern,
    initiator: FramedInitiator.new(:north, route.north, 7, [0; 8], 64),
    responder: FramedResponder.new(:south, [0; 8], 64),
  }
}

fn Trial.loses(edit self, position: Size, turn_size: Size) -> Bool {
  @frames += 1
  match @pattern {
    :at_random => @rng.chance(0.5)
    :every_second => @frames % 2 == 0
    :in_bursts => @frames % 16 < 8
    :stubborn_gap => @rng.chance(0.5) or (position == 0 and turn_size > 10)
  }
}

// Returns the frames of a turn that are heard.
fn Trial.carry(edit self, take turn: List<List<u8>>, is_lossy: Bool) -> List<List<u8>> {
  if not turn.is_empty() { @turns += 1 }
  var heard = List<List<u8>>()
  size = turn.size
  for position, frame in take turn {
    @bytes += frame.size
    if not (is_lossy and @loses(position, size)) { heard.push(frame) }
  }

  heard
}

fn Trial.take_turn(edit self, route: Route) {
  start = Clock.monotonic()
  @initiator.time_out()
  var turn = @initiator.take_frames(), answers = List<List<u8>>()
  for frame in @carry(turn, route.sender == :north) {
    reply = @responder.receive(route.south, frame) catch _ { continue }
    if reply.difference is some(found) {
      @is_south_told = found.missing_here == route.north and found.missing_there == route.south
    }

    answers.append(reply.frames)
  }

  for frame in @carry(answers, route.sender == :south) {
    _ = @initiator.receive(route.north, frame) catch _ { none }
  }

  @computing += Clock.monotonic() - start
}

// The patterns run a turn at a time, side by side, so that a busy machine slows them alike.
fn check(route: Route) -> List<Trial> {
  var trials = Pattern.all.map(pattern => Trial.new(route, pattern))
  while not trials.all(trial => trial.initiator.is_over()) {
    for edit trial in trials { trial.take_turn(route) }
  }

  for trial in trials {
    cost = "{trial.bytes} bytes and {trial.turns} turns in {trial.computing}"
    Console.print("from {route.sender}, {trial.pattern}: {cost}")
  }

  limit = trials[Int(Pattern.at_random)].computing * 3
  if not trials.all(trial => trial.is_south_told) { panic("the answer is wrong") }
  if trials.any(trial => trial.computing > limit) { panic("a pattern took too much computing") }
  trials
}

fn main() {
  (all, nothing) = (records<32>(1, 500_000), no_records<32>())
  _ = check(Route { sender: :south, north: nothing, south: all })
  trial = check(Route { sender: :north, north: all, south: nothing })[Int(Pattern.every_second)]
  if trial.bytes > 87_000_000 or trial.turns > 53_000 { panic("too much was sent") }
}
