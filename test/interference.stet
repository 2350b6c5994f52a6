// Sends half a million records in the smallest frames, and checks that losing them in a pattern
// takes about as much computing as losing them at random.

import random
import reconcile { FramedInitiator, FramedResponder, Inventory }

// Which frames are lost. They're counted on from turn to turn.
type Pattern = at_random | every_second

// One exchange, in which north holds all the records and its frames are lost.
type Trial {
  pattern: Pattern,
  initiator: FramedInitiator,
  responder: FramedResponder,
  rng: random.Rng = random.new(0),
  frames: Int = 0,
  bytes: Int = 0,
  turns: Int = 0,
  computing: Duration = 0s,
  is_south_told: Bool = false,
}

fn Trial.new(all: Inventory<32>, pattern: Pattern) -> Trial {
  Trial {
    pattern,
    initiator: FramedInitiator.new(:north, all, 7, [0; 8], 64),
    responder: FramedResponder.new(:south, [0; 8], 64),
  }
}

fn Trial.loses_next(edit self) -> Bool {
  @frames += 1
  match @pattern {
    :at_random => @rng.chance(0.5)
    :every_second => @frames % 2 == 0
  }
}

fn Trial.count(edit self, turn: [List<u8>]) {
  if not turn.is_empty() { @turns += 1 }
  @bytes += turn.sum(frame => frame.size)
}

fn Trial.take_turn(edit self, all: Inventory<32>) {
  (start, nothing) = (Clock.monotonic(), Inventory<32>.of([]))
  @initiator.time_out()
  var turn = @initiator.take_frames(), answers = List<List<u8>>()
  for frame in turn {
    if @loses_next() { continue }
    reply = @responder.receive(nothing, frame) catch _ { continue }
    if reply.difference is some(found) { @is_south_told = found.missing_here == all }
    answers.append(reply.frames)
  }

  for frame in answers {
    _ = @initiator.receive(all, frame) catch _ { none }
  }

  @count(turn)
  @count(answers)
  @computing += Clock.monotonic() - start
}

fn main() {
  all = Inventory.of(List.filled_by(500_000, i => {
    var record = [u8(0); 32]
    record[24..].copy_from(u64(i + 1).be_bytes())
    record
  }))

  // They run a turn at a time, side by side, so that a busy machine slows them alike.
  var trials = Pattern.all.map(pattern => Trial.new(all, pattern))
  while not trials.all(trial => trial.initiator.is_over()) {
    for edit trial in trials { trial.take_turn(all) }
  }

  for trial in trials {
    Console.print(
      "{trial.pattern}: {trial.bytes} bytes and {trial.turns} turns in {trial.computing}"
    )
  }

  for trial in trials {
    if not trial.is_south_told { panic("the answer is wrong") }
    if trial.computing > trials[0].computing * 3 { panic("the pattern took too much computing") }
  }

  trial = trials[Int(Pattern.every_second)]
  if trial.bytes > 87_000_000 or trial.turns > 53_000 { panic("too much was sent") }
}
