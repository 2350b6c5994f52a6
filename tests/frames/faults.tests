// What a poor link does to a turn's frames.

import random
import ./link { Sent }

// Loses one frame in five, and shuffles the rest.
pub fn thin(edit rng: random.Rng, turn: [Sent]) -> List<Sent> {
  var heard = List<Sent>()
  for sent in turn {
    if not rng.chance(0.2) { heard.push(sent) }
  }

  rng.shuffle(edit heard)
  heard
}

// Follows one frame in five by an echo of any of the earlier ones.
pub fn with_echoes(edit rng: random.Rng, turn: [Sent], earlier: [Sent]) -> List<Sent> {
  var heard = List<Sent>()
  for sent in turn {
    heard.push(sent)
    if rng.chance(0.2) and rng.choice(earlier) is some(echo) { heard.push(echo) }
  }

  heard
}

// Lets just one frame through after each gap, in one direction.
pub data Sieve { gaps: List<u8>, passed: Size = 0, lost: Size = 0 }

pub fn Sieve.pass(edit self, turn: [Sent]) -> List<Sent> {
  var heard = List<Sent>()
  for sent in turn {
    if @lost < Int(@gaps[@passed % @gaps.size]) % 12 {
      @lost += 1
    } else {
      heard.push(sent)
      @passed += 1
      @lost = 0
    }
  }

  heard
}

pub type Gaps = List<u8> where 1 <= it.size <= 4

// Holds back each turn in one direction, until some more have been sent.
pub type Delay { on_the_way: List<List<Sent>> }

pub fn Delay.new(turns: Size) -> Delay { Delay { on_the_way: List.filled(turns, List<Sent>()) } }

pub fn Delay.pass(edit self, turn: [Sent]) -> List<Sent> {
  @on_the_way.push(turn)
  @on_the_way.remove(0)
}
