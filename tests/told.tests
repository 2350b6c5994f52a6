// What the tests' stations have in common, whether they talk in whole messages or in frames.

import reconcile { Difference, Obstacle, Progress }
import ./lacked { Lacked }

// A station's nonces only have to differ from each other, so these are as alike as can be.
pub fn nonce(count: Size) -> [u8; 8] { u64(count).le_bytes() }

// What the stations were told in one exchange, which north started.
pub data Told<n> {
  north: List<Difference<n>> = [],
  south: List<Difference<n>> = [],
  is_finished: Bool = false,
  obstacle: Obstacle? = none,
}

pub fn Told.add(edit self, progress: Progress<n>) {
  match progress {
    :renumbered | :stalled => {}
    :reconciled(found) => @north.push(found)
    :finished => @is_finished = true
    :failed(obstacle) => @obstacle = obstacle
  }
}

// The exchange has finished, and each station was told once just what each of them lacks.
pub fn Told.expect_finished(self, lacked: Lacked<n>) {
  expect @is_finished and @obstacle is none
  expect @north is [at_north] and @south is [at_south] and lacked.is_told_by(at_north, at_south)
}

// North has been told why the exchange can't finish, and south was given no difference.
pub fn Told.expect_failed(self, obstacle: Obstacle) {
  expect @obstacle == obstacle and not @is_finished and @south == []
}
