// The check, for the tests and the scripts, that both stations were told exactly what each lacks.
// North is the initiator.

import reconcile { Difference, Inventory }
import ../radio { Outcome }

pub data Lacked<n> { by_north: Inventory<n>, by_south: Inventory<n> }

pub fn Lacked.between(north: Inventory<n>, south: Inventory<n>) -> Lacked<n> {
  Lacked { by_north: south.without(north), by_south: north.without(south) }
}

pub fn Lacked.is_told_by(self, at_north: Difference<n>, at_south: Difference<n>) -> Bool {
  at_north.missing_here == @by_north
    and at_north.missing_there == @by_south
    and at_south.missing_here == @by_south
    and at_south.missing_there == @by_north
}

pub fn Lacked.is_told_in(self, outcome: Outcome<n>) -> Bool {
  @is_told_by(outcome.initiator, outcome.responder)
}
