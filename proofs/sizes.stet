// This program is only here for its proofs.
//
// A generic function is proved for each record size that some program calls it with. The examples
// have records of 8 and 32 bytes, which can't show that the end of a longer one isn't overlooked.

import reconcile { Initiator, Inventory, Responder }
import ../core/inventory

fn main() {
  call_everything<1>()

  // This size takes two bytes in a header, and isn't a whole number of any hash's blocks.
  call_everything<301>()
}

fn call_everything<n>() {
  ours = Inventory<n>.of([])
  var initiator = Initiator.new(ours, 0), responder = Responder.new()
  reply = responder.receive(ours, initiator.request else [])
  _ = initiator.receive(ours, reply.message)
  _ = ours.has([0; n])
  proof inventory.spelling_is_unique(ours, ours)
}
