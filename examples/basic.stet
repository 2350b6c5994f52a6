// Two stations in one program, with a perfect link between them.

import reconcile { Initiator, Inventory, Responder }

fn crates(first: Int, last: Int) -> Inventory<8> {
  Inventory.of(List.filled_by(last - first + 1, i => u64(first + i).be_bytes()))
}

fn main() {
  var north = crates(1, 10_000), south = crates(4, 10_002)
  var initiator = Initiator.new(:north, north, exchange: 1, nonce: Random.bytes(8))
  var responder = Responder.new(:south, nonce: Random.bytes(8))

  // On a real link, send the request again if it gets no answer, or one that's refused.
  while initiator.request is some(request) {
    reply = responder.receive(south, request)
    if reply.difference is some(found) {
      Console.print("south lacks {found.missing_here.size()} records")
      south = south.union(found.missing_here)
    }

    match initiator.receive(north, reply.message) {
      :renumbered => Console.print("the number was too low, so north takes the next one")
      :stalled => Console.print("the table stalled, so north asks for a larger one")
      :reconciled(found) => {
        Console.print("north lacks {found.missing_here.size()} records")
        north = north.union(found.missing_here)
      }
      :finished => Console.print("they now agree: {north == south}")
      :failed(obstacle) => Console.print("they have to start again, since {obstacle}")
    }
  }
}
