// Rules that involve both stations. This module is only here for its proofs.
//
// A generic function is proved for each record size that some code calls it with. The examples
// have records of 8 and 32 bytes, which can't show that the end of a longer one isn't overlooked.

import sha256
import ./core/difference { Difference }
import ./core/initiator { Initiator, Progress }
import ./core/inventory { Inventory }
import ./core/message
import ./core/responder { Responder }

// A difference, and what it makes the other station's inventory out to be.
data Answer<n> { found: Difference<n>, rebuilt: Inventory<n> }

// Either it names exactly the records that each lacks, or the rebuilt inventory and the real one
// are different bytes with the same SHA-256, which nobody has ever found.
spec fn Answer.is_right(self, ours: Inventory<n>, theirs: Inventory<n>) -> Bool {
  opaque
  (a, b) = (@rebuilt.spelling(), theirs.spelling())
  @found.is_between(ours, theirs) or (a != b and sha256.sha256_of(a) == sha256.sha256_of(b))
}

// Whatever either station has heard so far, and whatever the responder is asked, a difference that
// the initiator finds from its reply is right.
fn carry_reply<n>(
  edit initiator: Initiator,
  edit responder: Responder,
  north: Inventory<n>,
  south: Inventory<n>,
  request: [u8],
) -> Answer<n>? {
  claim if succeeds and result is some(answer) { answer.is_right(north, south) }

  reply = responder.receive(south, request)
  :reconciled(found) = initiator.receive(north, reply.message) else return none
  spec heard = message.decode<n>(reply.message)
  proof message.carries_one(reply.message, heard.digest(), south.digest())
  prove found.is_confirmed(north, south.digest())
  answer = Answer { found, rebuilt: found.theirs(north) }
  proof answer.same_hash_is_right(north, south)
  answer
}

// Whatever led the initiator to make a report, a difference that the responder finds from it is
// right too.
fn carry_report<n>(
  edit initiator: Initiator,
  edit responder: Responder,
  north: Inventory<n>,
  south: Inventory<n>,
  reply: [u8],
) -> Answer<n>? {
  claim if succeeds and result is some(answer) { answer.is_right(south, north) }

  if initiator.receive(north, reply) is not :reconciled(_) { return none }
  report = try initiator.request
  found = try responder.receive(south, report).difference
  proof message.carries_one(report, message.decode<n>(report).digest(), north.digest())
  prove found.is_confirmed(south, north.digest())
  answer = Answer { found, rebuilt: found.theirs(south) }
  proof answer.same_hash_is_right(south, north)
  answer
}

// Whatever either has heard or lost, an initiator only acts on an answer to a request that had its
// own nonce, and only finishes if the responder has been given a difference in its exchange.
fn carry_answer<n>(
  asker: Initiator,
  edit responder: Responder,
  edit hearer: Initiator,
  north: Inventory<n>,
  south: Inventory<n>,
) -> Progress<n>? {
  claim if succeeds and result is some(progress) {
    hearer.own_nonce() == asker.own_nonce()
      and (progress is not :finished or responder.has_finished_with(hearer.own_nonce()))
  }

  reply = responder.receive(south, try asker.request)
  hearer.receive(north, reply.message)
}

// Whichever responder hears a report, and whatever it holds by then, it's only given a difference
// if it has the nonce and the inventory that the decoded table came from.
fn carry_table_and_report<n>(
  edit initiator: Initiator,
  edit offerer: Responder,
  edit hearer: Responder,
  north: Inventory<n>,
  offered: Inventory<n>,
  held: Inventory<n>,
  request: [u8],
) -> Difference<n>? {
  claim if succeeds and result is not none {
    hearer.own_nonce() == offerer.own_nonce() and is_same_or_collision(held, offered)
  }

  reply = offerer.receive(offered, request)
  if initiator.receive(north, reply.message) is not :reconciled(_) { return none }
  spec heard = message.decode<n>(reply.message)
  proof message.carries_one(reply.message, heard.digest(), offered.digest())
  proof message.carries_one(reply.message, heard.digest(), none)
  found = try hearer.receive(held, try initiator.request).difference
  prove held.digest()[..] == offered.digest()[..]
  proof inventory.spelling_is_unique(held, offered)
  found
}

spec fn is_same_or_collision<n>(a: Inventory<n>, b: Inventory<n>) -> Bool {
  a.records == b.records
    or (a.spelling() != b.spelling()
      and sha256.sha256_of(a.spelling()) == sha256.sha256_of(b.spelling()))
}

// The right guess is always confirmed.
fn confirm_right_guess<n>(ours: Inventory<n>, theirs: Inventory<n>) -> Difference<n>? {
  claim result is some(found) and found.is_between(ours, theirs)

  differing = ours.symmetric_difference(theirs)
  spec missing_here = differing.without(ours)
  proof inventory.order_is_unique(
    ours.without(differing.without(missing_here)).union(missing_here),
    theirs,
  )
  difference.confirm(ours, differing, theirs.digest())
}

proof fn Answer.same_hash_is_right(self, ours: Inventory<n>, theirs: Inventory<n>) {
  require @found.is_between(ours, @rebuilt)
  require sha256.sha256_of(@rebuilt.spelling()) == sha256.sha256_of(theirs.spelling())

  claim @is_right(ours, theirs)

  inventory.spelling_is_unique(@rebuilt, theirs)
}

pub fn call_at_each_size() {
  call_everything<1>()
  call_everything<8>()
  call_everything<32>()

  // This size takes two bytes in a header, and isn't a whole number of any hash's blocks.
  call_everything<301>()
}

fn call_everything<n>() {
  ours = Inventory<n>.of([])
  var initiator = Initiator.new(:north, ours, 0, [0; 8]), responder = Responder.new(:south, [0; 8])
  _ = carry_reply(edit initiator, edit responder, ours, ours, []) catch _ { none }
  _ = carry_report(edit initiator, edit responder, ours, ours, []) catch _ { none }
  var other = Responder.new(:south, [1; 8])
  asker = Initiator.new(:north, ours, 0, [1; 8])
  _ = carry_answer(asker, edit responder, edit initiator, ours, ours) catch _ { none }
  _ = carry_table_and_report(
    edit initiator,
    edit responder,
    edit other,
    ours,
    ours,
    ours,
    [],
  ) catch _ {
    none
  }

  _ = ours.has([0; n])
  _ = confirm_right_guess(ours, ours)
}
