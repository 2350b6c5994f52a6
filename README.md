# reconcile
This package lets two stations find out exactly how their inventories differ, over a link where
every byte counts. An inventory is a set of records that all have the same size. Beyond a fixed 13
KB or so, the traffic depends on how many records differ, and not on how many the stations hold.

One station, the *initiator*, starts an *exchange* by sending a strata estimator, which shows
roughly how much they differ. The other, the *responder*, answers with an invertible Bloom lookup
table sized to suit. The initiator peels the differing records out of the table, checks them against
a SHA-256 digest of the other's whole inventory, and sends a report of them. If peeling stalls, it
asks for a larger table.

Add the package to a program with `stet add PATH/TO/THIS/FOLDER polar/reconcile`. It does no input
or output and never changes an inventory, so your program carries the messages and acts on the
answer.

## Reconciling in whole messages
This program has both stations, with a perfect link between them.

```stet
import polar/reconcile { Initiator, Inventory, Responder }

fn crates(first: Int, last: Int) -> Inventory<8> {
  Inventory.of(List.filled_by(last - first + 1, i => u64(first + i).be_bytes()))
}

fn main() {
  var north = crates(1, 10_000), south = crates(4, 10_002)
  var initiator = Initiator.new(:north, north, exchange: 1, nonce: Random.bytes(8))
  var responder = Responder.new(:south, nonce: Random.bytes(8))

  // On a real link, send the request again if it gets no answer, or one that's refused.
  while initiator.request is some(request) {
    reply = responder.receive(south, request)
    if reply.difference is some(found) {
      Console.print("south lacks {found.missing_here.size()} records")
      south = south.union(found.missing_here)
    }

    match initiator.receive(north, reply.message) {
      :renumbered => Console.print("the number was too low, so north takes the next one")
      :stalled => Console.print("the table stalled, so north asks for a larger one")
      :reconciled(found) => {
        Console.print("north lacks {found.missing_here.size()} records")
        north = north.union(found.missing_here)
      }
      :finished => Console.print("they now agree: {north == south}")
      :failed(obstacle) => Console.print("they have to start again, since {obstacle}")
    }
  }
}
```

It prints:

```text
north lacks 2 records
south lacks 3 records
they now agree: true
```

Each station is given a `Difference`, which has the records that are `missing_here` and those that
are `missing_there`. `Inventory.of` counts a repeated record once. `union`, `without` and
`symmetric_difference` each make a pass over an inventory, so change it in batches.

## Reconciling in frames
A whole message is lost to one bad bit. If long messages seldom get through, use the framed
stations, which cut them into short frames and only send again what was lost. They tell you the same
differences and failures. Each sends a *turn* of frames, and then listens. This program runs them
over the package's simulated radio, and prints `they now agree: true`.

```stet
import polar/reconcile { FramedInitiator, FramedResponder, Inventory }
import polar/reconcile/radio { Radio, Weather }

fn crates(first: Int, last: Int) -> Inventory<8> {
  Inventory.of(List.filled_by(last - first + 1, i => u64(first + i).be_bytes()))
}

fn main() {
  var north = crates(1, 10_000), south = crates(4, 10_002)
  var radio = Radio.new(Weather { bit_flip: 0.0001 })
  var initiator = FramedInitiator.new(:north, north, 1, Random.bytes(8), frame_size: 256)
  var responder = FramedResponder.new(:south, Random.bytes(8), frame_size: 256)
  while not initiator.is_over() {
    // On a real link, north first goes on listening until it has been quiet for a while.
    initiator.time_out()
    turn = initiator.take_frames()

    var answers = List<List<u8>>()
    for frame in turn.flat_map(sent => radio.carry(sent)) {
      reply = responder.receive(south, frame) catch _ { continue }
      if reply.difference is some(found) { south = south.union(found.missing_here) }
      answers.append(reply.frames)
    }

    for frame in answers.flat_map(sent => radio.carry(sent)) {
      progress = initiator.receive(north, frame) catch _ { continue }
      match progress else continue {
        :renumbered | :stalled => {}
        :reconciled(found) => north = north.union(found.missing_here)
        :finished => Console.print("they now agree: {north == south}")
        :failed(obstacle) => Console.print("they have to start again, since {obstacle}")
      }
    }
  }
}
```

`Radio` can also lose, garble and echo what it carries. Its `reconcile` and `reconcile_in_frames`
run an exchange for you, and it counts `bytes_sent` and `turns`. It keeps all that it has carried,
so its memory grows with its traffic.

## On a real link
- **Call one station `:north` and the other `:south`, for good.** Stations with the same name refuse
  each other. If either may start an exchange, give each an initiator and a responder under its own
  name, and offer every message to both. Their exchanges don't mix.
- **Catch a `Refusal`, send nothing, and go on listening.** If the initiator gets no answer that it
  accepts, send `request` again. The responder only speaks in reply.
- **Give each new initiator and responder a nonce of 8 fresh random bytes.** Never save one, or make
  one from a clock or a counter. A late message then passes for a new one once in 2^64 times. With a
  repeated number and nonce, the initiator may be given an old difference, or get no answer at all.
- **Number each exchange one above the last one's `number()`, or by a clock.** A low or reused
  number is raised for you, at the cost of a second estimator. Keep one initiator at a station, and
  drop it when you start the next.
- **Save the responder's `last_exchange` before you send its reply,** and give it to `new` after a
  restart. If it's lost, no answer is wrong, but a late estimator may get a table and end the
  exchange in progress. A late one with a higher number, which the responder never heard, can always
  do that.
- **Hold the responder's inventory still until it has its difference.** A difference is about the
  other inventory as it was when its message was made, and the responder is given none if its own
  has changed since. A change that's undone before the report is heard does no harm.
- **Start a new exchange after `:failed(:inventory_changed)` or `:failed(:forgotten)`.** The second
  means that the responder has restarted or gone on to another exchange, and it may have been given
  its difference first. A difference that the initiator already has was right when the table was
  made.
- **After `:failed(:out_of_numbers)`, make the responder anew with no `last_exchange`,** and start
  again from a low number. It has served number 2^64 - 1, which only a wrong number leads to. Its
  program can do this by itself, when `last_exchange` is `u64.max_value()` and the link is quiet.
- **Nothing is encrypted or signed.** The checks are against noise, and not against an impostor. A
  forged frame can freeze an exchange until a new one is started.

### With frames
All of that still applies, except that the stations choose what to send again.
- **Both stations have to use frames, so upgrade them together.** Frames of versions 3 and 4 refuse
  each other with `:other_version`.
- **Hand over every frame that's heard, in any order.** Send the initiator's `take_frames()` and a
  reply's `frames` as soon as the other station has stopped. Most frames lead to none. Either
  station's `arriving()` says how much of a message is here.
- **Call `time_out` when nothing has been heard for longer than an answer takes to begin.** There's
  then one frame to take. If some were already waiting, it changes nothing, so you may call it
  before every `take_frames`. Each turn that loses a frame ends in this wait, so keep it short. If
  it's too short, frames that were still on their way may be sent twice.
- **If your radio always loses a turn's first or last frame, send that frame twice,** at both
  stations. A turn may be a single frame, so otherwise the exchange stops, and nothing warns you. It
  does no harm if both copies arrive.
- **Save `last_exchange` whenever it changes.** It goes up with the first frame that's heard of an
  estimator, which may get no reply.
- **In bad weather, lower the frame size at both stations.** A station's size only limits what it
  sends, and it hears frames of any size. Below 64, `new` and `set_frame_size` fail with
  `FrameTooSmall`, and a station keeps the size that it had.
- **You may call `set_frame_size` at any time, but do so seldom.** Every frame that you're then
  given is cut to the new size, and nothing that has arrived is lost. Drop any that you still hold
  which are too large. Halfway through a very long message in noise, even a change from 256 to 255
  can cost over four times the turns.

## What's proved
These are proved of inventories and whole messages, **for records of 1, 8, 32 and 301 bytes only.**
- An inventory's set operations are exact, and its digest covers every byte of every record. A
  record's check hash comes from the table's seed and the whole record.
- Before a station gives you a difference, it rebuilds the other's inventory and checks it against
  the other's digest. That's checked on every call. So if the message arrives as it was sent, the
  difference is exact, or else a collision in SHA-256 has been found. The right records pass the
  check, and peeling always ends and gives nothing from a table that it hasn't emptied.
- A station refuses its own echo, and any message whose CRC-64 is wrong. No refusal changes it, and
  no bytes can make the message reader panic.
- An initiator only acts on an answer to its own nonce. A responder is only given a difference if it
  has the nonce and the inventory that the table came from. That nonces differ is up to you.
- An exchange only finishes once the responder has been given its difference, and neither station is
  given one twice. One that has failed never finishes.
- After a stall, the next table is larger and has a new seed, until the records are sent instead.
- A request from an exchange that the responder has left behind changes nothing, and gets at most
  100 bytes. That holds after a restart with `last_exchange` too.

These are proved of frames, **for records of 8 and 32 bytes only.**
- A station refuses its own echo, a whole message, and any frame whose CRC-64 is wrong, and those
  change nothing. No bytes can make the frame reader panic.
- An initiator only acts on frames that are marked with its exchange and its current request, and a
  responder never answers a responder. A frame from an exchange that the responder has left behind
  changes nothing, and gets at most one frame of at most 100 bytes.
- A message that's put together is byte for byte the one that its pieces came from, provided that a
  station never has two messages of the same length for one request.
- No frame is larger than the size that you last set, and setting a size changes nothing else.
- `time_out` changes nothing while frames are waiting. Otherwise it leaves just one to send, unless
  the exchange is over, and drops nothing that has arrived.

The proofs rely on the claims of Stet's own SHA-256, SipHash, CRC and cursor. No cryptographer has
yet read that SHA-256, so the tests also compare two digests with Python's.

## What's only tested
The rest is tested against plain versions, in simulated storms and at a million records.
- Tables are filled and written correctly, peeling finds the right records, and the report names
  them. Each exchange has its own seeds, and damage that the CRC misses gives no wrong answer.
- After any losses, echoes, restarts, recounts and changes of size, an exchange finishes or its
  initiator is told the true reason why it can't. Saying why takes a whole message of at most 100
  bytes, or at most two frames of at most 128 bytes together.
- Each frame is marked with the right name, exchange and position, and the proviso above about
  lengths holds. A framed station passes on just what its whole messages led to.
- Unless a station restarts, the pieces that have arrived are kept, and only the others are sent
  again.
- The estimate is close, and the traffic, the speed and the memory stay within bounds. Losing half
  the frames in a rhythm, in bursts or with one stubborn gap takes at most three times the computing
  of random loss.

## What it costs
These figures are for two inventories of a million 32-byte records, in whole messages on a clear
link. The bytes are for both directions, include the estimator's 12,837, and vary by a tenth or so.
The time is for both stations together, on one core.

| Differences | Bytes | Computing |
|-:|-:|-:|
| 0 | 13,200 | 0.4 s |
| 100 | 20,538 | 0.4 s |
| 1,000 | 88,925 | 0.4 s |
| 10,000 | 735,370 | 0.4 s |
| 100,000 | 7,199,355 | 0.8 s |

There each station lacks half of the differing records. A difference takes about 62 bytes if the
initiator lacks them all, and about 93 if the responder does. About 2 or 3 in 100 first tables
stall, and the retry is half as large again. If a table would be no smaller than the responder's
inventory, that's sent instead. This command prints such a table, for a storm too:

    stet build examples/stations.stet -o tmp/stations && tmp/stations

A frame of 256 bytes carries about 218 of a message, and one of 64 about 26. examples/noise.stet
prints the median cost of 1,000 differences among 10,000 records of 32 bytes. Whole messages would
take about 90,000 bytes and 4 turns on a clear link.

| Bad bits | In frames of 64 | Of 128 | Of 256 |
|-|-:|-:|-:|
| None | 214,713 bytes, 4 turns | 125,679 bytes, 4 turns | 104,422 bytes, 4 turns |
| 1 in 100,000 | 216,121 bytes, 12 turns | 127,187 bytes, 9 turns | 106,868 bytes, 12 turns |
| 1 in 10,000 | 225,786 bytes, 25 turns | 141,475 bytes, 24 turns | 124,324 bytes, 25 turns |
| 1 in 1,000 | 361,708 bytes, 196 turns | 344,964 bytes, 139 turns | 842,089 bytes, 478 turns |

It pays to lower the size early. At 1 bad bit in 1,000, nine other exchanges take a median of
744,223 bytes and 493 turns in frames of 256. Set to 128 at the start they take 306,659 and 149, and
once the table has begun to arrive, 422,794 and 286.

A million records that the responder lacks, at 1 bad bit in 10,000, take 46 MB, 399 turns and half a
second of computing in frames of 256. In frames of 64 they take 8,683 turns.

reconcile.stet lists all the types, and the formats are at the top of core/message.stet and
core/frame.stet.
