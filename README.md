# reconcile
Lets two stations find out exactly how their inventories of fixed-size records differ, over a link
where every byte counts. One sends a strata estimator, and the other answers with an invertible
Bloom lookup table sized to suit. The first subtracts its own records, peels out the differing ones,
checks them against a SHA-256 digest of the other's whole inventory, and reports back. If peeling
stalls, it asks for a larger table with a new seed.

Add it with `stet add PATH/TO/THIS/FOLDER polar/reconcile`. It does no input or output, so you carry
the messages:

```stet
import polar/reconcile { Initiator, Inventory, Responder }

fn crates(first: Int, last: Int) -> Inventory<8> {  // These records are 8 bytes long.
  Inventory.of(List.filled_by(last - first + 1, i => u64(first + i).be_bytes()))
}

fn main() {
  var north = crates(1, 10_000), south = crates(4, 10_002)
  var initiator = Initiator.new(:north, north, exchange: 1, nonce: Random.bytes(8))
  var responder = Responder.new(:south, nonce: Random.bytes(8))
  while initiator.request is some(request) {
    reply = responder.receive(south, request)
    if reply.difference is some(found) { south = south.union(found.missing_here) }

    match initiator.receive(north, reply.message) {
      :renumbered | :stalled => {}  // Nothing is known yet, and there's a new request.
      :reconciled(found) => north = north.union(found.missing_here)
      :finished => Console.print("they now agree: {north == south}")
      :failed(obstacle) => Console.print("they have to start again, since {obstacle}")
    }
  }
}
```

| Type | What it has |
|-|-|
| `Inventory<n>` | A set of `[u8; n]`: `of`, `records`, `size`, `has`, `digest`, `union`, `without` and `symmetric_difference`. The last three make a pass over it, so change it in batches. |
| `Station` | `:north` or `:south`, the name by which a station knows its own messages. |
| `Initiator` | One exchange, at the station that starts it: `new`, `request`, `number` and `receive`. |
| `Responder` | Any number of exchanges, at the station that answers: `new`, `last_exchange` and `receive`. |
| `FramedInitiator`, `FramedResponder` | The same two, for a radio that carries short frames. See "In frames", below. |
| `Difference<n>` | `missing_here`, `missing_there`, and `theirs(ours)`, which rebuilds the other inventory. |
| `Obstacle` | Why an exchange has `:failed`. The initiator then has no request. |
| `Refusal` | What either `receive` fails with, such as `:garbled`. |

## On a real link
- Call one station `:north` and the other `:south`, for good. If either may start an exchange, give
  each an Initiator and a Responder under its own name, and offer every message to both.
- Catch a `Refusal` and go on listening. If the initiator gets no answer that it accepts, send
  `request` again. Lost, repeated and late messages never give a wrong answer. At worst, a late
  estimator that the responder has never heard, with a higher number, makes it forget the exchange.
- Number each exchange one above the last one's `number()`, or by a clock. A number that's too low,
  or was used before, is raised for you, at the cost of a second estimator.
- Give each new Initiator and Responder a nonce of 8 fresh random bytes. Never save one, or make one
  from a clock or a counter. A late answer or report then passes for a new one once in 2^64 times.
  With a repeated number and nonce, the initiator may be given an old difference, or get no answer,
  as if the radio were dead.
- Save the Responder's `last_exchange` before you send its reply, and give it to `Responder.new`
  after a restart. If it's lost, no answer is wrong, but a late estimator may get a table and end
  the exchange in progress.
- `:failed(:out_of_numbers)` means that the responder has served number 2^64 - 1, which only a wrong
  number leads to. Its Responder has to be made anew with no `last_exchange`. That needs no
  operator: have its program do so whenever `last_exchange` is `u64.max_value()` and the link has
  gone quiet. Then start again from a low number.
- A difference is about the other inventory as it was when its message was made. Hold the
  responder's still until it has its difference, since it's given none if that isn't the inventory
  that the initiator compared with. A change that's undone before the report is heard is no change.
- Start a new exchange after `:failed(:inventory_changed)`, or after `:failed(:forgotten)`, which
  means that the responder has restarted or gone on to another exchange. A difference that the
  initiator already has was right when the table was made. The responder has been given none if its
  inventory changed, but may have had it before it forgot.
- Keep one Initiator at a station, and drop it when you start the next.
- A message is accepted or refused whole. If long ones seldom get through, use frames.
- Nothing is encrypted or signed. The checks are against noise, and not against an impostor. A
  forged frame can freeze an exchange until a new one is started.

The format is at the top of core/message.stet. `Radio`, in radio.stet, is a simulated link that
loses, garbles and echoes what it carries, and flips each bit with a given chance. It runs an exchange
by `reconcile` or `reconcile_in_frames`, and counts `bytes_sent` and `turns`. It keeps its responder
from run to run, and all that it has carried, to echo it, so its memory grows with its traffic.

## In frames
On a noisy radio, one bad bit needn't cost a whole message. These stations cut their messages into
frames, and only send again the ones that were lost. You're told the same differences and failures,
and all of "On a real link" still applies, except that the stations choose what to send again. This
is the loop of examples/frames.stet:

```stet
var initiator = FramedInitiator.new(:north, north, 1, Random.bytes(8), frame_size: 256)
var responder = FramedResponder.new(:south, Random.bytes(8), frame_size: 256)
while not initiator.is_over() {
  var turn = initiator.take_frames()
  if turn.is_empty() {
    // On a real link, north first goes on listening until it has been quiet for a while.
    initiator.time_out()
    turn = initiator.take_frames()
  }

  var answers = List<List<u8>>()
  for frame in turn.flat_map(sent => radio.carry(sent)) {
    reply = responder.receive(south, frame) catch _ { continue }
    if reply.difference is some(found) { south = south.union(found.missing_here) }
    answers.append(reply.frames)
  }

  for frame in answers.flat_map(sent => radio.carry(sent)) {
    progress = initiator.receive(north, frame) catch _ { continue }
    match progress else continue {
      :renumbered | :stalled => {}
      :reconciled(found) => north = north.union(found.missing_here)
      :finished => Console.print("they now agree: {north == south}")
      :failed(obstacle) => Console.print("they have to start again, since {obstacle}")
    }
  }
}
```

- `frame_size` is the largest frame that a station sends. Below 64, `new` fails with `FrameTooSmall`.
  The two stations' sizes may differ, but both have to use frames.
- Hand over every frame that's heard, in any order. Send the initiator's `take_frames()` and a
  reply's `frames` as soon as the other station has stopped. Most frames lead to none.
- **A turn may be a single frame. If your radio always loses a turn's first or last frame, send that
  frame twice,** at both stations. They can't know the radio, so otherwise the exchange stops, and
  nothing warns you. It does no harm if both copies arrive.
- Call `time_out` when nothing has been heard for longer than an answer takes to begin. If frames are
  waiting to be taken, that changes nothing, so you may call it before every `take_frames`. If none
  are, there's then one frame to take. A turn that lost any frame ends in such a silence, so don't
  make it needlessly long. If it's too short, frames that were still on their way may be sent twice.
- Either station's `arriving()` gives the `bytes_heard` and the `size` of a message that's partly here.
- The responder's `last_exchange` goes up with the first frame that's heard of an estimator. Save it
  whenever it changes.

The format is at the top of core/frame.stet. A frame of 256 bytes carries about 218 of a message, and
one of 64 about 26. Here is what 1,000 differences among 10,000 records of 32 bytes cost, as the
median of nine exchanges. Whole messages take about 90,000 bytes and 4 turns on a clear link.

| Bad bits | In frames of 64 | Of 128 | Of 256 |
|-|-:|-:|-:|
| None | 214,713 bytes, 4 turns | 125,679 bytes, 4 turns | 104,422 bytes, 4 turns |
| 1 in 100,000 | 216,121 bytes, 12 turns | 127,187 bytes, 9 turns | 106,868 bytes, 12 turns |
| 1 in 10,000 | 225,786 bytes, 25 turns | 141,475 bytes, 24 turns | 124,324 bytes, 25 turns |
| 1 in 1,000 | 361,708 bytes, 196 turns | 344,964 bytes, 139 turns | 842,089 bytes, 478 turns |

examples/noise.stet prints those. A million records that the responder lacks, in frames of 256 at 1
in 10,000, take 46 MB, 399 turns and half a second of computing. What's lacking is said in one frame
a turn, so a very long message takes more turns in small frames: 8,683 for that one in frames of 64.

### Changing the size
Either station's caller can set a new size whenever it likes, and the other's needn't know:

```stet
initiator.set_frame_size(if is_noisy { 128 } else { 256 })
responder.set_frame_size(1000)
Console.print("south's frames are now of at most {responder.frame_size()} bytes")
```

- Every frame that you're given from then on is cut to the new size, larger or smaller, even if it was
  waiting to be taken. If you still hold some that are too large, drop them, and they count as lost.
- A size only governs what that station sends, so in bad weather both have to lower theirs.
- The exchange goes on, even halfway through a message, and nothing that has arrived is lost.
- Below 64, it fails with `FrameTooSmall` and changes nothing.
- A change halfway through a message makes it take more bits to say what's lacking of that message,
  and so more turns in noise. At 1 bad bit in 1,000, the tests' nine exchanges take a median of
  744,223 bytes and 493 turns at 256. Set to 128 at the start, they take 306,659 and 149, and once the
  table has begun to arrive, 422,794 and 286. Even a change from 256 to 255 can cost over four times
  the turns, halfway through a very long message in noise.
- This needed version 4 of the format of frames, so **upgrade both stations together**. Versions 3
  and 4 refuse each other's frames with `:other_version`. Whole messages haven't changed.

## What it costs
Two inventories of a million 32-byte records, on a clear link. The bytes are for both directions,
and include the estimator's 12,837. They're from one run, and vary with the estimate by a tenth or
so. The time is for both stations together, on one core.

| Differences | Bytes | Computing |
|-:|-:|-:|
| 0 | 13,200 | 0.4 s |
| 100 | 20,538 | 0.4 s |
| 1,000 | 88,925 | 0.4 s |
| 10,000 | 735,370 | 0.4 s |
| 100,000 | 7,199,355 | 0.8 s |

There each station lacks half of the differing records. A record that the responder lacks has to be
sent to it, and so costs more: of 32-byte records, a difference takes about 62 bytes if the
initiator lacks them all, and about 93 if the responder does.

About 2 or 3 in 100 first tables stall, and the retry is half as large again. If a table would be no
smaller than the responder's inventory, that's sent instead. To run this demo, in a storm too:

    stet build examples/stations.stet -o tmp/stations && tmp/stations

## How sure it is
**Proved of inventories and whole messages,** for records of 1, 8, 32 and 301 bytes only:
- An inventory holds each record once, in order. `of`, `has`, `union`, `without` and
  `symmetric_difference` are exact.
- The digest is the SHA-256 of every byte of every record, laid out so that no two inventories give
  the same bytes.
- The responder's tables and the initiator's report carry the sender's own digest, and that's the
  one that the receiver reads.
- A message whose CRC-64 is wrong is refused as garbled. No refusal changes the Initiator or the
  Responder, and they can only read an inventory.
- No bytes can make the message reader panic.
- Peeling always ends, and only returns records if it has emptied every cell.
- A record's check hash comes from the table's seed and the whole record. That its cells and its
  place in the estimator do too is only tested.
- After a stall, the next table is larger, with a seed that no other attempt in the exchange has,
  until the records are sent instead. That it's filled and written out correctly is only tested.
- Every message names the station that sent it, and a station refuses any that has its own name.
- An initiator only acts on an answer to a request that had its own nonce. A responder is only given
  a difference if it has the nonce of the one that sent the decoded table, and holds the inventory
  that the table was made from, or else a collision in SHA-256 has been found. That nonces differ is
  up to you.
- Only a receipt finishes the initiator's exchange, and one is only sent once the responder has been
  given a difference in that exchange. Neither station is given a difference twice in one.
- Unless a request is of the exchange being served, or is an estimator with a higher number, it
  leaves the responder as it was, and gets at most 100 bytes. That holds after a restart with
  `last_exchange` too. No late message takes it back to an earlier attempt.
- An exchange that has failed has no request, and never finishes. The initiator gives the reason
  that it read. That the responder's reason is true is only tested.

**Checked on every call,** and proved to be: before an Initiator or a Responder gives you a
difference, it rebuilds the other's inventory from it, and checks that against the digest in the
message. So if the message arrives as it was sent, the difference is exactly what each station lacks,
or else a collision in SHA-256 has been found (proved.stet). Since the responder's inventory is the
one that the table was made from, both stations have the same difference. The right records are
proved to pass the check. That peeling finds them, and that the report names them, is only tested.

**Proved of frames,** for records of 8 and 32 bytes only:
- A frame whose CRC-64 is wrong is refused as garbled, gets no answer and changes nothing. Nor does a
  whole message, or a frame that has the station's own name, get an answer or change anything.
- No bytes can make the frame reader panic.
- An initiator only acts on a responder's frame that's marked with its own exchange and its current
  request. A responder never answers a responder.
- Unless a frame is of the exchange being served, or is a piece of an estimator with a higher number,
  it leaves the responder as it was, and gets at most one frame, of at most 100 bytes.
- If a message is put together, it's byte for byte the one that its pieces came from, however they
  overlap and whatever else was heard. That assumes that a station never has two messages of the
  same length for one request, which is only tested.
- You're never given a frame that's larger than the size that you last set, or made the station with.
- Setting a size changes nothing else in the station. It's refused just if it's below 64, and the old
  size then stands.
- While frames are waiting to be taken, `time_out` changes nothing. If none are, it leaves just one
  frame to send, unless the exchange is over. That call drops nothing that has arrived.

Those proofs leave out two jobs, which are only tested. One is writing the right name, exchange and
position in each frame, and reading them back. The other is passing on results: each framed station
has an Initiator or a Responder inside it, and it isn't proved that you're told just what that one
finds.

**Only tested,** against plain versions, in simulated storms and at a million records:
- Good messages read back whole and are accepted, so an exchange finishes, however many tables
  stall and whatever is lost or heard again.
- After any history of numbers, restarts and recounts, an exchange finishes or its initiator is told
  why it can't, in a whole message of at most 100 bytes. A new one then finishes, for at most one
  more estimator, unless the numbers have run out.
- In frames, saying why an exchange can't finish takes at most two, of at most 128 bytes together,
  whatever the frame size and the record size.
- Each exchange has its own seeds, for the estimator and for the tables.
- The estimate, the speed and the traffic, whether each station lacks half of the differing records
  or one lacks them all. Only the formulas for a table's size are proved to be in proportion.
- Damage that the CRC misses gives no wrong answer, and a station with another version or record
  size is refused.
- In frames: that a larger size is put to use, the progress that's shown, the memory and the costs.
  Losing half the frames in a rhythm or in bursts, or with one gap that stays open, takes at most
  three times the computing that it does at random.
- Unless a station has restarted, pieces that have arrived are kept, however late the exchange's
  other frames are. Only what's lacking is sent again.
- Sending a turn's first or last frame twice gets an exchange past a radio that clips it.
- An exchange ends however few frames get through, with the same differences and failures as whole
  messages give, after any history of mishaps and changes of size.

The proofs rely on the claims of Stet's own SHA-256, SipHash, CRC and cursor. Stet marks its SHA-256
as not yet read by a cryptographer, so two digests are also compared with Python's.
