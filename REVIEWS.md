# Reviews

## 2027-01-06, of a7a9b90
One small bug, which costs bytes and turns. I found no wrong answer, panic or stuck exchange in
stations that are used as README.md says.

### Bug: one late frame makes the initiator throw away all that it has of the table
Records are 32-byte big-endian numbers. North holds 1 to 10,000 and starts exchange 7, and south
holds 501 to 10,500. Both have frames of 256 and nonces of 8 zeros. Nothing is lost or garbled, and
nobody restarts. Frames are only reordered, once in each direction:

1. North sends its estimator's 59 frames, which are delayed. It times out, and sends one more frame.
2. South hears that one first, and answers it with one frame of 35 bytes, which is delayed.
3. South hears the estimator, and sends its table's 282 frames.
4. North hears the first 281 of them, then the frame from step 2, and then the 282nd.

**Right:** north has heard the whole table, so it's given its difference. README.md says to hand over
frames "in any order", and NOTES.md that a frame that arrived isn't sent again. Its exceptions don't
fit: no word was lost, and north didn't time out between the table's being sent and its arrival.

**What it did:** the late frame took `arriving()` from 61,258 of 61,424 bytes to none. After the last
piece north had 166 bytes and no difference, and south then sent all 281 frames again. The exchange
finished with the right answer, in 177,975 bytes and 10 turns. If the late frame is lost instead, it
takes 106,154 and 6.

### For the owner to decide
README.md or NOTES.md names or implies each of these. I tried them, and each could hurt.
- **Only one station lowers its size.** On a link that lost every frame over 128 bytes, with north
  set to 128 and south left at 1,000, the exchange wasn't over after 200 requests. It finished once
  south was set to 128 too. Is it enough that each station's program picks its own size?
- **Only one station is upgraded.** An old south refuses a new north's frames with `:other_version`,
  but only south's caller sees that. North hears nothing, as in a fade, and its exchange doesn't fail.
  Whole messages do finish between the two.
- **A nonce is used again.** A new Initiator with the last one's number and nonce took that one's
  table and receipt, and was told `:reconciled` and `:finished`, though south had heard nothing.
  A station whose random numbers repeat after a power cut could be given a stale difference.
- **Anyone on the frequency is believed.** A stranger that called itself north had south told that it
  lacked a made-up record. It used number 2^64 - 1, so the real north's next exchange failed with
  `:out_of_numbers`.

### What I tried
- 90,000 framed exchanges with up to 70% of frames lost or garbled, reordering, echoes of any earlier
  frame, early time-outs, reused numbers and sizes that kept changing, from 64 to the largest Int.
  About half had restarts and recounts too. All ended, every difference was exact, no frame was too
  large, and only those with restarts and recounts ever failed.
- 20,000 more in which one frame in ten had its header damaged and its CRC made good. None panicked
  or gave a wrong answer. 3,126 weren't over after 60 requests, which I didn't follow up, since such
  frames take an impostor.
- Equal, empty and overlapping inventories, whole and in frames, with records of 1 to 16,384 bytes,
  and a million records of 3, 32, 128 and 301 bytes. All were exact, and within the limit on what
  frames cost. The slowest took 12 s, for 500,000 differences of 301 bytes.
- A million records in frames, at 1 bad bit in 1,000 and at 90% loss: under 4 s of computing each.
- 1,000 exchanges for each of 11 counts of differences, from 1 to 1,000. At most 1.9% stalled.
- README.md's first example runs from a new project, and examples/noise.stet prints its table.
- Four slips at once in a scratch copy, which left every claim proved: an initiator's frames always
  say north, pieces are written with the wrong position, a framed responder withholds its
  difference, and a report points at the wrong records. So those jobs are only tested.

## 2027-01-07, of 5f943ff
No new bug. I looked where the last review didn't. The code hasn't changed since, so its bug is
still open.

### For the owner to decide
None of these gave a wrong answer. Unless one says otherwise, the records, sizes and nonces are those
of the bug above, and the link is clear.
- **A repeated nonce can also leave north waiting for ever.** Exchange 7 finishes, and north starts
  another 7 with the same nonce. South answered none of 1,000 requests, which as whole messages took
  12.8 MB, and north was told nothing. Frames got no answer either. README.md forbids repeating a
  nonce, but a power cut can cause it, and it looks just like a dead radio.
- **`time_out` throws away frames that haven't been taken.** A program may only know that south has
  stopped by the silence, and so call `time_out` before each `take_frames` but the first. The report
  then goes one piece at a time, and the exchange takes 310 turns, against 4. The ticket for frames
  did ask for just one frame after a silence, but README.md doesn't warn of this.
- **A radio that always loses the first frame of north's turn stops the exchange.** After a silence
  there's only one frame, so south had answered none of 1,000 requests, though it had heard 58 of the
  estimator's 59 frames. Does the real radio clip a frame as it turns round?
- **Even a tiny change of size costs many turns in a long message.** North holds 1 to 1,000,000, south
  holds nothing, and one frame in ten is lost at random. That takes 151 requests in frames of 256,
  and 759 if both are set to 255 once the report has first been sent. README.md names this cost, but
  its example only doubles the turns. A program that follows the weather should change size seldom.
- **One forged frame can freeze an exchange.** This would explain the last review's unfinished runs.
  With the table's first frame lost, south heard a question with a good CRC, and either the next step
  or turn 4,000,000,000. It then answered none of 1,000 requests. A new exchange finished.

### Too small to call bugs
- With south's frames at 64 to 70 bytes, saying that its inventory changed takes two frames, of 105
  bytes together. NOTES.md says at most 100.
- If exactly every second frame is lost, computing can grow with the square of a message's length. In
  frames of 64, a report of 250,000 records took 5 s, of 500,000 took 18 s, and of a million took 81 s.
  With half lost at random, a million took 2 s, for about the same bytes and turns. Either way that's
  175 MB, so the radio would take far longer than the computing.

### What I tried
- The package as a dependency of a new project, built natively, as Wasm and as JavaScript. All three
  sent the same frames, byte for byte, and found 5,000 differences among a million records, in 0.6 s,
  3 s and 17 s.
- 18,020 exchanges in storms, whole and in frames, against a plain set, for 19 record sizes from 1 to
  65,536 bytes. Records were random, all zeros, nearly all 255, or a bit apart. All were exact.
- 60,000 framed exchanges with losses, shuffles, echoes and changing sizes, checking each byte that
  was sent again. All were exact, and `arriving()` never fell back. In the half where lost frames
  stayed lost, only probes repeated a byte that had arrived.
- A million records in frames, each way, reversed, shuffled, and lost in bursts and in rhythms, with
  `arriving()` and `set_frame_size` called after every frame. Those calls cost nothing noticeable.
- North's gaining 1 to 1,000,000 records after it made its estimator. That took up to 29 stalls and
  7 s, and was exact, with frames within their limit on cost.
- 1,000 exchanges each at 2,000, 5,000 and 20,000 differences. At most 2.5% stalled, and none twice.
- `Inventory.of` on a million sorted, reversed and repeated records, and the demo at its limits.
