# Reviews

## 2027-01-06, of a7a9b90
One small bug, which costs bytes and turns. I found no wrong answer, panic or stuck exchange in
stations that are used as README.md says.

### Bug: one late frame makes the initiator throw away all that it has of the table
Records are 32-byte big-endian numbers. North holds 1 to 10,000 and starts exchange 7, and south
holds 501 to 10,500. Both have frames of 256 and nonces of 8 zeros. Nothing is lost or garbled, and
nobody restarts. Frames are only reordered, once in each direction:

1. North sends its estimator's 59 frames, which are delayed. It times out, and sends one more frame.
2. South hears that one first, and answers it with one frame of 35 bytes, which is delayed.
3. South hears the estimator, and sends its table's 282 frames.
4. North hears the first 281 of them, then the frame from step 2, and then the 282nd.

**Right:** north has heard the whole table, so it's given its difference. README.md says to hand over
frames "in any order", and NOTES.md that a frame that arrived isn't sent again. Its exceptions don't
fit: no word was lost, and north didn't time out between the table's being sent and its arrival.

**What it did:** the late frame took `arriving()` from 61,258 of 61,424 bytes to none. After the last
piece north had 166 bytes and no difference, and south then sent all 281 frames again. The exchange
finished with the right answer, in 177,975 bytes and 10 turns. If the late frame is lost instead, it
takes 106,154 and 6.

### For the owner to decide
README.md or NOTES.md names or implies each of these. I tried them, and each could hurt.
- **Only one station lowers its size.** On a link that lost every frame over 128 bytes, with north
  set to 128 and south left at 1,000, the exchange wasn't over after 200 requests. It finished once
  south was set to 128 too. Is it enough that each station's program picks its own size?
- **Only one station is upgraded.** An old south refuses a new north's frames with `:other_version`,
  but only south's caller sees that. North hears nothing, as in a fade, and its exchange doesn't fail.
  Whole messages do finish between the two.
- **A nonce is used again.** A new Initiator with the last one's number and nonce took that one's
  table and receipt, and was told `:reconciled` and `:finished`, though south had heard nothing.
  A station whose random numbers repeat after a power cut could be given a stale difference.
- **Anyone on the frequency is believed.** A stranger that called itself north had south told that it
  lacked a made-up record. It used number 2^64 - 1, so the real north's next exchange failed with
  `:out_of_numbers`.

### What I tried
- 90,000 framed exchanges with up to 70% of frames lost or garbled, reordering, echoes of any earlier
  frame, early time-outs, reused numbers and sizes that kept changing, from 64 to the largest Int.
  About half had restarts and recounts too. All ended, every difference was exact, no frame was too
  large, and only those with restarts and recounts ever failed.
- 20,000 more in which one frame in ten had its header damaged and its CRC made good. None panicked
  or gave a wrong answer. 3,126 weren't over after 60 requests, which I didn't follow up, since such
  frames take an impostor.
- Equal, empty and overlapping inventories, whole and in frames, with records of 1 to 16,384 bytes,
  and a million records of 3, 32, 128 and 301 bytes. All were exact, and within the limit on what
  frames cost. The slowest took 12 s, for 500,000 differences of 301 bytes.
- A million records in frames, at 1 bad bit in 1,000 and at 90% loss: under 4 s of computing each.
- 1,000 exchanges for each of 11 counts of differences, from 1 to 1,000. At most 1.9% stalled.
- README.md's first example runs from a new project, and examples/noise.stet prints its table.
- Four slips at once in a scratch copy, which left every claim proved: an initiator's frames always
  say north, pieces are written with the wrong position, a framed responder withholds its
  difference, and a report points at the wrong records. So those jobs are only tested.
