# Notes

## What must always hold
1. A difference names exactly the records that each station lacks, and the digest of the other
   station's whole inventory has confirmed it. A decode that didn't finish is never passed off as an
   answer, not even a partial one.
2. When an exchange finishes, each station was given one difference in it, and they're the same one,
   seen from each side. The responder is only given one if its inventory is the one that the
   initiator's was worked out against.
3. A station only acts on a message that's whole, and byte for byte one that the other made for this
   very exchange, whatever has happened to clocks and counters. So no echo or late message passes
   for a new one, and frames of different messages are never joined.
4. A garbled message or frame is refused. It changes neither inventory, and doesn't crash the
   station or spoil the exchange.
5. If messages or frames keep getting through, however few, every exchange finishes or tells its
   initiator why it can't. After a stall, the next try is larger and freshly seeded. Each exchange
   has new seeds too, so the same records aren't unlucky every day.
6. Apart from the estimator, what's sent depends on how much the stations differ, and not on how
   much they hold. Thousands of differences among a million records take seconds at most to find.
7. A caller is never given a frame that's larger than the size that it last set.
8. Reporting a silence never costs a frame that was waiting to be taken. After one, an exchange that
   isn't over always has something to send.
9. Unless a station has restarted, neither a fade nor a late frame of the same exchange makes either
   station lose what has arrived of the message that it's waiting for.

## Other rules
- A record has at least one byte.
- The hashes and seeds are part of the format, so changing one needs a new version.
- Records that peel cleanly but don't match the digest count as a stall, and are retried.
- An exchange whose number is too low takes the one after the responder's last. On a clear link that
  costs at most one more estimator and 200 bytes.
- An exchange goes ahead by itself if the responder restarts before the initiator has heard a table.
- The responder repeats its receipt, or why the exchange can't finish, each time it's asked. So once
  it has refused a report for a recount, undoing the recount doesn't help.
- A request that a later one of its exchange has overtaken gets no answer. Nor does a report whose
  damage the CRC missed and the digest caught.
- A message or a frame with another record size or version is refused, saying which. A frame that's
  offered as a whole message is refused as malformed, and so is the reverse.
- A stuck line's 8 zeros, or 16 bytes of 255, pass the CRC. They're still refused, as malformed and
  as version 255.
- A simulated radio keeps one responder for whole messages and another for frames, and a run with
  another frame size doesn't restart it. The radio starts a new exchange if one is forgotten, and
  fails with `:out_of_numbers` if they've run out.

## Other rules, for frames
- Bytes that have arrived aren't sent again, in a frame of any size, unless the frame that said so
  was lost, or the initiator stopped waiting before it came.
- With 256-byte frames on a clear link, an exchange takes at most a fifth more bytes than its whole
  messages would, plus 500, and at most twice the turns, if no size is changed.
- Any one piece of an estimator counts as hearing its number. Higher, low and reused numbers, and
  restarts, then lead to what they would if the whole estimator had been heard.
- A table is made once, and a recount doesn't change the frames of it that are still to be sent. The
  initiator is then told that the inventory changed, when its report is heard.
- If a message's frames all pass their checks and the message is still refused, it's sent again.
- A station keeps at most one unfinished message for each role, in memory that's in proportion to
  the frames that it has heard, whatever length they claim.
