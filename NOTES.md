# Notes

## Open questions
- Is rule 13 only about an exchange's own frames? We assumed so. A late piece of another exchange's
  estimator, with a higher number that the responder never heard, still ends the one in progress,
  since it can't be told from the start of a new one. It takes a number that went backward.

## What must always hold
1. When we're told that it worked, we're told exactly the records that each station lacks, and the
   digest of the other station's whole inventory has confirmed it. A station's own echo never
   passes for the other's message.
2. A decode that didn't finish is never passed off as an answer, not even a partial one.
3. A garbled message is refused. It changes neither inventory, and doesn't crash the station or
   spoil the exchange.
4. After a stall, the next try is larger and freshly seeded, so we get an answer in the end. Each
   exchange has new seeds too, so the same records aren't unlucky every day.
5. Apart from the estimator, what we send depends on how much we differ, and not on how much we hold.
6. Thousands of differences among a million records take seconds at most to find.
7. No late message passes for a new one, whatever happened to our clocks and counters. A station is
   only given a difference, or told that an exchange finished, by messages that the other made for
   this very exchange.
8. When an exchange finishes, each station was given a difference in that exchange, and they're the
   same one, seen from each side. The responder is only given one if its inventory is the one that
   the initiator's was worked out against.
9. If messages get through, or frames keep getting through, however few, every exchange finishes or
   tells its initiator why it can't.
10. A station only acts on a message that's whole, and byte for byte one that the other made for
    this exchange. Frames of different messages are never joined.
11. A caller is never given a frame that's larger than the size that it last set.
12. Reporting a silence never costs us a frame that was waiting to be taken. After one, an exchange
    that isn't over always has something to send.
13. Unless a station has restarted, no late frame of an exchange makes either station lose what has
    arrived of the message that it's waiting for.

## Other rules
- A repeated record counts once.
- Records that peel cleanly but don't match the digest count as a stall, and are retried.
- The responder gives its caller the difference once in an exchange. A repeated report only gets
  another receipt.
- An estimator with a higher number ends the exchange that the responder was serving, even if it's a
  late one that was never heard. A late message from an exchange that it has left behind gets at
  most 100 bytes, never a table, and changes nothing, so long as `last_exchange` was saved.
- A recount can't be undone once the report has been refused for it.
- An exchange whose number is too low takes the one after the responder's last. On a clear link that
  costs at most one more estimator and 200 bytes.
- When an exchange can't finish, the responder says so each time it's asked. As a whole message that
  takes at most 100 bytes. In frames it takes at most two, of at most 128 bytes together.
- An exchange goes ahead by itself if the responder restarts before the initiator has heard a table.
- Garbled messages and a station's own echoes get no answer. Nor does a request of the current
  exchange that a later one has overtaken, or a report whose damage the CRC missed and the digest
  caught.
- Stations whose record sizes or format versions differ refuse each other's messages, and say which.
- A stuck line's 8 zeros, or 16 bytes of 255, pass the CRC. They're still refused, as malformed and as
  version 255.
- Stations that are given the same name refuse all of each other's messages.
- A simulated radio keeps one responder for all its runs, and may echo anything that it has carried.
  It starts a new exchange if one is forgotten, and fails with `:out_of_numbers` if they've run out.
- A record has at least one byte.
- The hashes and seeds are part of the format, so changing one needs a new version.

## Other rules, for frames
- Each station sets the largest frame that it sends, from 64 bytes up, and hears frames of any size.
- Its caller may set another size at any time, and the other's needn't know. All frames that it's
  given from then on are cut to that size, whether it's smaller or larger, even those that were
  waiting to be taken. The exchange, its number, `last_exchange` and what has arrived are all kept.
- Setting a size below 64 is refused, and changes nothing. Nor does setting the size that it has.
- Both stations are upgraded together, so neither has to read the frames of an older version.
- A garbled frame is refused, gets no answer and changes nothing. A station's own echo gets no answer.
- A frame that arrived isn't sent again, unless the word that it arrived was lost, or the initiator
  stopped waiting before it came. Nor are its bytes, in a frame of another size.
- A station doesn't wait for an answer to each frame. A silence changes nothing while frames are
  waiting to be taken, and otherwise the initiator sends just one after it. The responder only speaks
  in reply. A fade of any length loses nothing that has arrived.
- With 256-byte frames on a clear link, an exchange takes at most a fifth more bytes than its whole
  messages would, plus 500, and at most twice the turns, if no size is changed.
- Any one frame of an estimator counts as hearing its number. So if that's higher, it ends the
  exchange in progress, and becomes `last_exchange`. Low or reused numbers and restarts then lead to
  what they would if the whole estimator had been heard.
- A frame of an exchange that the responder has left behind gets at most one frame, of at most 100
  bytes, and changes nothing, so long as `last_exchange` was saved.
- A table is made once, and a recount doesn't change the frames of it that are still to be sent. The
  initiator is then told that the inventory changed, when its report is heard.
- If both stations have both roles on one radio, their exchanges don't mix, and no answer is
  answered by a responder.
- A station keeps at most one unfinished message for each role, in memory that's in proportion to
  the frames that it has heard, whatever length they claim.
- A frame that's offered as a whole message is refused as malformed, and so is the reverse. Frames
  with another version or record size are refused as messages are.
- If a message's frames all pass their checks and the message is still refused, it's sent again.
- A simulated radio has one responder for whole messages and another for frames. If a run gives that
  one another frame size, the size is set, and the responder isn't restarted.
