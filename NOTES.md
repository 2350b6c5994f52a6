# Notes

## Open questions
- **Should an estimator that the responder has never heard be able to end an exchange?** If it's
  late, from an exchange that was given up, and has a higher number than the one in progress, it
  looks like a new exchange and takes that one's place. No station gets a wrong answer, and the
  initiator goes ahead with a new number or is told that its exchange was forgotten. The responder
  could ask for proof that it's new, but then each exchange that follows an unfinished one would
  cost a second estimator.
- **Can a recount be undone after the responder has refused the report for it?** It's taken to be
  too late, since the initiator may already have been told that the exchange can't finish. So a
  repeated report gets the same answer. A change that's undone before that is no change.

## What must always hold
1. When we're told that it worked, we're told exactly the records that each station lacks, and the
   digest of the other station's whole inventory has confirmed it. A station's own echo never
   passes for the other's message.
2. A decode that didn't finish is never passed off as an answer, not even a partial one.
3. A garbled message is refused. It changes neither inventory, and doesn't crash the station or
   spoil the exchange.
4. After a stall, the next try is larger and freshly seeded, so we get an answer in the end. Each
   exchange has new seeds too, so the same records aren't unlucky every day.
5. Apart from the estimator, what we send depends on how much we differ, and not on how much we hold.
6. Thousands of differences among a million records take seconds at most to find.
7. No late message passes for a new one, whatever happened to our clocks and counters. A station is
   only given a difference, or told that an exchange finished, by messages that the other made for
   this very exchange.
8. When an exchange finishes, each station was given a difference in that exchange, and they're the
   same one, seen from each side. The responder is only given one if its inventory is the one that
   the initiator's was worked out against.
9. If messages get through, every exchange finishes or tells its initiator why it can't.

## Other rules
- A repeated record counts once.
- Records that peel cleanly but don't match the digest count as a stall, and are retried.
- The responder gives its caller the difference once in an exchange. A repeated report only gets
  another receipt.
- An estimator with a higher number ends the exchange that the responder was serving. A late message
  from an exchange that it has left behind gets at most 100 bytes, never a table, and changes
  nothing, so long as `last_exchange` was saved.
- An exchange whose number is too low takes the one after the responder's last. On a clear link that
  costs at most one more estimator and 200 bytes.
- When an exchange can't finish, the responder says so in at most 100 bytes, each time it's asked.
- An exchange goes ahead by itself if the responder restarts before the initiator has heard a table.
- Garbled messages and a station's own echoes get no answer. Nor does a request of the current
  exchange that a later one has overtaken, or a report whose damage the CRC missed and the digest
  caught.
- Stations whose record sizes or format versions differ refuse each other's messages, and say which.
- A stuck line's 8 zeros, or 16 bytes of 255, pass the CRC. They're still refused, as malformed and as
  version 255.
- Stations that are given the same name refuse all of each other's messages.
- A simulated radio keeps one responder for all its runs, and may echo anything that it has carried.
  It starts a new exchange if one is forgotten, and fails with `:out_of_numbers` if they've run out.
- A record has at least one byte.
- The hashes and seeds are part of the format, so changing one needs a new version.
