# Notes

## Open questions
- **Can a station hold the same record twice?** The spec speaks of "the records each side lacks", so
  an inventory is taken to be a set, and a repeated record counts once.
- **Should a table be sent even when it's larger than the inventory?** The spec only describes
  tables. Since the radio is the cost, a station sends its records instead when that's no larger.
  This also puts an end to the retries, with no made-up limit on them.

## What must always hold
1. When we're told that it worked, we're told exactly the records that each station lacks, and the
   digest of the other station's whole inventory has confirmed it. A station's own echo never
   passes for the other's message.
2. A decode that didn't finish is never passed off as an answer, not even a partial one.
3. A garbled message is refused. It changes neither inventory, and doesn't crash the station or
   spoil the exchange.
4. After a stall, the next try is larger and freshly seeded, so we get an answer in the end. Each
   exchange has new seeds too, so the same records aren't unlucky every day.
5. Apart from the estimator, what we send depends on how much we differ, and not on how much we hold.
6. Thousands of differences among a million records take seconds at most to find.

## Other rules
- Records that peel cleanly but don't match the digest count as a stall, and are retried.
- The responder gives its caller the difference once in an exchange. A repeated report only gets
  another receipt.
- A newer exchange's estimator ends the one that the responder was serving.
- Stations whose record sizes or format versions differ refuse each other's messages, and say which.
- A record has at least one byte.
- The hashes and seeds are part of the format, so changing one needs a new version.
