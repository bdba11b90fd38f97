# Notes

## Open questions about the spec
- **Is a call that nobody answered "received"?** Taken as no. It stays in bud, and nothing sprouts
  from it.
- **What if the man who keeps trying had been rung earlier?** The spec has his calls both sprout
  from that one and stand apart. Standing apart wins. If a try gets through, it flowers on the
  spear, and later calls sprout from it as usual.
- **How many tries make an asparagus?** Taken as six or more calls from one person to one number,
  if most went unanswered or none had a call to sprout from.
- **Which midnight, in a log of several days?** Every one. Flowers open at midnight and close at
  noon.

## Rules that must always hold
1. Every call is exactly one cord, and I can follow it from its caller's jack, by way of the jack
   that was rung, to its own tip.
2. A call sprouts from the last one that its caller received. Only asparagus stands apart.
3. Below the soil a later cord lies over an earlier one. Above it, no cords cross.
4. An unanswered call stays in bud, no flower opens before midnight, and a longer conversation
   never has a shorter leaf.
5. Every figure in the advice is true of my log.
6. However crowded the night, no name is shrunk, cut short or covered.
7. A row that can't be read is reported by its line, and never skipped or guessed at.
