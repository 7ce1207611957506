# Notes

## Rules that must always hold
1. A path's estimate is never below an exact tally of its calls that is capped and halved in the
   same way, so a hot path is never missed.
2. An estimate runs high only through collisions. A call raises only the lowest of its path's
   counters, and those are all in one block of 64 bytes, which lies on one cache line.
3. A counter stops at its maximum, so the busiest path never wraps around and looks cold. Raising or
   halving a counter never disturbs its neighbour.
4. Old favourites cool: every counter is halved once in each period.
5. With the default period, at any size, a path that gets every call turns hot and stays hot.
6. An optimised build gives the same answers as a plain sketch with the same hash. The cache of
   saturated keys never changes an answer, and is emptied at each halving.
7. A busy path is never overlooked. A listed path's score is at least its number of calls since the
   last halving, and never wraps. If a path has had 64 or more such calls and isn't listed, the
   shortlist is full, and every score in it is at least that path's number of calls.
8. A path is listed at most once, and is taken at most once in each stay, and only while it's hot.
9. A shortlist never changes an estimate, or when a halving comes. A sketch with no shortlist pays
   nothing for one, in time or in memory.
10. A batch counts as that many calls, in all of these rules. After it, every estimate, and the
    moment of the next halving, is just as if its calls had been recorded one at a time. A batch of 1
    does just what a single call does, to a shortlist too.
11. The memory is fixed at creation. No call, batch or take allocates, and no key can make one crash
    or hang. The memory is what `byte_size()` reports, apart from a cache of at most 8 KiB and the few
    hundred bytes that README.md lists. A shortlist takes at most 64 bytes a place of it.
12. In an optimised build, a hundred million calls over a million paths take seconds, with no help
    from the caller. So they do with a shortlist of 64 places or 65,536 and a take after every 50,
    unless the sketch is far too small for its paths. Halvings aside, a batch takes about as long as
    a single call, which on a shortlist is one that makes the same change to the list. A development
    build and JavaScript needn't be as fast.
13. A program or a library that adds the package as README.md says can be released, whichever of its
    public parts it uses, with no special option and no edit to the package. With a shortlist, it
    uses what README.md offers in place of `must not panic` and `must terminate`.
14. A wrapper for any language can take and return each public type but the two sketches, which it
    keeps in a type of its own.

## Other rules
- "Recent" is counted in calls. The package reads no clock, so a machine that sits idle finds the
  same paths hot when it wakes.
