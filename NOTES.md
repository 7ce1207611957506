# Notes

## Open questions about the spec
- **What should a path score when a large batch lists it?** The batch ticket says that it joins by
  its new estimate, as after a single call. But an estimate stops at 255, so a batch of 5,000 would
  score 255, and break rule 11. Rule 11 is kept: the path scores at least the most calls that it can
  have had since the last halving, here 5,000. That only differs from the ticket at an estimate of
  255, and where the ticket's score could be below the path's calls. README.md has the exact rule.

## Rules that must always hold
1. A path's estimate is never below an exact tally of its calls that is capped and halved in the
   same way, so a hot path is never missed.
2. An estimate runs high only through collisions. A call raises only the lowest of its path's
   counters, and those are all in one block of 64 bytes, which lies on one cache line.
3. A counter stops at its maximum. The busiest path never wraps around and looks cold.
4. Raising or halving a counter never disturbs its neighbour.
5. Old favourites cool: every counter is halved once in each period.
6. The memory is fixed at creation, and no key can make a call allocate, crash or hang. It's what
   `byte_size()` reports, apart from the cache and the few hundred bytes that README.md lists.
7. The cache of saturated keys never changes an answer, and is emptied at each halving. It takes
   at most 8 KiB.
8. An optimised build gives the same answers as a plain sketch with the same hash.
9. With the default period, at any size, a path that gets every call turns hot and stays hot.
10. In an optimised build, a call is fast without any help from its caller. A development build and
    JavaScript needn't meet the spec's time, so the vector code stays.
11. A busy path is never overlooked. A listed path's score is at least its number of calls since the
    last halving, and never wraps. If a path has had 64 or more such calls and isn't listed, the
    shortlist is full, and every score in it is at least that path's number of calls.
12. A path is listed at most once, and is taken at most once in each stay, and only while it's hot.
13. A shortlist never changes an estimate, or when a halving comes.
14. A shortlist's memory is fixed at creation, at no more than 64 bytes a place and a few hundred
    more. Recording and taking never allocate.
15. A hundred million calls over a million paths, with a take after every 50, take seconds, with 64
    places or 65,536, if the sketch's size suits its paths. An overrun one may take longer. A sketch
    with no shortlist pays nothing for it, in time or in memory.
16. A batch counts as that many calls, in all of these rules. After it, every estimate, and the
    moment of the next halving, is just as if its calls had been recorded one at a time.
17. A batch of 1 does just what a single call does.
18. Halvings aside, a batch takes about as long as a single call that makes the same change to the
    list, or with no shortlist, as any single call. It never allocates, and a single call is no
    slower for it.

## Other rules
- "Recent" is counted in calls. The package reads no clock, so a machine that sits idle finds the
  same paths hot when it wakes.
