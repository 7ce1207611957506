# Notes

## Open questions about the spec
- **Does rule 19 cover a program that says `must not panic` or `must terminate`?** It's taken not to.
  One that records calls on a shortlist is refused, since under those lines Stet doesn't use a
  package's claims to show that its indexes are safe and its loops end. Doing without the claims
  would take clamps, defaults or more tests on each call. README.md says what to write instead.

## Rules that must always hold
1. A path's estimate is never below an exact tally of its calls that is capped and halved in the
   same way, so a hot path is never missed.
2. An estimate runs high only through collisions. A call raises only the lowest of its path's
   counters, and those are all in one block of 64 bytes, which lies on one cache line.
3. A counter stops at its maximum. The busiest path never wraps around and looks cold.
4. Raising or halving a counter never disturbs its neighbour.
5. Old favourites cool: every counter is halved once in each period.
6. The memory is fixed at creation, and no key can make a call allocate, crash or hang. It's what
   `byte_size()` reports, apart from the cache and the few hundred bytes that README.md lists.
7. The cache of saturated keys never changes an answer, and is emptied at each halving. It takes
   at most 8 KiB.
8. An optimised build gives the same answers as a plain sketch with the same hash.
9. With the default period, at any size, a path that gets every call turns hot and stays hot.
10. In an optimised build, a call is fast without any help from its caller. A development build and
    JavaScript needn't meet the spec's time, so the vector code stays.
11. A busy path is never overlooked. A listed path's score is at least its number of calls since the
    last halving, and never wraps. If a path has had 64 or more such calls and isn't listed, the
    shortlist is full, and every score in it is at least that path's number of calls.
12. A path is listed at most once, and is taken at most once in each stay, and only while it's hot.
13. A shortlist never changes an estimate, or when a halving comes.
14. A shortlist's memory is fixed at creation, at no more than 64 bytes a place and a few hundred
    more. Recording and taking never allocate.
15. A hundred million calls over a million paths, with a take after every 50, take seconds, with 64
    places or 65,536, if the sketch's size suits its paths. An overrun one may take longer. A sketch
    with no shortlist pays nothing for it, in time or in memory.
16. A batch counts as that many calls, in all of these rules. After it, every estimate, and the
    moment of the next halving, is just as if its calls had been recorded one at a time.
17. A batch of 1 does just what a single call does.
18. Halvings aside, a batch takes about as long as a single call that makes the same change to the
    list, or with no shortlist, as any single call. It never allocates, and a single call is no
    slower for it.
19. A program or a library that adds the package as README.md says can be released, whichever of its
    public parts it uses, with no special option and no edit to the package.
20. A wrapper for any language can take and return each public type but the two sketches, which it
    keeps in a type of its own. So those types are declared in hotpath.stet, and aren't aliases.

## Other rules
- "Recent" is counted in calls. The package reads no clock, so a machine that sits idle finds the
  same paths hot when it wakes.
