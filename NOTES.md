# Notes

## Open questions about the spec
- **Is "recent" measured in calls or in time?** In calls. The package reads no clock, so a machine
  that sits idle finds the same paths hot when it wakes.
- **Does a halving come before or after the call that it falls on?** Before. Once a period's calls
  have been recorded, the next call halves everything and is then counted in full. So the estimate
  that a call returns is still the path's estimate afterward, and is never 0.
- **Must a block start on a cache line, or only be the size of one?** It starts on one wherever
  Stet's allocator allows, even though a few small sizes then need unused blocks.
- **Must every build take only seconds for a hundred million calls?** Each optimised build for
  x86-64 or Wasm does, which costs 12 to 19% with AVX2 (see `Block.raise`). A development build
  takes about 50 s, and JavaScript about 200. A plain loop in place of the vectors would make those
  5 and 40, and be up to 10% slower with AVX2.
- **Should a period of 32 or less be refused?** No path can then be hot. It's accepted, since the
  estimates are still right. The default period is never that short.
- **Can the program that the machine runs choose its keys?** That's assumed to be harmless. With four
  chosen keys and 256 calls, it can make any cold path look hot. A secret seed would hinder that, but
  runs would no longer repeat.

## Rules that must always hold
1. A path's estimate is never below an exact tally of its calls that is capped and halved in the
   same way, so a hot path is never missed.
2. An estimate runs high only through collisions. A call raises only the lowest of its path's
   counters, and those are all in one block of 64 bytes, which lies on one cache line.
3. A counter stops at its maximum. The busiest path never wraps around and looks cold.
4. Raising or halving a counter never disturbs its neighbour.
5. Old favourites cool: every counter is halved once in each period.
6. The memory is fixed at creation, and no key can make a call allocate, crash or hang. It's what
   `byte_size()` reports, apart from the cache and the few hundred bytes that README.md lists.
7. The cache of saturated keys never changes an answer, and is emptied at each halving. It takes
   at most 8 KiB.
8. An optimised build gives the same answers as a plain sketch with the same hash.
9. With the default period, at any size, a path that gets every call turns hot and stays hot.
10. In an optimised build, a call is fast without any help from its caller.
