# hotpath
This package tells a virtual machine which call paths are worth optimising right now, without a table
of every path that it has seen. The machine hands it a path's key on every call. A key can be any
`u64` that stands for a call path.

- A `Sketch` returns an *estimate* of that path's recent calls, which stops at 255. A path is *hot*
  from an estimate of 64. Every estimate is halved once in each *period*, which is a number of calls,
  so old favourites cool. By default a sketch takes 2 MiB, fixed at creation, and 10 to 15 ns a call.
- A `RankedSketch` gives the same estimates, and also keeps a *shortlist* of the hottest paths. It
  says which path to optimise next, and remembers which it has offered.

An estimate can run high, but it's proved never to fall below an exact count that's capped and halved
in the same way, so a hot path is never missed. The shortlist's rules are proved too. Speed, memory
and how often estimates run high are only tested. "What's proved" and "What's only tested" have the
details.

## Getting started
Make a program, and add the package to it:

    stet new machine tool empty
    cd machine
    stet add PATH/TO/THIS/FOLDER vm/hotpath

Put this in src/main.stet. It records each call, and then takes the next path to optimise, if any.

```stet
import vm/hotpath { RankedSketch }

fn main() {
  var sketch = RankedSketch(places: 4096)
  for call in 1..=1000 {
    // Path 1 gets most of the calls, path 2 gets about a fifth, and path 3 gets only ten.
    key: u64 = if call % 100 == 0 { 3 } else if call % 5 == 0 { 2 } else { 1 }
    _ = sketch.record(key)
    if sketch.take_next() is some(next) { Console.print("call {call}: optimise path {next}") }
  }

  for path in sketch.hottest(10) { Console.print("path {path.key} scores {path.score}") }
}
```

`stet run` then prints this. Each busy path is offered once, at its 64th call, and path 3 never is.

```text
call 79: optimise path 1
call 335: optimise path 2
path 1 scores 800
path 2 scores 190
```

`stet run` doesn't optimise, so use `stet build` to time a program, and `stet release` to ship it.

A machine that only needs to know whether a path is hot can use a `Sketch`, which has no shortlist
and pays nothing for one:

    import vm/hotpath { Sketch }

    fn main() {
      var sketch = Sketch()
      for call in 1..=100 {
        if sketch.record(0x7f00_1234) >= hotpath.hot_estimate {
          Console.print("hot at call {call}")  // It's call 64.
          break
        }
      }
    }

For a longer example, demo/main.stet is a small machine that makes keys from its call sites, and
whose hot paths change as it runs. Run it from this folder:

    stet build demo/main.stet -o tmp/demo && tmp/demo

## What you can call
| On a `Sketch` | What it does |
|-|-|
| `Sketch()` | Makes a sketch of 2 MiB that halves every 1,048,576 calls. |
| `Sketch(block_count: 1024, period: 50_000)` | Chooses the size, in blocks of 64 bytes, and the calls between halvings. |
| `record(key)` | Counts a call, and returns the path's new estimate, from 1 to `max_estimate`, which is 255. |
| `record_batch(key, count)` | Counts a *batch* of 1 to 1,000,000 calls at once, and returns the path's new estimate. |
| `estimate(key)` | Returns the estimate, and counts nothing. |
| `is_hot(key)` | Says whether the estimate is at least `hot_estimate`, which is 64. |
| `byte_size()` | Returns the memory that the counters take. A cache adds at most 8 KiB, as "Memory" explains. |
| `period`, `calls_left` | Are the calls in a period, and those that are left before the next halving. |

| On a `RankedSketch` | What it does |
|-|-|
| `RankedSketch(places: 4096)` | Makes a sketch with an empty shortlist of 1 to 65,536 *places*, each for one path. It takes `block_count` and `period` too. |
| `record(key)`, `record_batch(key, count)`, `estimate(key)`, `is_hot(key)` | Do what they do on a `Sketch`. |
| `take_next()` | Returns the first path in rank order that scores 64 or more and hasn't been taken since it joined, or none. The path stays listed, and keeps scoring. |
| `hottest(count)` | Returns the first `count` paths in rank order, each with a `key` and a `score`, or fewer if fewer are listed. It sorts a copy of the list, so it's for an occasional report. |
| `score(key)` | Returns a path's score, or none if it isn't listed. |
| `byte_size()` | Returns the memory that the counters and the places take. |
| `sketch` | Is the `Sketch` inside, to read its `period` and `calls_left`. |

Only `record` and `record_batch` count calls. Neither sketch has a lock, so give each thread its own.

### Batches
When a loop reports its turns, record them as a batch:

    var sketch = Sketch(block_count: 1024, period: 100)
    _ = sketch.record_batch(1, 100)  // This returns 100, and ends the period.
    _ = sketch.record_batch(2, 10)  // Key 1 is halved to 50 first.
    estimate = sketch.record_batch(2, 250)  // It's 135, since two more halvings came on the way.

Every estimate, and the moment of the next halving, is then just as if the calls had come one at a
time. A batch that's too large for the period's remaining calls is counted in parts: first those that
fit, and then the rest as a new batch. A count outside 1 to 1,000,000 panics, so skip a loop that
made no turns, split a longer one, or check the number with `CallCount.of(n)`.

### What's checked at run time
A size or period below 1 is the caller's mistake, and panics where it's passed. So is a number of
places outside 1 to 65,536, a batch's count outside 1 to 1,000,000, or a negative count for `hottest`.
`BlockCount.of(n)`, `Period.of(n)`, `PlaceCount.of(n)` and `CallCount.of(n)` check a number from
outside. A size that doesn't fit in memory ends the program, and not always at creation: Linux only
supplies a page when it's first used, which for most pages of a huge sketch is the first halving.

## Choosing the size, the period and the places
### The size
The default of 32,768 blocks is enough for a million paths. In a sketch that's too small, paths share
counters, so cold paths look hot and a shortlist slows down.

### The period
Unless you choose one, the period is 32 calls for each block, and at least 128. A path is hot by its
64th call in a period, and one that gets 128 calls in every period stays hot. A path that's no longer
called is cold after two halvings, unless other paths keep all four of its counters up.

A longer period finds rarer paths, but notices a change later, and crowds the counters more.
**With a period of 32 or less, no path is ever hot,** since an estimate stays under twice the period.
Below 128, even a path that gets every call can turn cold again at a halving.

### The period, when batches are large
**A long loop is offered again at every turn if it cools off the list between its turns,** and more
places don't help. However large its batch, a path's estimate stops at 255, so it leaves by its third
halving with no call, collisions aside. Other loops' large batches soon bring those halvings.

So **make the period at least as long as a round:** the most calls, of all paths together, from the
start of one of a loop's batches to the start of its next. A loop that reports 64 or more each time
then never cools off the list. For five loops that take turns to report 1,000,000 calls, that's a
period of 5,000,000. In 500 batches, with a take after each, it gives five offers, where the default
period gives 500.

### How many places
Choose more places than there are paths that are hot, or lately were, at one time. **4,096 is a good
start** for a default sketch, and takes 240 KiB. Collisions aside, one place for every 16 calls of
the period is enough for any load. Unused places cost no time.

**With too few places, scores run high and paths are offered repeatedly.** Busy paths keep replacing
each other, and each starts from the score of the one that it replaced, as a path that hasn't been
taken. If `hottest(places)` fills every place, try more. If it doesn't, and paths are still offered
repeatedly, the period may be too short for the batches. In 100 million calls of a skewed load, with a
take after every 50, at most 3,447 paths wanted a place at once:

| Places | 64 | 256 | 1,024 | 4,096 or more |
|-|-|-|-|-|
| Takes that gave a path | 1,748,838 | 991,355 | 42,539 | 28,021 |

### If the machine samples its calls
**Count each sample as one call,** with `record`. A path is then hot by its 64th sample in a period,
and the period is a number of samples too.

Don't record a sample as a batch of the calls that it stands for. **Any batch of 64 or more that fits
in the period makes its path hot at once,** so a path that was seen just once would be offered for
optimising.

## Shipping
Release your program with `stet release`, as usual. Stet proves many of the package's claims again in
your project, so `stet add` and a first release can take a minute between them.

A wrapper for another language keeps a `Sketch` or a `RankedSketch` in a private field of its own type.
Its exports can take and return `BlockCount`, `Period`, `PlaceCount`, `CallCount` and `ScoredPath`.

**Stet refuses a shortlist in code that says `must not panic` or `must terminate`,** though it accepts
a `Sketch`. Write `must only panic explicitly` instead, and put `claim never panics` and
`claim terminates` on your own functions, as slow/own_claims.sh does.

## How it works
It's a count-min sketch. SplitMix64's mixer hashes the key, which picks a block of 64 one-byte
counters, and one counter in each of the block's four rows. The estimate is the lowest of the four.
A call raises only the counters that are at that lowest value, and they stop at 255. After each
period, the next call first halves every counter, rounding down.

**The hash has no secret,** so someone who chooses keys can make a cold path look hot. They can't make
an estimate fall below its exact count.

A shortlist finds a path by a hash table (listings.stet). A tree over its places knows the last-ranked
path and the next to take (ranking.stet). The rules for scores are in shortlist.stet.

### How paths are scored
Paths that reach 255 can't be ranked by their estimates, so each listed path has a *score*, which goes
past 255. Paths rank by score, highest first, and then by key, smallest first.

After a call, or each part of a batch, has been counted, the path's new estimate decides:
- A listed path's score rises by one, or by the count.
- An unlisted path that's hot joins in a free place, with its estimate as its score.
- With no free place, it replaces the last-ranked path if its estimate is above that path's score,
  or is 255. It scores its estimate or the replaced score plus one, whichever is higher.

A score is never below the path's calls since the last halving. So **a path that a batch lists can
start above 255,** as a new path does at 5,000 after a batch of 5,000. If the count is 2 or more, its
first score is raised, where it's lower, to the count plus the most calls that the path can have had
before. That's the lowest of these:
- The period's calls so far.
- The path's earlier estimate, unless that's 255.
- 63, or in a full list the last-ranked score if that's higher.

At a halving, each listed path's halved estimate decides. From 64 up, its score is halved. From 32
to 63, that estimate becomes its score, so a path that hovers around hot isn't offered again every
period. Below 32 it leaves. A path that leaves or is replaced can be taken again if it rejoins.

## Memory
A sketch takes a little more than `byte_size()`, besides whatever the allocator rounds up:
- Its cache takes 8 bytes for each 32 blocks, which is 0.4%. That's at least 8 bytes and at most 8 KiB.
- Its own fields take at most 128 bytes.
- With 5, 6, 10 to 12 or 17 to 21 blocks, it has up to 320 bytes of unused blocks. Stet can't ask for
  aligned memory, and at just those sizes its allocator could put each block across two cache lines.

With that padding, each block lies on one cache line in a Stet program on x86-64 Linux. On another
system, or in a library that gets its memory from C's `malloc`, a block might lie across two, which
would only cost time.

A shortlist takes 60 bytes a place, which `byte_size()` includes, and at most 128 more for its fields.

## Speed
bench/main.stet is a busy machine that makes 500 million calls over a million paths. It tests each
answer for hot, and after every 50 calls asks about one more path.

    stet build bench/main.stet -o tmp/bench && tmp/bench bursty && tmp/bench even

| Load | Time on one core of a shared 2.1 GHz Xeon, median of five |
|-|-|
| `bursty`: a few favourites, which change and come in bursts | 5.5 s |
| `even`: all paths equally likely | 7.4 s |

The program peaks at 2.1 MB. Three things make it fast, and none of them changes an answer:
- `record` is inlined into its caller, and updates a block as two vectors (block.stet).
- A small cache answers for paths that are already at 255, until the next halving (saturated.stet).
- On Linux, nearly all of a default sketch can sit in one huge page (blocks.stet). That was seen for
  a program's first sketch, but not for one made after another was freed, nor in a program that
  has Stet's full runtime, as one that waits does. Calls took 15 to 35% longer in such a program.

These cases are slower:
- In the code for an x86-64 processor without AVX2, a call takes 15 to 30 ns, and in Wasm 20 to 40.
- A development build, such as `stet run` makes, has no vectors, and a call takes about 500 ns.
- **JavaScript has none either, and a call takes about 2,000 ns.** Build for Wasm instead.
- The call that begins a period takes about 50 µs, since it halves the whole sketch.
- **A batch does every halving that its calls would.** With the default period and size that's at
  most one. With that size and a period of 1, a batch of 1,000,000 took 85 s.
- The first call can take 0.5 ms, while Linux clears the huge page.
- With about 2,000 paths at 255, called in a random order, the cache hits only half of the time.

With a shortlist, a hundred million calls over a million paths, with a take after every 50, took:

| Sketch and load (bench/shortlist.stet) | 64 places | 65,536 places |
|-|-|-|
| The default size, and all paths equally likely | 1 to 2 s | 1 to 2 s |
| The default size, and a few favourites | 4.5 to 7 s | 3.5 to 6 s |
| The same, with a period of 50 million calls, which fills the list | 9 s | 7 to 8 s |
| 256 blocks, so overrun that nearly every call replaces a path | 7 to 10 s | 21 to 27 s |

- With 65,536 paths listed, the call that begins a period takes about 4 ms, and `hottest` 1 ms or more.
- Someone who chooses keys can put every listed path in one bucket of the table. With 65,536 places,
  a call can then take 0.25 ms. The answers stay right.

Halvings aside, a batch takes about as long as a single call. On a shortlist, that's a call that makes
the same change to the list, and **large batches make such changes more common,** since they make
their paths hot. Over a million equally likely paths, with 65,536 places and no halving, a batch of 1
took 20 ns, and one of 64 took 270.

## Accuracy
A *tally* is the exact count of a path's calls, capped at 255 and halved at the same moments as its
estimate. test/full_size.sh compares the two at each of 100 million calls over a million paths, with
the default sketch:

| Load | Estimates below the tally | Above it | Hot, with a tally under 32 |
|-|-|-|-|
| `even`: all paths equally likely | 0 | 25% | 0 |
| `skewed`: a few favourites, which change | 0 | 0.5% | 31 |

## What's proved
Each rule here holds for every key, size, period and run of calls that the package accepts. The proofs
cover the vector code and the cache. Beside each rule is the function or the type that claims it.

| A run of single calls | Its law in laws/calls.stet |
|-|-|
| An estimate is never below the tally, so a path whose tally is 64 or more is hot. | `never_below_tally` |
| An estimate equals the tally, unless each of the path's four counters is shared with some other path that has been called. | `exact_with_own_counter` |
| A path is hot by its 64th call in a period, whatever other calls come in between. | `hot_by_64th_call` |
| A path that gets 128 calls in one period is hot all through the next. | `hot_through_next_period` |
| A path that's no longer called is cold after two halvings, unless each of its four counters is shared with a path that's still called. | `cold_after_two_halvings` |
| With the default period, at any size, a path that gets every call is hot from its 64th call on. | `hot_with_default_period` |

| Batches | Its law in laws/batches.stet |
|-|-|
| After any run of batches, every estimate and the moment of the next halving are just as if their calls had come one at a time. So the rules for single calls hold for batches too. | `batches_are_like_calls` |
| A batch of 1 does just what a single call does, with a shortlist or without. | `batch_of_one_is_a_call`, `ranked_batch_of_one_is_a_call` |
| On a shortlist, a batch that's too large for the period's remaining calls does just what two would: one of the calls that fit, and then one of the rest. | `large_batch_is_its_parts` |

| A shortlist of any size, with batches and takes at any moment | Its law in laws/shortlist.stet |
|-|-|
| A busy path is never overlooked. A listed path's score is at least its number of calls since the last halving. If a path has had 64 or more such calls and isn't listed, the list is full, and every score in it is at least that number. | `never_overlooked` |
| A path isn't taken again unless it has left the list and rejoined. | `taken_once_per_stay` |
| A shortlist never changes an estimate, or when a halving comes. | `shortlist_changes_no_estimate` |

| Each step of a sketch | Its claim in hotpath.stet |
|-|-|
| An estimate is the lowest of the path's four counters, which are in one block of 64. | `Sketch.estimate` |
| A call raises only the lowest of its path's counters, by one, and never past 255. It leaves every other counter of every block as it was, apart from the halving. | `Sketch.record` |
| A halving comes once in each period, and makes each counter half of its own value, whatever its neighbours hold. | `Sketch.record` |
| The cache is never stale: each path in it has an estimate of 255. | `Sketch` |
| The cache has at most 1,024 slots of 8 bytes. The numbers of blocks and of slots never change. | `Sketch` |

| Each step of a shortlist | Its claim in ranked.stet |
|-|-|
| Each call, batch and halving changes the list just as "How paths are scored" says. | `RankedSketch.record`, `record_batch` and `record_part`, with `Shortlist.least_score` in shortlist.stet |
| A take gives the right path, and only one that's hot. | `RankedSketch.take_next` |
| `hottest` returns the first paths in rank order, with their scores. | `RankedSketch.hottest` |
| No score wraps or stops, even in the longest period. | `RankedSketch` |
| A path is never on the list twice. | `Listings`, in listings.stet |

Some calls are also proved always to finish and never to panic, given valid arguments and enough
memory (see "What's checked at run time"). They are making either sketch, `record`, `record_batch`,
`take_next`, `score`, `hottest`, and a `Sketch`'s `estimate` and `is_hot`.

The compiler also checks, in this package's own native build, that `record`, `record_batch`,
`take_next`, `score` and a `Sketch`'s `estimate` and `is_hot` never allocate.

The proofs stop here:
- They're about values in the source. They don't see how those lie in memory, or the machine code.
- They'd hold for any hash, even one that gave all paths the same counters.
- They don't say that a score is close to the path's calls, so the first path in rank order needn't
  be the busiest. Nor does a batch always leave the scores that its calls would, one at a time.
- That a `RankedSketch`'s `is_hot` gives the same answer as a `Sketch`'s is only tested.
- They take `record`, `record_batch` and `take_next` to be the only ways to change a sketch, as they
  are today. A new method of `Sketch` that lowered an estimate or ended a period early would be
  refused, but not one that raised estimates too far, nor one that emptied a `RankedSketch`.

## What's only tested
| What | How |
|-|-|
| A block takes 64 bytes, and a sketch takes what Memory says | The tests count the bytes that the heap is asked for, at sizes from 1 to 200,000 blocks. |
| A block lies on one cache line | test/cache_lines.sh has valgrind trace the addresses that an optimised program reads, with each of Stet's two runtimes. It tries every size up to 130 blocks and 11 more up to 65,536, new, copied and in reused memory. Without valgrind, it's skipped. |
| The optimised code gives the answers of a plain, slow sketch (checks/plain.stet) | test/agreement.sh compares each answer of over 50 million calls, at 11 sizes and 9 periods, from an ordinary caller, from a `simd fn` and as batches. It also runs the tests optimised, and they compare every counter. test/full_size.sh compares each of its answers too. |
| The hash spreads keys well, so collisions are rare | The tests try regular keys, and test/full_size.sh limits the estimates that run high. |
| A hundred million calls take seconds | test/full_size.sh fails if even its quickest lap of 100,000 single calls is too slow to finish in 10 s, as it is with no vectors. test/full_size_min.sh does the same for a `--min` build. |
| No kind of call grows much slower | test/instructions.sh allows 200 instructions a call, in a plain build and a `--min` one. They take 30 to 85, or about 125 without AVX2. Without valgrind, it's skipped. |
| A batch takes about as long as a call that makes the same change to the list | test/batch_instructions.sh allows twice a call's instructions, for counts from 1 to 1,000,000, with no shortlist, with paths that stay listed, and with paths that replace each other. They take up to 1.5 times. Without valgrind, it's skipped. |
| A shortlist takes what Memory says | The tests count the bytes that the heap is asked for, from 1 to 65,536 places. |
| The optimised shortlist gives the answers of a plain, slow one (checks/plain_shortlist.stet) | The tests compare them with up to 100 places, on calls and on batches, and test/agreement.sh runs those optimised. At full size, test/shortlist.sh checks the scores against exact counts. |
| A hundred million calls with a shortlist take seconds | test/shortlist.sh fails at a pace of 15 s, or 20 with the long period. test/shortlist_worst.sh tries a `--min` build, and allows the overrun sketch 75 s. |
| A user's program can be released, and a wrapper can use the public types | test/users.sh adds the package to new projects. It releases and runs two programs, runs this page's first example, and checks that each public type can be exported to eight languages. slow/wrappers.sh releases a library for C, builds one for Python, and calls them. slow/each_method.sh releases a program for each public method, and slow/own_claims.sh one with claims of its own. |

`stet test --scripts` runs them all, apart from those in slow/. Run those by hand after changing a
claim, since one that's proved here can still fail in a user's release.

The scripts only check the code for the processor that they run on, which so far has had AVX2.
An earlier checks/agreement.stet, with single calls only, passed by hand on the code for a processor
without AVX2, in Wasm and, with 2 million calls, in JavaScript. It hasn't been run on those with
batches. The code for arm64 builds, but has never been run, and macOS and Windows haven't been tried.
Nothing checks the huge page, or the times under "Speed".
