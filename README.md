# hotpath
Tells a virtual machine which call paths are hot right now, without a table of the paths that it has
seen. Hand it a path's key on every call, and it returns an estimate of that path's recent calls. It
takes 2 MiB, fixed at creation, and 7 to 10 ns a call.

Add it to your program with `stet add PATH/TO/THIS/FOLDER vm/hotpath`, and then:

    import vm/hotpath { Sketch }

    fn main() {
      var sketch = Sketch()
      key: u64 = 0x7f00_1234  // This can be any number that stands for a call path.
      for call in 1..=100 {
        if sketch.record(key) >= hotpath.hot_estimate {
          Console.print("hot at call {call}")  // It's call 64.
          break
        }
      }
    }

| Call | What it does |
|-|-|
| `Sketch()` | Makes a sketch of 2 MiB that halves every 1,048,576 calls. |
| `Sketch(block_count: 1024, period: 50_000)` | Chooses the size, in blocks of 64 bytes, and the calls between halvings. Without a period, it's 32 calls for each block. |
| `record(key)` | Counts a call, and returns the path's new estimate, from 1 to `max_estimate`, which is 255. |
| `estimate(key)` | Returns the estimate, and counts nothing. |
| `is_hot(key)` | Says whether the estimate is at least `hot_estimate`, which is 64. |
| `byte_size()` | Returns the memory that the counters take. A cache adds about 0.4%, and at most 8 KiB. |
| `period`, `calls_left` | Are the calls in a period, and those that are left before the next halving. |

demo/main.stet is a small machine that makes keys from its call sites, and whose hot paths change as
it runs:

    stet build demo/main.stet -o tmp/demo && tmp/demo

## How it works
It's a count-min sketch. SplitMix64's mixer hashes the key, which picks a block of 64 one-byte
counters, and one counter in each of the block's four rows. The estimate is the lowest of the four.
A call raises only the counters that are at that lowest value, and they stop at 255. After each
period, the next call first halves every counter, rounding down.

So a path is hot by its 64th call in a period, and one that gets 128 calls in every period stays hot.
A path that's no longer called is cold after two halvings, unless other paths keep all four of its
counters up.

- A longer period finds rarer paths, but notices a change later, and crowds the counters more.
- Paths that reach 255 can't be ranked against each other.
- The hash has no secret, so someone who chooses keys can make a cold path look hot. They can't make
  an estimate fall below its tally.
- A sketch has no lock. Give each thread its own.
- Stet can't ask for aligned memory. On x86-64 Linux its allocator was seen to put each block on one
  cache line, at sizes from 64 bytes to 64 MB. Elsewhere a block might lie across two, which would
  only cost time.

## Speed
bench/main.stet is a busy machine that makes 500 million calls over a million paths. It tests each
answer for hot, and after every 50 calls asks about one more path.

    stet build bench/main.stet -o tmp/bench && tmp/bench skewed && tmp/bench even

| Load | Time on one core of a shared 2 GHz Xeon | Before tuning |
|-|-|-|
| A few favourites, which change and come in bursts | 4.8 s | 8.1 s |
| All paths equally likely | 3.6 s | 6.7 s |

The program peaks at 2.1 MB. Three things make it fast, and none of them changes an answer:
- `record` is inlined into its caller, and updates a block as two vectors (block.stet).
- A small cache answers for paths that are already at 255, until the next halving (saturated.stet).
- On Linux, nearly all of a default sketch can sit in one huge page (blocks.stet). That was seen for
  a program's first sketch, but not for one made after another was freed.

These cases are slower:
- **On an x86-64 processor without AVX2, mark the function that calls `record` as `simd fn`.** A call
  then takes about 14 ns. Otherwise the compiler doesn't use vectors there, and it takes about 350.
- A development build, such as `stet run` makes, has no vectors, and a call takes about 300 ns.
  JavaScript has none either, and hasn't been timed.
- The call that begins a period takes about 50 µs, since it halves the whole sketch.
- The first call can take 0.5 ms, while Linux clears the huge page.
- With about 2,000 paths at 255, called in a random order, the cache hits only half of the time. A
  call then takes about 30% longer than it did before tuning.

## Accuracy
This checks each estimate of 100 million calls over a million paths, with the default sketch:

    test/full_size.sh

| Load | Estimates below the tally | Above it | Hot, with a tally under 32 |
|-|-|-|-|
| All paths equally likely | 0 | 25% | 0 |
| A few favourites, which change | 0 | 0.5% | 31 |

## What's proved
These hold for every key, size, period and run of calls, and cover the vector code and the cache. A
*tally* is the exact count of a path's calls, capped at 255 and halved at the same moments. The first
two are in proved.stet.
- An estimate is never below the tally, so a path whose tally is 64 or more is hot.
- An estimate equals the tally, unless each of the path's four counters is shared with some other
  path that has been called.
- A call raises only the lowest of its path's counters, by one, and never past 255. It leaves every
  other counter as it was, apart from the halving.
- A halving comes once in each period, and makes each counter half of its own value, whatever its
  neighbours hold.
- The cache is never stale: each path in it has an estimate of 255.
- The sketch's size never changes. `record`, `estimate` and `is_hot` always finish, and never panic
  or allocate. Allocation is checked for this package's own native build.

That the hash spreads keys well, so that collisions are rare, is only tested: on regular keys, and by
the full-size run above. The tests also compare every counter with a plain, slow sketch.

A size or period below 1 is the caller's mistake, and panics where it's passed. `BlockCount.of(n)` and
`Period.of(n)` check a number from outside. A size that doesn't fit in memory ends the program.
