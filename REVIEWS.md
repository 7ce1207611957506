# Reviews

## 2027-01-06, at 757a507
One bug was found, and no wrong answer.

### Bug: a program that uses a shortlist can't be released
**Input.** Make a program with `stet new vm tool`, and remove the starter's tests and rules.stet. Add
this package as README.md says, with `stet add PATH vm/hotpath`. Put this in src/main.stet, and run
`stet check --fix` and then `stet release`:

    import vm/hotpath { RankedSketch }

    fn main() {
      var sketch = RankedSketch(places: 4096)
      for _ in 0..100 {
        _ = sketch.record(1)
        if sketch.take_next() is some(next) { Console.print("{next}") }
      }
    }

**The right answer.** It writes out/main, which prints 1. SPEC.md asks for a package that other
programs import, this is the README's own use of a shortlist, and a release is how a program ships.

**What happened.** It exits with 1, and builds nothing:

    release: FAILED: 2 claims aren't proved (deps/vm.hotpath/hotpath.stet:217, deps/vm.hotpath/hotpath.stet:218).

- It fails the same way on a second run, with `--fresh` and with `--thorough`.
- A program that calls `RankedSketch.record_batch` fails on hotpath.stet:183 too. In that program,
  `stet prove deps` proves all 162 claims, and the release still fails afterwards.
- demo/main.stet can be released inside this project, but not from a project that adds the package.
- Five programs that use only `Sketch` were released, with batches and without.
- It also fails with the package as it was at 63e5904, before batches.

### For the owner to decide
Each of these follows the rules in README.md, but could hurt a user.
1. **Large batches get the same paths offered again and again, however many places there are.** With
   a default sketch and 4,096 places, five loops took turns to report 1,000,000 calls, with a take
   after each. All 500 takes gave a path, since a loop cools off the list before its next turn. With
   three loops, each was offered once. README.md only warns of repeats with too few places.
2. **A batch lists a path above its estimate.** A new path's batch of 5,000 scores 5,000, where the
   ticket says 255. This is the open question in NOTES.md. Collisions can add to that: of 65,536 paths
   that each had one batch of 1,000 in one long period, 14 scored more, and the highest 1,063.
3. **A batch is slow if the period is short.** At the default size, one batch of 1,000,000 took 77 ms
   with a period of 1,000, 0.55 s with 128, and 60 s with 1. The ticket sets halvings aside.
4. **In a full list, 255 calls can outrank a million.** With one place, a batch of 1,000,000 of key 1
   and then 255 of key 2 leaves (2, 1000001). One more call of key 1 lists it, and offers it, again.
5. **Chosen keys slow a shortlist.** With 65,536 paths in one bucket, a call took 0.2 ms. The owner
   has accepted a hash with no secret, but that was before there was a table.

### What was tried
All of it was from separate programs that add the package.
- 280,000 random calls, batches, takes and questions on 700 sketches, against a new model in Python
  that also checks rules 1 and 11 by exact counts. They had ties, keys at 0, 2^53, 2^63 and 2^64 - 1,
  batches on both sides of a period's end, periods from 1 to 2^63 - 1, 1 to 32,769 blocks and 1 to
  65,536 places. Every answer agreed in plain, `--dev`, `--min`, `--no-avx512`, JavaScript and Wasm
  builds. Node 22's experimental WASI crashed part way, until it was given `--no-turbo-fast-api-calls`.
- A hundred million calls over a million keys, at five spacings from 1 to 2^44: each took under 1.4 s,
  and no path looked hot.
- Five million batches, with counts from 1 to 1,000, with a shortlist and without: each run took
  under 1 s.
- A full list of 65,536 paths, nearly all tied: the takes came in `hottest`'s order, once each.
- Bad sizes, periods and counts panic, and a size that's too large for memory ends the program, as
  README.md says. A caller can't change the `Sketch` inside a `RankedSketch`, or call `record_part`.
- Three slips in a scratch copy left all 162 claims proved: `RankedSketch.is_hot` true from an
  estimate of 1, a batch's new score ignoring the limit that the list gives, and a new method that
  empties a `RankedSketch`. README.md already named the second gap, and now names all three.

## 2027-01-06, a second review, at d7506fd
No new bug was found, and no wrong answer.

**The bug above is still open, and reaches further.** Its program fails the same way when the package
comes from `stet publish`. `stet release --lib c` also fails for a library that wraps a `RankedSketch`,
on lines 183, 217 and 218. The package's own `stet release` and `stet publish` pass, so neither shows it.

### For the owner to decide
1. **One sample is enough to get a path offered.** Take the ticket's sample that stands for 1,000
   calls, a default sketch, 65,536 places, and a take after each batch. For 100 million calls spread
   evenly over a million paths, 99,718 of the 100,000 samples gave a path to optimise. With batches of
   1, no take gave one. Over 1,000 paths, samples gave 8,370 offers, and batches of 1 gave 1,000. This
   follows the rules, but README.md suggests samples and doesn't warn of it.
2. **On a shortlist, larger batches can take 10 to 25 times as long, since they make more paths hot.**
   Over a million equally likely paths, with no halving, a call took 13 ns. A batch of 64 took 124 ns
   with 4,096 places, and 281 ns with 65,536. That's about what README.md gives for single calls that
   replace a path. With 3,000 paths that were all listed, every count took 60 to 70 ns, as a call did.
3. **A wrapper for Python can't use `BlockCount`, `PlaceCount` or `ScoredPath` in an `export fn`.**
   `stet build --lib python` says that each "isn't pub, or is in a private module". It builds with
   `Int` and tuples in their place. Builds for C, JavaScript and Wasm accept all three.

### What was tried
- Copies of 20 shortlists, of their inner sketches and of `hottest`'s answer: changing a copy left the
  original alone. Sketches made or copied on other threads, or returned from `tasks.isolated`, gave the
  same answers. Eight tasks that shared one shortlist lost no call, and got 500 offers for 500 paths.
- Libraries for C, JavaScript and Wasm agreed on 105,000 calls and batches, with takes and copies, at 1
  to 98,304 blocks. Valgrind found no bad access or leak in the one for C.
- Sketches of 2 and 4 GiB gave exact estimates for a million paths, before and after a halving. One of
  1 GiB ran high for one path, as a model in Python did. Sizes of 2^37 and 2^56 blocks stopped for lack
  of memory, and so did six from 2 GiB up in Wasm. None wrapped around to a small sketch.
- Callers of `Sketch` with `must not panic`, or with claims of their own, were released, and so was a
  library for C. A released bench/main.stet printed the same answers as a plain build, and was as fast.
- README.md's advice held: a load made to crowd the list used at most 5/8 of "one place for every 16
  calls", unused places cost no time, and a path can turn hot with a period of 33 but not of 32.
- A call over a million paths took 7 to 25 ns at some times, and 40 to 100 at others, in the same
  programs. A loop in C slowed at the same times, though less, so that's probably the shared machine.
- Builds for arm64 and RISC-V passed, but weren't run. The runtimes for macOS and Windows aren't
  installed, so those weren't tried.
