// A sketch with a shortlist of its hottest paths. It's a type of its own, and not an option of
// Sketch, so that a machine that wants no shortlist pays nothing for it.

import ./hotpath {
  BlockCount, CallCount, Period, PlaceCount, ScoredPath, Sketch, default_block_count,
}
import ./shortlist { Shortlist }

// A place takes 24 bytes for its path, 4 for a bucket and 32 in the ranking.
const bytes_per_place = 60

pub type RankedSketch { pub readonly sketch: Sketch, internal readonly shortlist: Shortlist }
  // A listed path is never far from hot, and is hot if it scores enough to be taken.
  claim every key: u64 {
    if @shortlist.score(key) is some(score) { @sketch.estimate(key) >= score.clamp(32, 64) }
  }
  // No score can wrap, even in the longest period. The highest rises by at most one a call, and a
  // halving takes it back below 2^63.
  claim every key: u64 {
    if @shortlist.score(key) is some(score) {
      score < (1 << 63) + @sketch.period - @sketch.calls_left
    }
  }

// These say what a call does to each part, and are never compiled.
spec fn recorded(before: Sketch, key: u64) -> Sketch {
  var sketch = before
  _ = sketch.record(key)
  sketch
}

spec fn RankedSketch.cooled(self) -> Shortlist {
  var list = @shortlist
  if @sketch.calls_left == 0 { list.halve(@sketch) }
  list
}

// The rule for a batch: first the calls that fit in the period, and then the rest as a new batch.
internal spec fn RankedSketch.after_batch(self, key: u64, count: CallCount) -> RankedSketch {
  decreases count

  part = min(count, @sketch.room())
  var paths = self
  _ = paths.record_part(key, part)
  if part == count { paths } else { paths.after_batch(key, count - part) }
}

// The size and the period are as for `Sketch.new`. The shortlist starts empty.
pub inline fn RankedSketch.new(
  places: PlaceCount,
  block_count: BlockCount = default_block_count,
  period: Period? = none,
) -> RankedSketch {
  claim never panics
  claim terminates
  claim identical(result.sketch, Sketch(block_count, period))
  claim result.shortlist.place_count() == places
  claim every key: u64 { result.score(key) is none }

  RankedSketch { sketch: Sketch(block_count, period), shortlist: Shortlist(places) }
}

// Counts one call of a path, and returns the path's new estimate, just as `Sketch.record` does.
pub inline fn RankedSketch.record(edit self, key: u64) -> u8 {
  claim never panics
  claim never allocates
  claim never frees
  claim terminates
  claim identical(@sketch, recorded(old @sketch, key)) and result == @estimate(key)
  claim @shortlist.is_after_calls((old self).cooled(), key, 1, result, least_score: 0)

  @record_part(key, 1)
}

// Counts several calls of a path, and returns the path's new estimate, just as
// `Sketch.record_batch` does. Apart from any halvings, it takes about as long as one call that
// makes the same change to the list.
pub fn RankedSketch.record_batch(edit self, key: u64, count: CallCount) -> u8 {
  claim never panics
  claim never allocates
  claim never frees
  claim terminates
  claim identical(self, (old self).after_batch(key, count)) and result == @estimate(key)
  claim identical(@sketch, (old @sketch).after_batch(key, count))

  var left = count
  while left > @sketch.room() {
    invariant identical(@after_batch(key, left), (old self).after_batch(key, count))
    invariant identical(@sketch.after_batch(key, left), (old @sketch).after_batch(key, count))
    decreases left

    part = @sketch.room()
    _ = @record_part(key, part)
    left -= part
  }

  @record_part(key, left)
}

// Counts calls that fit in one period, after any halving that's due.
inline fn RankedSketch.record_part(edit self, key: u64, count: CallCount) -> u8 {
  proved require count <= @sketch.room()

  spec due = (old @shortlist).least_score(old @sketch, key, count)

  claim never panics
  claim terminates
  claim identical(@sketch, (old @sketch).after_batch(key, count)) and result == @estimate(key)
  claim @shortlist.is_after_calls((old self).cooled(), key, count, result, least_score: due)

  // Both of these read the sketch as it is before the calls. Those may raise counters that a listed
  // path shares, and it's the estimates from before that which decide who stays.
  least_score = @shortlist.least_score(@sketch, key, count)
  if @sketch.calls_left == 0 { @shortlist.halve(@sketch) }

  estimate = @sketch.record_part(key, count)
  @shortlist.count_calls(key, count, estimate, least_score)
  estimate
}

// Returns the next path to optimise, if there is one. That's the first in rank order that scores 64
// or more and hasn't been taken since it joined. It stays listed, and this doesn't count as a call.
pub fn RankedSketch.take_next(edit self) -> u64? {
  claim never panics
  claim never allocates
  claim never frees
  claim terminates
  claim identical(@sketch, old @sketch)
  claim @shortlist.is_after_take(old @shortlist, result)
  claim if result is some(key) { @is_hot(key) }

  @shortlist.take_next()
}

// Returns the first `count` listed paths in rank order, or all of them if there are fewer. It sorts
// a copy of the whole list, so it's for an occasional report.
pub fn RankedSketch.hottest(self, count: Int) -> List<ScoredPath> {
  require count >= 0

  claim never panics
  claim terminates
  claim @shortlist.begins_with(result, count)

  @shortlist.first(count)
}

// Returns a path's score, or none if it isn't listed.
pub fn RankedSketch.score(self, key: u64) -> u64? {
  claim never panics
  claim never allocates
  claim terminates
  claim result == @shortlist.get(key)?.score

  @shortlist.score(key)
}

// Returns a path's estimate, without counting a call.
pub fn RankedSketch.estimate(self, key: u64) -> u8 { @sketch.estimate(key) }

// Says whether a path is hot, without counting a call.
pub fn RankedSketch.is_hot(self, key: u64) -> Bool { @sketch.is_hot(key) }

// Returns the memory that the counters and the shortlist take.
pub fn RankedSketch.byte_size(self) -> Int {
  @sketch.byte_size() + bytes_per_place * @shortlist.place_count()
}
