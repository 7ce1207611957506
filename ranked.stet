// A sketch with a shortlist of its hottest paths. It's a type of its own, and not an option of
// Sketch, so that a machine that wants no shortlist pays nothing for it.

import ./hotpath { BlockCount, Period, Sketch, default_block_count }
import ./listings { PlaceCount }
import ./ranking { ScoredPath }
import ./shortlist { Shortlist }

// A place takes 24 bytes for its path, 4 for a bucket and 32 in the ranking.
const bytes_per_place = 60

pub type RankedSketch { pub readonly sketch: Sketch, shortlist: Shortlist }

// The size and the period are as for `Sketch.new`. The shortlist starts empty.
pub inline fn RankedSketch.new(
  places: PlaceCount,
  block_count: BlockCount = default_block_count,
  period: Period? = none,
) -> RankedSketch {
  RankedSketch { sketch: Sketch(block_count, period), shortlist: Shortlist(places) }
}

// Counts one call of a path, and returns the path's new estimate, just as `Sketch.record` does.
pub inline fn RankedSketch.record(edit self, key: u64) -> u8 {
  // This has to come first. The call may raise counters that a listed path shares, and it's the
  // estimates from before that which decide who stays.
  if @sketch.calls_left == 0 { @shortlist.halve(@sketch) }

  estimate = @sketch.record(key)
  @shortlist.count_call(key, estimate)
  estimate
}

// Returns the next path to optimise, if there is one. That's the first in rank order that scores 64
// or more and hasn't been taken since it joined. It stays listed, and this doesn't count as a call.
pub fn RankedSketch.take_next(edit self) -> u64? { @shortlist.take_next() }

// Returns the first `count` listed paths in rank order, or all of them if there are fewer. It sorts
// a copy of the whole list, so it's for an occasional report.
pub fn RankedSketch.hottest(self, count: Int) -> List<ScoredPath> {
  require count >= 0

  @shortlist.first(count)
}

// Returns a path's score, or none if it isn't listed.
pub fn RankedSketch.score(self, key: u64) -> u64? { @shortlist.score(key) }

// Returns a path's estimate, without counting a call.
pub fn RankedSketch.estimate(self, key: u64) -> u8 { @sketch.estimate(key) }

// Says whether a path is hot, without counting a call.
pub fn RankedSketch.is_hot(self, key: u64) -> Bool { @sketch.is_hot(key) }

// Returns the memory that the counters and the shortlist take.
pub fn RankedSketch.byte_size(self) -> Int {
  @sketch.byte_size() + bytes_per_place * @shortlist.place_count()
}
