// A slow shortlist in the words of README.md's "How paths are scored", on the plain sketch, with
// one list that's searched from the start. It takes nothing from the real one. Keep the two apart.
import ./plain { PlainSketch }

data Entry { key: u64, score: Int, is_taken: Bool = false }

pub type PlainShortlist {
  sketch: PlainSketch,
  places: Int,
  period: Int,
  calls: Int = 0,
  entries: List<Entry> = [],
}

pub fn PlainShortlist.new(places: Int, block_count: Int, period: Int) -> PlainShortlist {
  PlainShortlist { sketch: PlainSketch(block_count, period), places, period }
}

// Paths rank by score, highest first, and then by key, smallest first.
fn rank(entry: Entry) -> (Int, u64) { (-entry.score, entry.key) }

pub fn PlainShortlist.record(edit self, key: u64) -> u8 { @record_batch(key, 1) }

// A batch is counted in parts: first the calls that fit in the period, and then the rest.
pub fn PlainShortlist.record_batch(edit self, key: u64, count: Int) -> u8 {
  end = @calls + count
  while @calls < end {
    if @calls % @period == 0 { @halve() }
    @count_part(key, min(end - @calls, @period - @calls % @period))
  }

  @sketch.estimate(key)
}

// At a halving, each listed path's halved estimate decides. The plain sketch halves its own
// counters at its next call.
fn PlainShortlist.halve(edit self) {
  @entries = @entries.filter_map(entry => match @sketch.estimate(entry.key) / 2 {
    64..=255 => Entry { ..entry, score: entry.score / 2 }
    32..=63 => Entry { ..entry, score: @sketch.estimate(entry.key) / 2 }
    else => none
  })
}

// After the calls have been counted, the path's new estimate decides.
fn PlainShortlist.count_part(edit self, key: u64, count: Int) {
  // A new score is never below this. The real shortlist skips it for a single call, so applying it
  // to those too checks that it makes no difference there.
  most_calls = count + @most_calls_before(key)

  @calls += count
  estimate = Int(@sketch.record_batch(key, count))
  if edit @entries.first_where(entry => entry.key == key) is some(listed) {
    listed.score += count
  } else if estimate >= 64 and @entries.size < @places {
    @entries.push(Entry { key, score: max(estimate, most_calls) })
  } else if estimate >= 64 and @entries.find_max_by(rank) is some(last) {
    replaced = @entries[last].score
    if estimate > replaced or estimate == 255 {
      @entries[last] = Entry { key, score: max(max(estimate, replaced + 1), most_calls) }
    }
  }
}

// The most calls that an unlisted path can have had in this period. That's the lowest of the
// period's calls so far, its estimate unless that's 255, and 63, or in a full list the last-ranked
// score if it's higher.
fn PlainShortlist.most_calls_before(self, key: u64) -> Int {
  estimate = @sketch.estimate(key)
  var calls = @calls % @period
  if estimate < 255 { calls = min(calls, estimate) }
  if @entries.size < @places { return min(calls, 63) }
  for entry in @entries { calls = min(calls, max(entry.score, 63)) }
  calls
}

// Every listed path in rank order, as pairs of a key and a score.
pub fn PlainShortlist.pairs(self) -> List<(u64, u64)> {
  @entries.sorted_by(rank).map(entry => (entry.key, u64(entry.score)))
}

pub fn PlainShortlist.score(self, key: u64) -> u64? {
  @entries.first_where(entry => entry.key == key).map(entry => u64(entry.score))
}

pub fn PlainShortlist.take_next(edit self) -> u64? {
  next = try @entries.filter(entry => entry.score >= 64 and not entry.is_taken).min_by(rank)
  for edit entry in @entries {
    if entry.key == next.key { entry.is_taken = true }
  }

  next.key
}
