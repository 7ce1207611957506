// A slow shortlist in the ticket's words, on the plain sketch, with one list that's searched from
// the start. It takes nothing from the real one. Keep the two apart.
import ./plain { PlainSketch }

data Entry { key: u64, score: Int, is_taken: Bool = false }

pub type PlainShortlist {
  sketch: PlainSketch,
  places: Int,
  period: Int,
  calls: Int = 0,
  entries: List<Entry> = [],
}

pub fn PlainShortlist.new(places: Int, block_count: Int, period: Int) -> PlainShortlist {
  PlainShortlist { sketch: PlainSketch(block_count, period), places, period }
}

fn rank(entry: Entry) -> (Int, u64) { (-entry.score, entry.key) }

fn PlainShortlist.halve_if_due(edit self) {
  if @calls % @period == 0 {
    @entries = @entries.filter_map(entry => match @sketch.estimate(entry.key) / 2 {
      64..=255 => Entry { ..entry, score: entry.score / 2 }
      32..=63 => Entry { ..entry, score: @sketch.estimate(entry.key) / 2 }
      else => none
    })
  }
}

fn PlainShortlist.count_calls(edit self, key: u64, count: Int) {
  @halve_if_due()
  @calls += count
  estimate = @sketch.record_batch(key, count)
  if edit @entries.first_where(entry => entry.key == key) is some(listed) {
    listed.score += count
  } else if estimate >= 64 and @entries.size < @places {
    @entries.push(Entry { key, score: estimate })
  } else if estimate >= 64 and @entries.find_max_by(rank) is some(at) {
    replaced = @entries[at].score
    if estimate > replaced or estimate == 255 {
      @entries[at] = Entry { key, score: max(Int(estimate), replaced + 1) }
    }
  }
}

pub fn PlainShortlist.record(edit self, key: u64) -> u8 {
  @count_calls(key, 1)
  @sketch.estimate(key)
}

pub fn PlainShortlist.record_batch(edit self, key: u64, count: Int) -> u8 {
  end = @calls + count
  while @calls < end {
    fitting = min(end - @calls, @period - @calls % @period)
    is_new = @score(key) is none or @calls % @period == 0
    most_calls = @most_calls_so_far(key) + fitting
    @count_calls(key, fitting)

    // Rule 11 in NOTES.md outranks the ticket, if its score could be below the path's calls.
    if is_new and edit @entries.first_where(entry => entry.key == key) is some(listed) {
      listed.score = max(listed.score, most_calls)
    }
  }

  @sketch.estimate(key)
}

// The most calls that an unlisted path can have had in this period, with the rules kept so far.
fn PlainShortlist.most_calls_so_far(self, key: u64) -> Int {
  estimate = @sketch.estimate(key)
  var calls = @calls % @period
  if estimate < 255 { calls = min(calls, estimate) }
  if @entries.size < @places { return min(calls, 63) }
  for entry in @entries { calls = min(calls, max(entry.score, 63)) }
  calls
}

// Every listed path in rank order, as pairs of a key and a score.
pub fn PlainShortlist.pairs(self) -> List<(u64, u64)> {
  @entries.sorted_by(rank).map(entry => (entry.key, u64(entry.score)))
}

pub fn PlainShortlist.score(self, key: u64) -> u64? {
  @entries.first_where(entry => entry.key == key).map(entry => u64(entry.score))
}

pub fn PlainShortlist.take_next(edit self) -> u64? {
  next = try @entries.filter(entry => entry.score >= 64 and not entry.is_taken).min_by(rank)
  for edit entry in @entries {
    if entry.key == next.key { entry.is_taken = true }
  }

  next.key
}
