// The rules of a shortlist: which paths join and leave, and how they score. It reads the sketch,
// and has no way to change it.

import ./hotpath { CallCount, PlaceCount, ScoredPath, Sketch, hot_estimate, max_estimate }
import ./listings { Listing, Listings }
import ./ranking { Ranking, ranks_before }

// A listed path stays for as long as a halving leaves it this estimate.
const min_listed_estimate: u8 = 32

pub type Shortlist { listings: Listings, ranking: Ranking }
  claim @ranking.is_current(@listings)

pub spec fn Shortlist.get(self, key: u64) -> Listing? { @listings.get(key) }

pub spec fn Shortlist.size(self) -> Int { @listings.size }

pub spec fn Shortlist.is_full(self) -> Bool { @size() == @place_count() }

pub fn Shortlist.new(place_count: PlaceCount) -> Shortlist {
  claim result.place_count() == place_count and result.size() == 0
  claim every key: u64 { result.get(key) is none }

  Shortlist { listings: Listings(place_count), ranking: Ranking(place_count) }
}

pub fn Shortlist.place_count(self) -> PlaceCount { @listings.place_count() }

pub fn Shortlist.score(self, key: u64) -> u64? { @listings.get(key)?.score }

// The rule for the first paths. One is only left out for paths that rank before it.
pub spec fn Shortlist.begins_with(self, paths: [ScoredPath], count: Int) -> Bool {
  are_listed = every path in paths { @score(path.key) == path.score }
  are_in_order = every at in 1..paths.size { ranks_before(paths[at - 1], paths[at]) }
  are_first = every key: u64 {
    if @score(key) is some(score) and not paths.has(ScoredPath { key, score }) {
      paths.size == count and every path in paths { ranks_before(path, ScoredPath { key, score }) }
    }
  }

  paths.size == min(count, @size()) and are_listed and are_in_order and are_first
}

pub fn Shortlist.first(self, count: Int) -> List<ScoredPath> {
  require count >= 0

  claim @begins_with(result, count)

  var paths = List.filled_by(@listings.size, place => ranking.scored(@listings.at(place)))
  paths.sort_with(ranks_before)
  copy paths.first_items(count)
}

// The last-ranked path, if any is listed.
pub inline fn Shortlist.last(self) -> ScoredPath {
  claim if @size() > 0 { @score(result.key) == result.score }
  claim every key: u64 {
    if @score(key) is some(score) { not ranks_before(result, ScoredPath { key, score }) }
  }

  proof if @listings.size > 0 { ranking.overall_is_right(@ranking, @listings) }
  @ranking.overall().last
}

// The rule for calls of a path, which says what becomes of it and of every other.
pub spec fn Shortlist.is_after_calls(
  self,
  before: Shortlist,
  key: u64,
  count: Int,
  estimate: u8,
  least_score: Int,
) -> Bool {
  listing = before.get(key) else return @is_after_admitting(before, key, estimate, least_score)
  @get(key) is some(now)
    and now.score == listing.score + count
    and now.is_taken == listing.is_taken
    and @place_count() == before.place_count()
    and @size() == before.size()
    and every other: u64 { other == key or @get(other) == before.get(other) }
}

// The part of that rule that's for an unlisted path, which joins, replaces another or stays out.
spec fn Shortlist.is_after_admitting(
  self,
  before: Shortlist,
  key: u64,
  estimate: u8,
  least_score: Int,
) -> Bool {
  joins = estimate >= 64 and not before.is_full()
  replaces =
    estimate >= 64 and before.is_full() and (estimate > before.last().score or estimate == 255)
  is_scored = if joins or replaces {
    score = if joins { Int(estimate) } else { max(Int(estimate), Int(before.last().score) + 1) }
    @get(key) is some(now) and now.score == max(score, least_score) and not now.is_taken
  } else {
    @get(key) is none
  }

  is_scored
    and @place_count() == before.place_count()
    and @size() == before.size() + Int(joins)
    and every other: u64 {
      is_replaced = replaces and other == before.last().key
      other == key or @get(other) == if is_replaced { none } else { before.get(other) }
    }
}

spec fn Shortlist.has_room_to_score(self, count: Int) -> Bool {
  every key: u64 {
    if @score(key) is some(score) { score + count <= u64.max_value() }
  }
}

// Scores calls of a path, given the estimate that they left it with, and what `least_score`
// returned before they were counted.
pub inline fn Shortlist.count_calls(
  edit self,
  key: u64,
  count: CallCount,
  estimate: u8,
  least_score: u64,
) {
  proved require estimate >= 32 or @get(key) is none
  proved require @has_room_to_score(count)

  claim @is_after_calls(old self, key, count, estimate, least_score)

  // Most paths are too cold to be listed, and needn't be looked up.
  if estimate < min_listed_estimate { return }

  if @listings.find(key) is some(place) {
    @listings.set_score(place, @listings.at(place).score + u64(count))
    @ranking.update(@listings, place)
  } else if estimate >= hot_estimate {
    @admit(key, estimate, least_score)
  }
}

// Lists a hot path, if there's a free place or it can replace the last-ranked path. Its first score
// is the highest of its estimate, its least score, and one more than any score that it replaces.
fn Shortlist.admit(edit self, key: u64, estimate: u8, least_score: u64) {
  proved require estimate >= 64 and @get(key) is none
  proved require @has_room_to_score(1)

  claim @is_after_admitting(old self, key, estimate, least_score)

  if @listings.size < @place_count() {
    score = max(estimate, least_score)
    @listings.push(Listing { key, score, is_taken: false })
    @ranking.update(@listings, @listings.size - 1)
    return
  }

  // An estimate at the maximum could stand for any number of calls, so it always wins.
  last = @last()
  if estimate > last.score or estimate == max_estimate {
    score = max(max(estimate, least_score), last.score + 1)
    place = @listings.find(last.key) else never
    @listings.replace(place, Listing { key, score, is_taken: false })
    @ranking.update(@listings, place)
  }
}

// Returns the least that an unlisted path may score if its next `count` calls get it a place, given
// the sketch as it is before them. A score must never be below a path's calls since the last
// halving, and a batch can take those far past 255, where the estimate stops.
pub inline fn Shortlist.least_score(self, sketch: Sketch, key: u64, count: CallCount) -> u64 {
  spec by_period = if sketch.calls_left == 0 { 0 } else { sketch.period - sketch.calls_left }
  spec by_list = if @is_full() { max(Int(@last().score), 63) } else { 63 }
  spec by_estimate = if sketch.estimate(key) == 255 { by_list } else { Int(sketch.estimate(key)) }

  claim result == if count == 1 { 0 } else { count + min(by_period, min(by_list, by_estimate)) }

  // For a single call, the estimate or the replaced score plus one is always enough. Leaving here
  // spares `record` a second look at the path's counters.
  if count == 1 { return 0 }

  @most_calls_so_far(sketch, key) + u64(count)
}

// Returns the most calls that an unlisted path can have had in the period of the next call. They
// aren't stored, but the period, the list and an estimate below 255 each put a limit on them.
inline fn Shortlist.most_calls_so_far(self, sketch: Sketch, key: u64) -> u64 {
  most = min(u64(sketch.period - sketch.room()), @most_calls_left_out())
  estimate = sketch.estimate(key)
  if estimate < max_estimate { min(most, estimate) } else { most }
}

// A path that has had more calls than this since the last halving is sure to be listed.
inline fn Shortlist.most_calls_left_out(self) -> u64 {
  most_when_cold = u64(hot_estimate - 1)
  if @listings.size < @place_count() { most_when_cold } else { max(@last().score, most_when_cold) }
}

// The rule for a take.
pub spec fn Shortlist.is_after_take(self, before: Shortlist, taken: u64?) -> Bool {
  is_first = every other: u64 {
    if before.get(other) is some(rival) and rival.score >= 64 and not rival.is_taken {
      taken is some(key)
        and before.get(key) is some(listing)
        and not ranks_before(ranking.scored(rival), ranking.scored(listing))
    }
  }

  is_marked = if taken is some(key) {
    before.get(key) is some(listing)
      and listing.score >= 64
      and not listing.is_taken
      and @get(key) == Listing { ..listing, is_taken: true }
  } else {
    true
  }

  is_first
    and is_marked
    and @place_count() == before.place_count()
    and @size() == before.size()
    and every other: u64 { taken == other or @get(other) == before.get(other) }
}

// Takes the first path in rank order that scores enough, and hasn't been taken since it joined.
pub fn Shortlist.take_next(edit self) -> u64? {
  claim @is_after_take(old self, result)

  proof if @listings.size > 0 { ranking.overall_is_right(@ranking, @listings) }
  next = @ranking.overall().first_untaken
  if @listings.size == 0 or next.score < hot_estimate { return none }

  place = @listings.find(next.key) else never
  @listings.mark_taken(place)
  @ranking.update(@listings, place)
  next.key
}

// The rule for a halving.
pub spec fn after_halving(before: Listing?, halved_estimate: u8) -> Listing? {
  listing = try before
  match halved_estimate {
    64..=255 => Listing { ..listing, score: listing.score / 2 }
    32..=63 => Listing { ..listing, score: halved_estimate }
    else => none
  }
}

// Cools the list for a halving, given the sketch as it is just before that.
pub fn Shortlist.halve(edit self, sketch: Sketch) {
  claim @place_count() == (old self).place_count()
  claim every key: u64 {
    @get(key) == after_halving((old self).get(key), sketch.estimate(key) / 2)
  }

  @listings.rescore(listing => halved_score(listing.score, sketch.estimate(listing.key) / 2))
  @ranking.rebuild(@listings)
}

// Returns none if the path leaves.
fn halved_score(score: u64, halved_estimate: u8) -> u64? {
  if halved_estimate >= hot_estimate { return score / 2 }
  if halved_estimate >= min_listed_estimate { u64(halved_estimate) } else { none }
}
