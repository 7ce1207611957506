// The rules of a shortlist: which paths join and leave, and how they score. It's told the
// estimates, and has no way to change them.

import ./hotpath { Sketch, hot_estimate, max_estimate }
import ./listings { Listing, Listings, PlaceCount }
import ./ranking { Ranking, ScoredPath, ranks_before }

// A listed path stays for as long as a halving leaves it this estimate.
const min_listed_estimate: u8 = 32

pub type Shortlist { listings: Listings, ranking: Ranking }

pub fn Shortlist.new(place_count: PlaceCount) -> Shortlist {
  Shortlist { listings: Listings(place_count), ranking: Ranking(place_count) }
}

pub fn Shortlist.place_count(self) -> PlaceCount { @listings.place_count() }

pub fn Shortlist.score(self, key: u64) -> u64? { @listings.at(try @listings.find(key)).score }

pub fn Shortlist.first(self, count: Int) -> List<ScoredPath> {
  require count >= 0

  var paths = List.filled_by(@listings.size, place => ranking.scored(@listings.at(place)))
  paths.sort_with(ranks_before)
  copy paths.first_items(count)
}

// Scores one call of a path, given the estimate that the call left it with.
pub inline fn Shortlist.count_call(edit self, key: u64, estimate: u8) {
  // Most paths are too cold to be listed, and needn't be looked up.
  if estimate < min_listed_estimate { return }

  if @listings.find(key) is some(place) {
    @listings.set_score(place, @listings.at(place).score + 1)
    @ranking.update(@listings, place)
  } else if estimate >= hot_estimate {
    @admit(key, estimate)
  }
}

// Lists a hot path, if there's a free place or it can replace the last-ranked path.
fn Shortlist.admit(edit self, key: u64, estimate: u8) {
  if @listings.size < @place_count() {
    @listings.push(Listing { key, score: estimate, is_taken: false })
    @ranking.update(@listings, @listings.size - 1)
    return
  }

  // An estimate at the maximum could stand for any number of calls, so it always wins.
  last = @ranking.overall().last
  if estimate > last.score or estimate == max_estimate {
    place = @listings.find(last.key) else never
    @listings.replace(place, Listing { key, score: max(estimate, last.score + 1), is_taken: false })
    @ranking.update(@listings, place)
  }
}

// Takes the first path in rank order that scores enough, and hasn't been taken since it joined.
pub fn Shortlist.take_next(edit self) -> u64? {
  next = @ranking.overall().first_untaken
  if @listings.size == 0 or next.score < hot_estimate { return none }

  place = @listings.find(next.key) else never
  @listings.mark_taken(place)
  @ranking.update(@listings, place)
  next.key
}

// Cools the list for a halving, given the sketch as it is just before that.
pub fn Shortlist.halve(edit self, sketch: Sketch) {
  @listings.rescore(listing => halved_score(listing.score, sketch.estimate(listing.key) / 2))
  @ranking.rebuild(@listings)
}

// Returns none if the path leaves.
fn halved_score(score: u64, halved_estimate: u8) -> u64? {
  if halved_estimate >= hot_estimate { return score / 2 }
  if halved_estimate >= min_listed_estimate { u64(halved_estimate) } else { none }
}
