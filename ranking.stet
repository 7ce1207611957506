// Keeps track of a shortlist's last-ranked path, and of its first-ranked one that isn't taken.
//
// The places form a binary tree, in which the children of place n are 2n + 1 and 2n + 2. Each has
// the two winners among its own path and all those below it, so place 0 has the answers. No path
// ever has to move, and a change only climbs for as long as it alters a winner.

import ./hotpath { PlaceCount, ScoredPath }
import ./listings { Listing, Listings }

pub inline fn scored(listing: Listing) -> ScoredPath {
  ScoredPath { key: listing.key, score: listing.score }
}

// Paths rank by score, highest first, and then by key, smallest first.
pub inline fn ranks_before(path: ScoredPath, other: ScoredPath) -> Bool {
  claim result
    == if path.score == other.score { path.key < other.key } else { path.score > other.score }

  (path.score > other.score) | ((path.score == other.score) & (path.key < other.key))
}

// A taken path stands for `first_untaken` as this, which is too low to be offered.
const nobody = ScoredPath { key: 0, score: 0 }

pub data Winners { last: ScoredPath, first_untaken: ScoredPath }

inline fn Winners.against(self, other: Winners) -> Winners {
  is_last = ranks_before(other.last, @last)
  is_first = ranks_before(@first_untaken, other.first_untaken)
  Winners {
    last: if is_last { @last } else { other.last },
    first_untaken: if is_first { @first_untaken } else { other.first_untaken },
  }
}

pub type Ranking { winners: List<Winners> } where winners.size >= 1

pub spec fn Ranking.fits(self, listings: Listings) -> Bool {
  @winners.size == listings.place_count()
}

pub spec fn Ranking.is_current(self, listings: Listings) -> Bool {
  @fits(listings) and every at in 0..listings.size { is_settled(at, listings, @winners) }
}

// A change to one place unsettles it, and its parent too if the place is new.
pub spec fn Ranking.is_current_except(self, listings: Listings, place: Int) -> Bool {
  @fits(listings) and every at in 0..listings.size {
    at == place or at == (place - 1) / 2 or is_settled(at, listings, @winners)
  }
}

spec fn is_settled(place: Size, listings: Listings, winners: [Winners]) -> Bool {
  winners[place] == winners_at(place, listings, winners)
}

pub fn Ranking.new(place_count: PlaceCount) -> Ranking {
  claim result.is_current(Listings(place_count))

  Ranking { winners: List.filled(place_count, Winners { last: nobody, first_untaken: nobody }) }
}

// Returns the winners of the whole list. They're stale if it's empty.
pub inline fn Ranking.overall(self) -> Winners { @winners[0] }

// The overall winners are listed paths, or `nobody`, and no listed path beats them.
pub proof fn overall_is_right(ranking: Ranking, listings: Listings) {
  require ranking.is_current(listings), listings.size > 0

  claim are_listed(ranking.overall(), listings)
  claim every place in 0..listings.size {
    path = scored(listings.at(place))
    not ranks_before(ranking.overall().last, path)
      and (listings.at(place).is_taken or not ranks_before(path, ranking.overall().first_untaken))
  } by {
    top_beats(ranking, listings, place)
  }

  winners_are_listed(ranking, listings, 0)
}

pub spec fn are_listed(winners: Winners, listings: Listings) -> Bool {
  (last, first) = (winners.last, winners.first_untaken)
  listings.get(last.key) is some(listing)
    and listing.score == last.score
    and (first.score == 0
      or listings.get(first.key) == Listing { key: first.key, score: first.score, is_taken: false })
}

proof fn winners_are_listed(ranking: Ranking, listings: Listings, place: Size) {
  require ranking.is_current(listings), place < listings.size

  claim are_listed(ranking.winners[place], listings)
  decreases listings.size - place

  if 2 * place + 1 < listings.size { winners_are_listed(ranking, listings, 2 * place + 1) }
  if 2 * place + 2 < listings.size { winners_are_listed(ranking, listings, 2 * place + 2) }
}

proof fn top_beats(ranking: Ranking, listings: Listings, place: Size) {
  require ranking.is_current(listings), place < listings.size

  claim not ranks_before(ranking.overall().last, ranking.winners[place].last)
  claim not ranks_before(ranking.winners[place].first_untaken, ranking.overall().first_untaken)
  decreases place

  if place > 0 { top_beats(ranking, listings, (place - 1) / 2) }
}

// Catches up with a change to one place, which may be a new one.
pub fn Ranking.update(edit self, listings: Listings, place: Size) {
  proved require place < listings.size and @is_current_except(listings, place)

  claim @is_current(listings)

  @winners[place] = winners_at(place, listings, @winners)

  var at = place
  while at > 0 {
    // Only the parent of `at` may still be out of date.
    invariant every other in 0..listings.size {
      (at > 0 and other == (at - 1) / 2) or is_settled(other, listings, @winners)
    }

    at = (at - 1) / 2
    winners = winners_at(at, listings, @winners)
    if winners == @winners[at] { return }
    @winners[at] = winners
  }
}

// Catches up with a change to every place.
pub fn Ranking.rebuild(edit self, listings: Listings) {
  proved require @fits(listings)

  claim @is_current(listings)

  for at in reverse 0..listings.size {
    invariant every done in at..listings.size { is_settled(done, listings, @winners) }

    @winners[at] = winners_at(at, listings, @winners)
  }
}

// Works out a place's winners from its own path and its children's winners.
inline fn winners_at(place: Size, listings: Listings, winners: [Winners]) -> Winners {
  proved require place < listings.size <= winners.size

  claim never panics

  listing = listings.at(place)
  path = scored(listing)
  var best = Winners { last: path, first_untaken: if listing.is_taken { nobody } else { path } }
  if 2 * place + 1 < listings.size { best = best.against(winners[2 * place + 1]) }
  if 2 * place + 2 < listings.size { best = best.against(winners[2 * place + 2]) }
  best
}
