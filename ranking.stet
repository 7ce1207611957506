// Keeps track of a shortlist's last-ranked path, and of its first-ranked one that isn't taken.
//
// The places form a binary tree, in which the children of place n are 2n + 1 and 2n + 2. Each has
// the two winners among its own path and all those below it, so place 0 has the answers. No path
// ever has to move, and a change only climbs for as long as it alters a winner.

import ./listings { Listing, Listings, PlaceCount }

pub data ScoredPath { key: u64, score: u64 }

pub inline fn scored(listing: Listing) -> ScoredPath {
  ScoredPath { key: listing.key, score: listing.score }
}

// Paths rank by score, highest first, and then by key, smallest first.
pub inline fn ranks_before(path: ScoredPath, other: ScoredPath) -> Bool {
  (path.score > other.score) | ((path.score == other.score) & (path.key < other.key))
}

// A taken path stands for `first_untaken` as this, which is too low to be offered.
const nobody = ScoredPath { key: 0, score: 0 }

pub data Winners { last: ScoredPath, first_untaken: ScoredPath }

inline fn Winners.against(self, other: Winners) -> Winners {
  is_last = ranks_before(other.last, @last)
  is_first = ranks_before(@first_untaken, other.first_untaken)
  Winners {
    last: if is_last { @last } else { other.last },
    first_untaken: if is_first { @first_untaken } else { other.first_untaken },
  }
}

pub type Ranking { winners: List<Winners> } where winners.size >= 1

pub fn Ranking.new(place_count: PlaceCount) -> Ranking {
  Ranking { winners: List.filled(place_count, Winners { last: nobody, first_untaken: nobody }) }
}

// Returns the winners of the whole list. They're stale if it's empty.
pub inline fn Ranking.overall(self) -> Winners { @winners[0] }

// Catches up with a change to one place, which may be a new one.
pub fn Ranking.update(edit self, listings: Listings, place: Size) {
  @winners[place] = winners_at(place, listings, @winners)

  var at = place
  while at > 0 {
    at = (at - 1) / 2
    winners = winners_at(at, listings, @winners)
    if winners == @winners[at] { return }
    @winners[at] = winners
  }
}

// Catches up with a change to every place.
pub fn Ranking.rebuild(edit self, listings: Listings) {
  for at in reverse 0..listings.size { @winners[at] = winners_at(at, listings, @winners) }
}

// Works out a place's winners from its own path and its children's winners.
inline fn winners_at(place: Size, listings: Listings, winners: [Winners]) -> Winners {
  listing = listings.at(place)
  path = scored(listing)
  var best = Winners { last: path, first_untaken: if listing.is_taken { nobody } else { path } }
  if 2 * place + 1 < listings.size { best = best.against(winners[2 * place + 1]) }
  if 2 * place + 2 < listings.size { best = best.against(winners[2 * place + 2]) }
  best
}
