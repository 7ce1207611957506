import sim

test "a higher score ranks first, and then a smaller key" {
  top = u64.max_value()
  in_order: List<(u64, u64)> = [(0, top), (top, top), (5, 256), (0, 255), (1, 255), (top, 0)]
  paths = in_order.map(((key, score)) => ScoredPath { key, score })
  for at, path in paths {
    for other_at, other in paths { expect ranks_before(path, other) == (at < other_at) }
  }
}

fn expect_right_winners(ranking: Ranking, listings: Listings) {
  var in_order = List.filled_by(listings.size, place => listings.at(place))
  in_order.sort_by(listing => (-Int(listing.score), listing.key))
  last = in_order.last() else return
  expect ranking.overall().last == ScoredPath { key: last.key, score: last.score }

  if in_order.first_where(listing => not listing.is_taken) is some(first) {
    expect ranking.overall().first_untaken == ScoredPath { key: first.key, score: first.score }
  } else {
    expect ranking.overall().first_untaken.score == 0
  }
}

// The scores are few, so that there are many ties.
test "the winners are those that a sort finds" (size: u8) {
  place_count = 1 + size % 20
  var listings = Listings(place_count), ranking = Ranking(place_count)
  for _ in 0..100 {
    listing = Listing { key: u64(Sim.below(30)), score: 1 + u64(Sim.below(4)), is_taken: false }
    if Sim.below(30) == 0 {
      listings.rescore(each => if each.score == 1 { none } else { each.score / 2 })
      ranking.rebuild(listings)
    } else if listings.find(listing.key) is some(place) {
      if sim.one_of([true, false]) {
        listings.mark_taken(place)
      } else {
        listings.set_score(place, listing.score)
      }

      ranking.update(listings, place)
    } else if listings.size < place_count {
      listings.push(listing)
      ranking.update(listings, listings.size - 1)
    } else {
      place = Sim.below(place_count)
      listings.replace(place, listing)
      ranking.update(listings, place)
    }

    expect_right_winners(ranking, listings)
  }
}
