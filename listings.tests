import sim

fn untaken(key: u64, score: u64) -> Listing { Listing { key, score, is_taken: false } }

test "a key is found only once it's listed, even if it's 0" {
  var listings = Listings(each(2, 3, 65_536))
  expect listings.find(0) is none
  listings.push(untaken(7, 64))
  expect listings.find(7) == 0 and listings.find(0) is none
  listings.push(untaken(0, 65))
  expect listings.find(0) == 1 and listings.at(1) == untaken(0, 65)
}

test "paths that share a bucket can be replaced at any point of their chain" {
  keys = List.filled_by(100, n => u64(n)).filter(key => bucket_of(key, 4) == 0)
  var listings = Listings(4)
  for key in keys[..4] { listings.push(untaken(key, 64)) }

  replaced = each(0..4)
  listings.replace(replaced, untaken(keys[4], 65))
  expect listings.find(keys[4]) == replaced
  for place, key in keys[..4] {
    expect listings.find(key) == if place == replaced { none } else { place }
  }
}

test "the table agrees with a plain list" (place_count: u8) {
  var listings = Listings(1 + place_count % 8), model = List<Listing>()
  for _ in 0..100 {
    listing = untaken(u64(Sim.below(16)), u64(Sim.below(100)))
    if sim.one_of([true, false, false, false, false, false]) {
      listings.rescore(each => if each.score < 10 { none } else { each.score / 2 })
      model = model.filter(each => each.score >= 10)
      for edit each in model { each.score /= 2 }
    } else if model.find_where(each => each.key == listing.key) is some(place) {
      listings.set_score(place, listing.score)
      listings.mark_taken(place)
      model[place] = Listing { ..listing, is_taken: true }
    } else if model.size < listings.place_count() {
      listings.push(listing)
      model.push(listing)
    } else {
      place = Sim.below(model.size)
      listings.replace(place, listing)
      model[place] = listing
    }

    expect List.filled_by(listings.size, place => listings.at(place)) == model
    for key in 0..16 {
      expect listings.find(u64(key)) == model.find_where(each => each.key == key)
    }
  }
}

// With a random choice, the fullest of these buckets would have about six keys.
test "regular keys are spread over the buckets" {
  stride = each(u64(1), 16, 4096, 1 << 32, 1 << 48)
  var in_bucket = List.filled(4096, 0)
  for n in 0..4096 { in_bucket[bucket_of(u64(n) * stride, 4096)] += 1 }
  expect in_bucket.all(keys => keys <= 9)
}
