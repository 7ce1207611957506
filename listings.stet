// The paths on a shortlist, in a hash table whose memory is fixed at creation.
//
// They fill the places from 0 up, with no gaps. The paths that share a bucket are chained from the
// highest place down, so a walk along a chain always ends.

import splitmix
import ./hotpath { PlaceCount, max_place_count }

pub data Listing { key: u64, score: u64, is_taken: Bool }

// One more than a place, or 0 at the end of a chain.
type Link = u32

// These are a listing's fields and not a Listing, so that the link can use its padding.
type Slot { key: u64, score: u64, is_taken: Bool, link: Link }

pub type Listings { pub readonly size: Size, slots: List<Slot>, heads: List<Link> }
  where 1 <= slots.size <= max_place_count and size <= slots.size and heads.size == slots.size
  // A path is listed at most once.
  claim every place in 0..@size {
    every lower in 0..place { @slots[lower].key != @slots[place].key }
  }
  // A link leads to a place in the same bucket, and skips none that are.
  claim every bucket, head in @heads {
    head <= @size and (head == 0 or bucket_of(@slots[head - 1].key, @heads.size) == bucket)
  }
  claim every place in 0..@size { place < @heads[bucket_of(@slots[place].key, @heads.size)] }
  claim every place in 0..@size {
    link = @slots[place].link
    link <= place and (link == 0 or share_bucket(@slots, link - 1, place))
  }
  claim every place in 0..@size {
    every lower in 0..place {
      if share_bucket(@slots, lower, place) { lower < @slots[place].link }
    }
  }

spec fn share_bucket(slots: [Slot], place: Int, other: Int) -> Bool {
  bucket_of(slots[place].key, slots.size) == bucket_of(slots[other].key, slots.size)
}

pub fn Listings.new(place_count: PlaceCount) -> Listings {
  claim result.size == 0 and result.place_count() == place_count

  Listings {
    size: 0,
    slots: List.filled(place_count, Slot { key: 0, score: 0, is_taken: false, link: 0 }),
    heads: List.filled(place_count, 0),
  }
}

pub fn Listings.place_count(self) -> PlaceCount { @slots.size }

pub inline fn Listings.at(self, place: Size) -> Listing {
  proved require place < @place_count()

  slot = @slots[place]
  Listing { key: slot.key, score: slot.score, is_taken: slot.is_taken }
}

// Returns a path's place, if it's listed.
pub inline fn Listings.find(self, key: u64) -> Size? {
  claim if result is some(place) {
    place < @size and @at(place).key == key
  } else {
    every place in 0..@size { @at(place).key != key }
  }

  var link = @heads[bucket_of(key, @heads.size)]
  while link != 0 {
    invariant link <= @size
    invariant link == 0
      or bucket_of(@slots[link - 1].key, @heads.size) == bucket_of(key, @heads.size)
    invariant every place in Int(link)..@size { @slots[place].key != key }
    decreases link

    if @slots[link - 1].key == key { return link - 1 }
    link = @slots[link - 1].link
  }

  none
}

pub fn Listings.get(self, key: u64) -> Listing? { @at(try @find(key)) }

pub spec fn Listings.differs_only_at(self, place: Int, before: Listings) -> Bool {
  @place_count() == before.place_count()
    and every other in 0..@place_count() { other == place or @at(other) == before.at(other) }
}

pub inline fn Listings.set_score(edit self, place: Size, score: u64) {
  proved require place < @size

  claim @size == old @size and @differs_only_at(place, old self)
  claim @at(place) == Listing { ..(old self).at(place), score }

  @slots[place].score = score
}

pub fn Listings.mark_taken(edit self, place: Size) {
  proved require place < @size

  claim @size == old @size and @differs_only_at(place, old self)
  claim @at(place) == Listing { ..(old self).at(place), is_taken: true }

  @slots[place].is_taken = true
}

// Lists a new path in the first free place.
pub fn Listings.push(edit self, listing: Listing) {
  proved require @size < @place_count() and @find(listing.key) is none

  claim @size == old @size + 1 and @differs_only_at(old @size, old self)
  claim @at(old @size) == listing

  edit head = @heads[bucket_of(listing.key, @heads.size)]
  @slots[@size] = slot_for(listing, head)
  @size += 1
  head = u32(@size)
}

// Gives a path's place to a new path.
pub fn Listings.replace(edit self, place: Size, listing: Listing) {
  proved require place < @size and @find(listing.key) is none

  claim @size == old @size and @differs_only_at(place, old self)
  claim @at(place) == listing

  old_bucket = bucket_of(@slots[place].key, @heads.size)
  new_bucket = bucket_of(listing.key, @heads.size)
  old_above = @nearest_above(place, old_bucket)
  new_above = @nearest_above(place, new_bucket)

  below = @slots[place].link
  if old_above is some(above) { @slots[above].link = below } else { @heads[old_bucket] = below }

  link = if new_above is some(above) {
    replace(edit @slots[above].link, u32(place + 1))
  } else {
    replace(edit @heads[new_bucket], u32(place + 1))
  }

  @slots[place] = slot_for(listing, link)
}

// Gives each path a new score, and drops those that get none. The rest close up. The work depends
// on how many paths are listed, so that unused places cost nothing.
pub fn Listings.rescore(edit self, new_score: pure fn(Listing) -> u64?) {
  claim @place_count() == (old self).place_count() and @size <= old @size
  claim every key: u64 { @get(key) == rescored((old self).get(key), new_score) }

  count = @size
  for place in 0..count {
    invariant every bucket, head in @heads {
      head == 0 or (head == (old @heads)[bucket] and head > place)
    }

    @heads[bucket_of(@slots[place].key, @heads.size)] = 0
  }

  @size = 0
  for place in 0..count {
    invariant @size <= place and @place_count() == (old self).place_count()
    invariant every later in place..count { @at(later) == (old self).at(later) }
    invariant every key: u64 {
      is_done = (old self).find(key) is some(at) and at < place
      @get(key) == if is_done { rescored((old self).get(key), new_score) } else { none }
    }

    listing = @at(place)
    if new_score(listing) is some(score) { @push(Listing { ..listing, score }) }
  }
}

spec fn rescored(before: Listing?, new_score: pure fn(Listing) -> u64?) -> Listing? {
  listing = try before
  Listing { ..listing, score: try new_score(listing) }
}

// Returns the lowest place in a bucket's chain that's higher than `place`.
inline fn Listings.nearest_above(self, place: Size, bucket: Size) -> Size? {
  proved require bucket < @heads.size

  claim if result is some(above) {
    place < above < @size and bucket_of(@slots[above].key, @heads.size) == bucket
  }

  claim every between in place + 1..(result else @size) {
    bucket_of(@slots[between].key, @heads.size) != bucket
  }

  var above: Size? = none, link = @heads[bucket]
  while link > place + 1 {
    invariant link == if above is some(at) { @slots[at].link } else { @heads[bucket] }
    decreases link

    above = link - 1
    link = @slots[link - 1].link
  }

  above
}

fn slot_for(listing: Listing, link: Link) -> Slot {
  Slot { key: listing.key, score: listing.score, is_taken: listing.is_taken, link }
}

// This uses the middle of the hash. The sketch uses both ends, so paths that are hot because they
// share counters would otherwise share a bucket too.
inline fn bucket_of(key: u64, bucket_count: PlaceCount) -> Size {
  claim result < bucket_count

  Int((splitmix.mix(key) <<% 24).mul_high(u64(bucket_count)))
}
