// Examples of a RankedSketch's rules. shortlist.tests compares it with a plain model.
import random
import sim

// In a sketch of one block, these two keys share all four counters.
const twin: u64 = 196
const other_twin: u64 = 312

fn RankedSketch.call(edit self, key: u64, times: Int) {
  for _ in 0..times { _ = @record(key) }
}

// The first few paths, as pairs of a key and a score.
fn RankedSketch.pairs(self, count: Int = 10) -> List<(u64, u64)> {
  @hottest(count).map(path => (path.key, path.score))
}

fn RankedSketch.takes(edit self, times: Size) -> List<u64?> {
  List.filled_by(times, _ => @take_next())
}

// Calls other paths, once each, until the next call would bring a halving.
fn RankedSketch.finish_period(edit self) {
  while @sketch.calls_left > 0 { _ = @record(1000 + u64(@sketch.calls_left)) }
}

// Loops take turns to report their counts, with a take after each. Returns how many gave a path.
fn RankedSketch.offers(edit self, counts: [CallCount], rounds: Int) -> Int {
  var offers = 0
  for _ in 0..rounds {
    for at, count in counts {
      _ = @record_batch(u64(at + 1), count)
      offers += Int(@take_next() is not none)
    }
  }

  offers
}

test "scores go past 255, and rank paths whose estimates can't" {
  var paths = RankedSketch(places: 4, block_count: 1024, period: 100_000)
  paths.call(5, times: 300)
  paths.call(2, times: 1000)
  paths.call(3, times: 300)
  paths.call(4, times: 63)
  expect paths.pairs(10) == [(2, 1000), (3, 300), (5, 300)]
  expect paths.hottest(10).all(path => paths.estimate(path.key) == 255)
  expect paths.pairs(2) == [(2, 1000), (3, 300)]
  expect paths.pairs(0) == []
  expect paths.pairs(Int.max_value()) == paths.pairs(10)

  expect paths.score(4) is none
  paths.call(4, times: 1)
  expect paths.score(4) == 64
  expect paths.takes(5) == [2, 3, 5, 4, none]

  paths.call(2, times: 10)
  expect paths.score(2) == 1010 and paths.take_next() is none
}

test "a hot path replaces the last-ranked one only once its estimate is above that score" {
  var paths = RankedSketch(places: 2, block_count: 1024, period: 100_000)
  paths.call(1, times: 100)
  paths.call(2, times: 100)
  expect paths.takes(2) == [1, 2]

  paths.call(3, times: 100)
  expect paths.is_hot(3) and paths.score(3) is none
  paths.call(3, times: 1)
  expect paths.pairs() == [(3, 101), (1, 100)]
  expect paths.take_next() == 3

  paths.call(2, times: 1)
  expect paths.pairs() == [(2, 101), (3, 101)]
  expect paths.takes(2) == [2, none]
}

test "a path at 255 always gets a place, and scores more than the one that it replaces" {
  var paths = RankedSketch(places: 1, block_count: 1024, period: 100_000)
  paths.call(1, times: 1000)
  paths.call(2, times: 254)
  expect paths.pairs() == [(1, 1000)]
  paths.call(2, times: 1)
  expect paths.pairs() == [(2, 1001)]
  paths.call(1, times: 1)
  expect paths.pairs() == [(1, 1002)]
}

test "a halving comes with the next call, and not with a question" {
  var paths = RankedSketch(places: 4, block_count: 1024, period: 1000)
  paths.call(1, times: 701)
  paths.call(2, times: 128)
  paths.call(3, times: 127)
  paths.call(4, times: 44)
  for _ in 0..2 { expect paths.pairs() == [(1, 701), (2, 128), (3, 127)] }

  paths.call(4, times: 1)
  expect paths.pairs() == [(1, 350), (2, 64), (3, 63)]
  expect paths.takes(3) == [1, 2, none]
  paths.call(3, times: 1)
  expect paths.take_next() == 3
}

test "an old favourite's score halves, then falls to its estimate, and then it leaves" {
  var paths = RankedSketch(places: 4, block_count: 1024, period: 1000)
  paths.call(1, times: 1000)
  expect paths.take_next() == 1

  paths.call(2, times: 1)
  expect paths.score(1) == 500
  paths.call(2, times: 1000)
  expect paths.score(1) == 63
  paths.call(2, times: 1000)
  expect paths.score(1) is none and paths.estimate(1) == 31

  paths.call(1, times: 33)
  expect paths.pairs() == [(2, 751), (1, 64)]
  expect paths.takes(3) == [2, 1, none]
}

test "a path that hovers around hot is taken only once" {
  var paths = RankedSketch(places: 4, block_count: 1024, period: 100), taken = List<(u64, Int)>()
  for at in 0..1000 {
    _ = paths.record(if at % 100 < 40 { 1 } else { 2 })
    if paths.take_next() is some(key) { taken.push((key, at + 1)) }
    if at % 100 == 0 { expect not paths.is_hot(1) and not paths.is_hot(2) }
  }

  expect taken == [(2, 174), (1, 234)]
  expect paths.pairs() == [(2, 119), (1, 79)]
}

test "a path that leaves before it's taken is never offered" {
  var paths = RankedSketch(places: 1, block_count: 1024, period: 64)
  paths.call(1, times: 64)
  for key in 100..165 { _ = paths.record(u64(key)) }
  expect paths.pairs() == [] and paths.take_next() is none
}

test "a path that's halved to 63 scores 63, though the call that halves it makes it hot" {
  var paths = RankedSketch(places: 1, block_count: 1024, period: 1000)
  paths.call(1, times: 1000)
  paths.call(2, times: 1)
  paths.finish_period()
  expect paths.score(1) == 500 and paths.estimate(1) == 127
  expect paths.record(1) == 64 and paths.score(1) == 64
}

test "a path that's halved to 31 leaves, though the call that halves it takes it to 32" {
  calls = each(126, 128)
  var paths = RankedSketch(places: 1, block_count: 1024, period: 1000)
  paths.call(1, times: calls)
  paths.finish_period()
  paths.call(2, times: 1)
  paths.finish_period()
  expect paths.record(1) == calls / 4 + 1
  expect paths.score(1) == if calls == 126 { none } else { 33 }
}

test "a shortlist has 1 to 65,536 places" {
  number = each(Int.min_value(), -1, 0, 1, 65_536, 65_537, Int.max_value())
  expect (PlaceCount.of(number) is none) == (number is not 1 | 65_536)
}

test "the largest shortlist starts empty, and lists the smallest key and the largest" {
  var paths = RankedSketch(places: 65_536, block_count: 1024, period: 100_000)
  expect paths.pairs() == [] and paths.score(0) is none and paths.take_next() is none

  paths.call(18_446_744_073_709_551_615, times: 64)
  paths.call(0, times: 64)
  expect paths.pairs() == [(0, 64), (18_446_744_073_709_551_615, 64)]
}

test "a shortlist takes the memory that it reports, which is at most 64 bytes a place" {
  places = each(1, 2, 3, 64, 1000, 32_769, 65_536)
  without = sim.bytes_allocated(() => { _ = Box.of(Sketch(1)) })
  extra = sim.bytes_allocated(() => { _ = Box.of(RankedSketch(places, 1)) }) - without
  reported = RankedSketch(places, 1).byte_size() - Sketch(1).byte_size()
  expect reported <= 64 * places
  expect reported <= extra <= reported + 128
}

test "a batch lists a path by its estimate, and then raises its score by the count" {
  var paths = RankedSketch(places: 4, block_count: 1024, period: 100_000)
  expect paths.record_batch(1, 63) == 63 and paths.pairs() == []
  expect paths.record_batch(1, 7) == 70 and paths.pairs() == [(1, 70)]
  expect paths.record_batch(1, 5000) == 255 and paths.pairs() == [(1, 5070)]
  expect paths.record_batch(2, 200) == 200 and paths.pairs() == [(1, 5070), (2, 200)]
  expect paths.takes(3) == [1, 2, none]

  expect paths.record_batch(2, 6000) == 255 and paths.pairs() == [(2, 6200), (1, 5070)]
  expect paths.take_next() is none
}

test "a batch replaces the last-ranked path by its new estimate" {
  var paths = RankedSketch(places: 2, block_count: 1024, period: 100_000)
  _ = paths.record_batch(1, 100)
  _ = paths.record_batch(2, 120)
  expect paths.takes(2) == [2, 1]

  _ = paths.record_batch(3, 100)
  expect paths.is_hot(3) and paths.score(3) is none
  _ = paths.record_batch(3, 50)
  expect paths.pairs() == [(3, 150), (2, 120)]
  _ = paths.record_batch(1, 30)
  expect paths.pairs() == [(3, 150), (1, 130)]
  expect paths.takes(3) == [3, 1, none]
}

test "the list is halved between the parts of a batch" {
  var paths = RankedSketch(places: 4, block_count: 1024, period: 1000)
  _ = paths.record_batch(1, 200)
  expect paths.take_next() == 1

  _ = paths.record_batch(2, 100)
  _ = paths.record_batch(1, 1000)
  expect paths.pairs() == [(1, 750), (2, 50)] and paths.sketch.calls_left == 700
  expect paths.take_next() is none
  _ = paths.record_batch(2, 14)
  expect paths.score(2) == 64 and paths.take_next() == 2
}

test "a path that leaves at a batch's halving can join again by that batch, and be taken again" {
  var paths = RankedSketch(places: 1, block_count: 1024, period: 100)
  _ = paths.record_batch(1, 100)
  expect paths.take_next() == 1
  _ = paths.record_batch(2, 1)
  paths.finish_period()
  expect paths.record_batch(1, 40) == 65 and paths.pairs() == [(1, 65)]
  expect paths.take_next() == 1
}

// By its estimate alone, it would score 255.
test "a path that joins on a large batch scores all of its calls" {
  earlier = each(0, 1, 63)
  count = each(255, 256, 5000, 1_000_000)
  var paths = RankedSketch(places: 4, block_count: 1024, period: 2_000_000)
  paths.call(2, times: 70)
  paths.call(1, times: earlier)
  expect paths.record_batch(1, count) == 255 and paths.score(1) == earlier + count
}

test "a path that replaces another scores all of its calls, or one more than that path if higher" {
  (count, score) = each((300, 1001), (901, 1001), (902, 1002), (5000, 5100))
  var paths = RankedSketch(places: 1, block_count: 1024, period: 100_000)
  _ = paths.record_batch(1, 1000)
  _ = paths.record_batch(2, 100)
  _ = paths.record_batch(2, count)
  expect paths.pairs() == [(2, u64(score))]
}

test "a path that was replaced at 255 comes back with no less than its calls" {
  var paths = RankedSketch(places: 1, block_count: 1024, period: 100_000)
  _ = paths.record_batch(1, 1000)
  _ = paths.record_batch(2, 2000)
  expect paths.pairs() == [(2, 2000)]

  // Its own 1,000 calls are forgotten, and could have been as many as 2,000.
  _ = paths.record_batch(1, 1500)
  expect paths.pairs() == [(1, 3500)]
}

test "calls from before a halving don't add to the score of a batch that follows it" {
  (count, score) = each((250, 255), (300, 300))
  var paths = RankedSketch(places: 4, block_count: 1024, period: 1000)
  paths.call(1, times: 60)
  paths.finish_period()
  expect paths.record_batch(1, count) == 255 and paths.score(1) == score
}

test "a path that's hot only by collisions isn't listed until it's called" {
  var paths = RankedSketch(places: 4, block_count: 1, period: 100_000)
  _ = paths.record_batch(twin, 64)
  expect paths.estimate(other_twin) == 64 and paths.is_hot(other_twin)
  expect paths.score(other_twin) is none
  expect paths.takes(2) == [twin, none]

  expect paths.record(other_twin) == 65
  expect paths.pairs() == [(other_twin, 65), (twin, 64)]
  expect paths.take_next() == other_twin
}

test "a path that was left out of a list with a free place can have had 63 calls" {
  var paths = RankedSketch(places: 4, block_count: 1, period: 100_000)
  expect paths.record_batch(twin, 1000) == 255
  expect paths.record_batch(other_twin, 500) == 255
  expect paths.pairs() == [(twin, 1000), (other_twin, 563)]
}

test "a path that a batch lists can't have had more calls than the period has" {
  var paths = RankedSketch(places: 4, block_count: 1, period: 1000)
  expect paths.record_batch(twin, 1000) == 255
  expect paths.record_batch(twin, 10) == 137
  expect paths.record_batch(other_twin, 500) == 255
  expect paths.pairs() == [(twin, 510), (other_twin, 510)]
}

test "a path that collisions keep hot stays listed while its score halves to 0" {
  var paths = RankedSketch(places: 4, block_count: 1, period: 1000)
  _ = paths.record_batch(twin, 100)
  expect paths.take_next() == twin

  _ = paths.record_batch(other_twin, 900)
  for _ in 0..8 { _ = paths.record_batch(other_twin, 1000) }
  expect paths.pairs() == [(other_twin, 1995), (twin, 0)]
  expect paths.is_hot(twin) and paths.estimate(twin) == 255
  expect paths.takes(2) == [other_twin, none]
}

test "a take and a question count no call, and leave the size as it was" {
  var paths = RankedSketch(places: 4096)
  expect paths.byte_size() == 2_342_912 and paths.sketch.period == 1_048_576

  _ = paths.record_batch(1, 100)
  expect paths.take_next() == 1
  expect paths.pairs(1) == [(1, 100)]
  expect paths.score(1) == 100 and paths.estimate(1) == 100 and paths.is_hot(1)
  expect paths.sketch.calls_left == 1_048_476 and paths.byte_size() == 2_342_912
}

test "a copy has its own counters, scores and takes" {
  var original = RankedSketch(places: 4, block_count: 1024, period: 100_000)
  _ = original.record_batch(1, 100)
  _ = original.record_batch(2, 70)

  var copied = copy original
  expect copied.take_next() == 1
  _ = copied.record_batch(2, 50)
  expect copied.pairs() == [(2, 120), (1, 100)]
  expect copied.takes(2) == [2, none]

  expect original.pairs() == [(1, 100), (2, 70)] and original.estimate(2) == 70
  expect original.takes(3) == [1, 2, none]
}

test "long loops are offered at every turn, unless the period is as long as their round" {
  (period, offers): (Period?, Int) = each((none, 500), (5_000_000, 5))
  var paths = RankedSketch(places: 4096, period: period)
  expect paths.offers([1_000_000; 5], rounds: 100) == offers
}

test "each loop is offered just once if the period is at least a round" (loops: u8) {
  counts: List<CallCount> =
    List.filled_by(1 + loops % 8, _ => { sim.one_of([64, 65, 1_000_000, 64 + Sim.below(1000)]) })

  period = counts.sum() + sim.one_of([0, 1, Sim.below(1000)])
  var paths = RankedSketch(places: 8, block_count: 64, period: period)
  expect paths.offers(counts, rounds: 20) == counts.size
}

test "however large its batch, a path leaves at its third halving with no call" {
  var paths = RankedSketch(places: 4, block_count: 64, period: 1_000_000)
  _ = paths.record_batch(1, 1_000_000)
  for halvings in 1..=3 {
    _ = paths.record_batch(2, 1_000_000)
    expect (paths.score(1) is none) == (halvings == 3)
  }
}

test "one batch of 64 or more gets a path offered, and a smaller one doesn't" {
  (count, offers) = each((1000, 1000), (64, 1000), (63, 0), (1, 0))
  var paths = RankedSketch(places: 4096)
  expect paths.offers(List.filled(1000, count), rounds: 1) == offers
}

test "a batch of 1 does just what a single call does" {
  var rng = random.new(1), single = RankedSketch(each(1, 3), 1, each(300, 2000))
  var batched = copy single
  for _ in 0..40 {
    key = u64(rng.below(6))
    for _ in 0..rng.below(300) { expect batched.record_batch(key, 1) == single.record(key) }
    expect batched.take_next() == single.take_next()
    expect batched == single
  }
}
