// Compares a real shortlist with the plain one. ranked.tests has an example of each rule.
import random
import sim
import ./checks/plain_shortlist { PlainShortlist }
import ./hotpath { BlockCount, Period, RankedSketch }

// Each path's exact number of calls since the last halving.
type RecentCalls { period: Period, total: Int = 0, of_path: Map<u64, Int> = Map() }

fn RecentCalls.add(edit self, key: u64, count: Int) {
  for _ in 0..count {
    if @total % @period == 0 { @of_path.clear() }
    @total += 1
    @of_path.increment(key)
  }
}

fn RecentCalls.was_halved_in_last(self, count: Int) -> Bool { (@total - 1) % @period < count }

// Gives the same steps to a real shortlist and a plain one, and expects the same answers. In case
// both have the same mistake, it also checks the rules that must always hold by its own records.
type Trial {
  places: PlaceCount,
  paths: RankedSketch,
  model: PlainShortlist,
  recent: RecentCalls,

  // The paths that have been taken in their present stay.
  taken: Set<u64> = Set(),
}

fn Trial.new(places: PlaceCount, block_count: BlockCount, period: Period) -> Trial {
  Trial {
    places,
    paths: RankedSketch(places, block_count, period),
    model: PlainShortlist(places, block_count, period),
    recent: RecentCalls { period },
  }
}

fn Trial.call(edit self, key: u64, times: Int) {
  for _ in 0..times {
    expect @paths.record(key) == @model.record(key)
    expect @paths.score(key) == @model.score(key)
    @recent.add(key, 1)
    @forget_ended_stays()
  }
}

fn Trial.batch(edit self, key: u64, count: CallCount) {
  expect @paths.record_batch(key, count) == @model.record_batch(key, count)
  @recent.add(key, count)
  @forget_ended_stays()

  // The path may have left at a halving, and then joined again.
  if @recent.was_halved_in_last(count) { _ = @taken.swap_remove(key) }
}

fn Trial.forget_ended_stays(edit self) { @taken.retain(key => @paths.score(key) is not none) }

fn Trial.take_paths(edit self, times: Int) {
  for _ in 0..times {
    next = @paths.take_next()
    expect next == @model.take_next()
    if next is some(key) {
      expect @paths.is_hot(key) and not @taken.has(key)
      @taken.add(key)
    }
  }
}

fn Trial.expect_right_list(self) {
  expect @paths.hottest(@places).map(path => (path.key, path.score)) == @model.pairs()
  for key, calls in @recent.of_path { expect not @is_overlooked(key, calls) }
}

fn Trial.is_overlooked(self, key: u64, calls: Int) -> Bool {
  if @paths.score(key) is some(score) { return score < calls }
  listed = @paths.hottest(@places)
  calls >= 64 and (listed.size != @places or listed.any(path => path.score < calls))
}

// A burst's length is often one at which a rule changes.
const edge_lengths: List<CallCount> = [1, 2, 63, 64, 127, 128, 192, 255, 256]

fn try_any_bursts(count: Int, has_batches: Bool) {
  period = sim.one_of([64, 100, 256, 1 + Sim.below(2000), 100_000])
  var trial = Trial(1 + Sim.below(6), sim.one_of([1, 64]), period)
  for _ in 0..count {
    key = sim.one_of([0, u64.max_value(), u64(Sim.below(8))])
    edge = sim.one_of(edge_lengths)
    length = sim.one_of([edge, edge, Sim.below(sim.one_of([101, 300, 701]))])
    if has_batches and length > 0 and Sim.below(4) > 0 {
      trial.batch(key, length)
    } else {
      trial.call(key, times: length)
    }

    trial.take_paths(Sim.below(3))
    trial.expect_right_list()
  }
}

// These are two tests so that each gets a full share of generated runs.
test "it agrees with the plain shortlist on bursts" (count: u8) {
  try_any_bursts(count % 16, has_batches: false)
}

test "it agrees with the plain shortlist on batches among single calls" (count: u8) {
  try_any_bursts(count % 16, has_batches: true)
}

// In a crowded sketch, paths are hot that have hardly been called, and one call can raise several
// estimates.
test "it agrees with the plain shortlist when the sketch is crowded, on calls and on batches" {
  (in_batches, bursts) = each((false, 300), (true, 200))
  var trial = Trial(each(1, 7, 100), 1, each(500, 1500, 10_000)), rng = random.new(1)
  for _ in 0..bursts {
    key = u64(rng.below(if rng.chance(0.5) { 10 } else { 80 }))
    if in_batches {
      trial.batch(key, 1 + rng.below(if rng.chance(0.1) { 600 } else { 60 }))
    } else {
      trial.call(key, times: 1 + rng.below(60))
    }

    trial.take_paths(Int(rng.chance(0.2)))
    trial.expect_right_list()
  }
}
