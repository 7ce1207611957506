// The laws about a whole run of calls. This file is only here for its proofs, and the package's
// users can't import it.
import ./block { Row }
import ./hotpath { BlockCount, CallCount, Period, RankedSketch, Sketch, collide }

// The exact count of a path's calls, capped at 255 and halved after each full period.
spec fn tally(key: u64, calls: [u64], period: Period) -> Int {
  claim 0 <= result <= 255

  last = calls.last() else return 0
  earlier = calls[..calls.size - 1]
  before = tally(key, earlier, period)
  cooled = if earlier.size % period == 0 { before / 2 } else { before }
  if last == key { min(cooled + 1, 255) } else { cooled }
}

// Recording is the only way to change a sketch, and a batch is like its calls (see below), so this
// gives every estimate that there can be.
pub fn estimate_after(calls: [u64], key: u64, block_count: BlockCount, period: Period) -> u8 {
  claim result >= tally(key, calls, period)

  var sketch = Sketch(block_count, period)
  for at, call in calls {
    invariant sketch.calls_left == if at == 0 { period } else { period - 1 - (at - 1) % period }
    invariant sketch.estimate(key) >= tally(key, calls[..at], period)

    _ = sketch.record(call)
  }

  sketch.estimate(key)
}

// A sketch that called everything busy would keep the law above. This one says that an estimate is
// exact unless other paths that were called share every one of its counters.
pub fn estimate_with_own_counter(
  calls: [u64],
  key: u64,
  row: Row,
  block_count: BlockCount,
  period: Period,
) -> u8 {
  proved require every call in calls { call == key or not collide(call, key, row, block_count) }

  claim result == tally(key, calls, period)

  var sketch = Sketch(block_count, period)
  for at, call in calls {
    invariant sketch.calls_left == if at == 0 { period } else { period - 1 - (at - 1) % period }
    invariant sketch.estimate(key) == tally(key, calls[..at], period)
    invariant sketch.counter(key, row) == sketch.estimate(key)

    _ = sketch.record(call)
  }

  sketch.estimate(key)
}

// The next three laws are what a machine relies on. They start from any sketch, however crowded.

// A hot path is never missed: it's hot by its 64th call in a period, whatever comes in between.
pub fn is_hot_within_period(take start: Sketch, calls: [u64], key: u64) -> Bool {
  proved require calls.size <= if start.calls_left == 0 { start.period } else { start.calls_left }

  claim if calls.count(call => call == key) >= 64 { result }

  var sketch = start
  for at, call in calls {
    invariant at == 0 or sketch.calls_left >= calls.size - at
    invariant at > 0 or identical(sketch, old start)
    invariant sketch.estimate(key) >= min(calls[..at].count(each => each == key), 255)

    _ = sketch.record(call)
  }

  sketch.is_hot(key)
}

// A busy path doesn't flicker. After 128 calls in one period, it's hot all through the next.
pub fn is_hot_in_next_period(take start: Sketch, busy: [u64], next: [u64], key: u64) -> Bool {
  proved require busy.size == if start.calls_left == 0 { start.period } else { start.calls_left }
  proved require next.size <= start.period

  claim if busy.count(call => call == key) >= 128 { result }

  var sketch = start
  for at, call in busy {
    invariant at == 0 or sketch.calls_left == busy.size - at
    invariant at > 0 or identical(sketch, old start)
    invariant sketch.estimate(key) >= min(busy[..at].count(each => each == key), 255)

    _ = sketch.record(call)
  }

  spec was_busy = sketch.estimate(key) >= 128
  for at, call in next {
    invariant sketch.calls_left == if at == 0 { 0 } else { sketch.period - at }
    invariant if was_busy {
      sketch.estimate(key) >= if at == 0 { 128 } else { 64 }
    }

    _ = sketch.record(call)
  }

  sketch.is_hot(key)
}

// An old favourite cools. If no call reaches one of its counters, it's cold from the second
// halving.
pub fn is_hot_when_abandoned(take start: Sketch, calls: [u64], key: u64, row: Row) -> Bool {
  proved require every call in calls { not collide(call, key, row, start.byte_size() / 64) }

  claim if calls.size > (old start).calls_left + (old start).period { not result }

  spec first = start.calls_left
  spec second = first + start.period
  var sketch = start
  for at, call in calls {
    invariant if at <= first { sketch.calls_left == first - at }
    invariant if first < at <= second { sketch.calls_left == second - at }
    invariant if at > first {
      sketch.counter(key, row) <= if at > second { 63 } else { 127 }
    }

    _ = sketch.record(call)
  }

  sketch.is_hot(key)
}

// The laws about turning hot say nothing if a period is too short for their calls. The default one
// never is: at any size, a path that gets every call turns hot at its 64th, and stays hot.
pub fn is_hot_when_alone(block_count: BlockCount, key: u64, calls: Size) -> Bool {
  claim result == (calls >= 64)

  var sketch = Sketch(block_count)
  for at in 0..calls {
    invariant sketch.estimate(key) >= min(sketch.period - sketch.calls_left, 255)
    invariant min(at, 64) <= sketch.estimate(key) <= at

    _ = sketch.record(key)
  }

  sketch.is_hot(key)
}

// Whether two sketches have the same counters, and the same calls left until their next halving.
spec fn are_alike(one: Sketch, other: Sketch) -> Bool {
  one.byte_size() == other.byte_size()
    and one.period == other.period
    and one.calls_left == other.calls_left
    and every key: u64 {
      every row in 0..4 { one.counter(key, row) == other.counter(key, row) }
    }
}

spec fn one_at_a_time(start: Sketch, key: u64, count: Int) -> Sketch {
  if count <= 0 { return start }
  var sketch = one_at_a_time(start, key, count - 1)
  _ = sketch.record(key)
  sketch
}

// After any run of batches, every estimate and the moment of the next halving are just as if their
// calls had come one at a time. So the laws above hold for batches too.
pub fn batched_and_single(take start: Sketch, batches: [(u64, CallCount)]) -> (Sketch, Sketch) {
  claim every key: u64 { result.0.estimate(key) == result.1.estimate(key) }
  claim are_alike(result.0, result.1)

  var batched = copy start, single = start
  for (key, count) in batches {
    // Equal estimates wouldn't be enough, since a counter that isn't the lowest can matter later.
    invariant are_alike(batched, single)

    spec before = single
    proof batch_is_like_calls(batched, single, key, count)
    _ = batched.record_batch(key, count)
    for done in 0..count {
      invariant identical(single, one_at_a_time(before, key, done))

      _ = single.record(key)
    }
  }

  (batched, single)
}

proof fn batch_is_like_calls(batched: Sketch, single: Sketch, key: u64, count: CallCount) {
  require are_alike(batched, single)

  claim are_alike(batched.after_batch(key, count), one_at_a_time(single, key, count))
  decreases count

  part = min(count, batched.room())
  calls_make_part(single, key, part)
  prove are_alike(batched.after_batch(key, part), one_at_a_time(single, key, part))
  if part < count {
    rest = count - part
    batch_is_like_calls(batched.after_batch(key, part), one_at_a_time(single, key, part), key, rest)
    calls_add_up(single, key, part, rest)
  }
}

proof fn calls_make_part(start: Sketch, key: u64, count: Int) {
  require 1 <= count <= start.room()

  claim one_at_a_time(start, key, count).is_after_part(start, key, count)
  decreases count

  if count > 1 { calls_make_part(start, key, count - 1) }
}

proof fn calls_add_up(start: Sketch, key: u64, first: Int, rest: Int) {
  require first >= 0, rest >= 0

  claim identical(
    one_at_a_time(one_at_a_time(start, key, first), key, rest),
    one_at_a_time(start, key, first + rest),
  )

  decreases rest

  if rest > 0 { calls_add_up(start, key, first, rest - 1) }
}

// A batch of 1 does just what a single call does.
pub fn batch_of_one(take start: Sketch, key: u64) -> ((Sketch, u8), (Sketch, u8)) {
  claim identical(result.0, result.1)

  var batched = copy start, single = start
  (batch_estimate, estimate) = (batched.record_batch(key, 1), single.record(key))
  ((batched, batch_estimate), (single, estimate))
}

// The rest are about a shortlist. They start from any RankedSketch, and cover takes at any moment.
pub type Step = call(u64) | batch(u64, CallCount) | take_next

spec fn Step.call_count(self) -> Int {
  match self {
    :call(_) => 1
    :batch(_, count) => count
    :take_next => 0
  }
}

spec fn Step.calls_of(self, key: u64) -> Int {
  if self is :call(called) | :batch(called, _) and called == key { @call_count() } else { 0 }
}

spec fn calls_of(key: u64, steps: [Step]) -> Int { steps.sum(step => step.calls_of(key)) }

spec fn call_count(steps: [Step]) -> Int { steps.sum(step => step.call_count()) }

// How many calls can come with no halving between them.
spec fn room_in(sketch: Sketch) -> Int {
  if sketch.calls_left == 0 { sketch.period } else { sketch.calls_left }
}

// What a path is owed for some calls since the last halving.
spec fn is_fair(paths: RankedSketch, key: u64, calls: Int) -> Bool {
  if paths.score(key) is some(score) { return score >= calls }
  calls < 64
    or (paths.shortlist.is_full() and every other: u64 {
      if paths.score(other) is some(score) { score >= calls }
    })
}

// A batch that's too large for the period is the batch that fits, and then a batch of the rest. So
// a law about batches that fit covers each part of any batch.
pub fn whole_and_in_parts(
  take start: RankedSketch,
  key: u64,
  count: CallCount,
) -> (RankedSketch, RankedSketch) {
  proved require count > room_in(start.sketch)

  claim identical(result.0, result.1)

  fitting = start.sketch.room()
  var whole = copy start, in_parts = start
  _ = whole.record_batch(key, count)
  _ = in_parts.record_batch(key, fitting)
  _ = in_parts.record_batch(key, count - fitting)
  (whole, in_parts)
}

// A batch of 1 does just what a single call does, on a shortlist too.
pub fn ranked_batch_of_one(
  take start: RankedSketch,
  key: u64,
) -> ((RankedSketch, u8), (RankedSketch, u8)) {
  claim identical(result.0, result.1)

  var batched = copy start, single = start
  (batch_estimate, estimate) = (batched.record_batch(key, 1), single.record(key))
  ((batched, batch_estimate), (single, estimate))
}

// A busy path is never overlooked. Only the first of these calls may bring a halving.
pub fn within_period(take start: RankedSketch, steps: [Step], key: u64) -> RankedSketch {
  proved require call_count(steps) <= room_in(start.sketch)

  claim is_fair(result, key, calls_of(key, steps))

  spec room = room_in(start.sketch)
  var paths = start
  for at, step in steps {
    invariant call_count(steps[..at]) == 0
      or paths.sketch.calls_left == room - call_count(steps[..at])
    invariant call_count(steps[..at]) > 0 or identical(paths.sketch, (old start).sketch)
    invariant 0 <= calls_of(key, steps[..at]) <= call_count(steps[..at])
    invariant paths.estimate(key) >= min(calls_of(key, steps[..at]), 255)
    invariant is_fair(paths, key, calls_of(key, steps[..at]))

    prove call_count(steps[..at + 1]) <= call_count(steps)
    prove call_count(steps[..at + 1]) == call_count(steps[..at]) + step.call_count()
    prove calls_of(key, steps[..at + 1]) == calls_of(key, steps[..at]) + step.calls_of(key)
    spec calls = calls_of(key, steps[..at])
    match step {
      :call(called) => {
        proof part_is_fair(paths, called, 1, key, calls)
        _ = paths.record(called)
      }
      :batch(called, count) => {
        proof part_is_fair(paths, called, count, key, calls)
        _ = paths.record_batch(called, count)
      }
      :take_next => _ = paths.take_next()
    }
  }

  paths
}

// Calls that fit in the period keep a path's due, given its `calls` so far in that period.
proof fn part_is_fair(paths: RankedSketch, called: u64, count: CallCount, key: u64, calls: Int) {
  require count <= room_in(paths.sketch), 0 <= calls <= paths.sketch.period - room_in(paths.sketch)
  require paths.estimate(key) >= min(calls, 255), is_fair(paths, key, calls)

  claim is_fair(
    paths.after_batch(called, count),
    key,
    calls + if called == key { count } else { 0 },
  )
}

// A path is taken at most once in each stay. This counts its takes until it's first off the list.
pub fn takes_in_stay(take start: RankedSketch, steps: [Step], key: u64) -> Int {
  claim result <= 1

  var paths = start, takes = 0
  for step in steps {
    invariant takes == 0 or (takes == 1 and paths.shortlist.get(key)?.is_taken != false)

    if paths.score(key) is none { break }
    match step {
      :call(called) => _ = paths.record(called)
      :batch(called, count) => {
        // A path can leave at a halving and join again in the same batch, which is a new stay. A
        // batch that doesn't fit has to be given as its parts, so that this sees each halving.
        leaves = paths.sketch.calls_left == 0 and paths.estimate(key) / 2 < 32
        if leaves or count > paths.sketch.room() { break }
        _ = paths.record_batch(called, count)
      }
      :take_next => takes += Int(paths.take_next() == key)
    }
  }

  takes
}

// A shortlist never changes an estimate, or when a halving comes.
pub fn side_by_side(take start: RankedSketch, steps: [Step]) -> (Sketch, Sketch) {
  claim identical(result.0, result.1)

  var alone = copy start.sketch, paths = start
  for step in steps {
    match step {
      :call(called) => {
        _ = paths.record(called)
        _ = alone.record(called)
      }
      :batch(called, count) => {
        _ = paths.record_batch(called, count)
        _ = alone.record_batch(called, count)
      }
      :take_next => _ = paths.take_next()
    }
  }

  (paths.sketch, alone)
}
