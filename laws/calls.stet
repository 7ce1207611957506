part of proved

// The laws about single calls. One that takes `start` holds from any sketch, however crowded.

// The exact count of a path's calls, capped at 255 and halved after each full period.
spec fn tally(key: u64, calls: [u64], period: Period) -> Int {
  claim 0 <= result <= 255

  last = calls.last() else return 0
  earlier = calls[..calls.size - 1]
  before = tally(key, earlier, period)
  cooled = if earlier.size % period == 0 { before / 2 } else { before }
  if last == key { min(cooled + 1, 255) } else { cooled }
}

// An estimate is never below the tally. Recording is the only way to change a sketch, so with
// `batches_are_like_calls`, this covers every estimate that there can be.
pub fn never_below_tally(calls: [u64], key: u64, block_count: BlockCount, period: Period) -> u8 {
  claim result >= tally(key, calls, period)

  var sketch = Sketch(block_count, period)
  for at, call in calls {
    invariant sketch.calls_left == if at == 0 { period } else { period - 1 - (at - 1) % period }
    invariant sketch.estimate(key) >= tally(key, calls[..at], period)

    _ = sketch.record(call)
  }

  sketch.estimate(key)
}

// An estimate is exact unless other paths that were called share every one of its counters. A
// sketch that called everything busy would keep `never_below_tally`, but not this.
pub fn exact_with_own_counter(
  calls: [u64],
  key: u64,
  row: Row,
  block_count: BlockCount,
  period: Period,
) -> u8 {
  proved require every call in calls { call == key or not collide(call, key, row, block_count) }

  claim result == tally(key, calls, period)

  var sketch = Sketch(block_count, period)
  for at, call in calls {
    invariant sketch.calls_left == if at == 0 { period } else { period - 1 - (at - 1) % period }
    invariant sketch.estimate(key) == tally(key, calls[..at], period)
    invariant sketch.counter(key, row) == sketch.estimate(key)

    _ = sketch.record(call)
  }

  sketch.estimate(key)
}

// A hot path is never missed: it's hot by its 64th call in a period, whatever comes in between.
pub fn hot_by_64th_call(take start: Sketch, calls: [u64], key: u64) -> Bool {
  proved require calls.size <= if start.calls_left == 0 { start.period } else { start.calls_left }

  claim if calls.count(call => call == key) >= 64 { result }

  var sketch = start
  for at, call in calls {
    invariant at == 0 or sketch.calls_left >= calls.size - at
    invariant at > 0 or identical(sketch, old start)
    invariant sketch.estimate(key) >= min(calls[..at].count(each => each == key), 255)

    _ = sketch.record(call)
  }

  sketch.is_hot(key)
}

// A busy path doesn't flicker. After 128 calls in one period, it's hot all through the next.
pub fn hot_through_next_period(take start: Sketch, busy: [u64], next: [u64], key: u64) -> Bool {
  proved require busy.size == if start.calls_left == 0 { start.period } else { start.calls_left }
  proved require next.size <= start.period

  claim if busy.count(call => call == key) >= 128 { result }

  var sketch = start
  for at, call in busy {
    invariant at == 0 or sketch.calls_left == busy.size - at
    invariant at > 0 or identical(sketch, old start)
    invariant sketch.estimate(key) >= min(busy[..at].count(each => each == key), 255)

    _ = sketch.record(call)
  }

  spec was_busy = sketch.estimate(key) >= 128
  for at, call in next {
    invariant sketch.calls_left == if at == 0 { 0 } else { sketch.period - at }
    invariant if was_busy {
      sketch.estimate(key) >= if at == 0 { 128 } else { 64 }
    }

    _ = sketch.record(call)
  }

  sketch.is_hot(key)
}

// An old favourite cools. If no call reaches one of its counters, it's cold from the second
// halving.
pub fn cold_after_two_halvings(take start: Sketch, calls: [u64], key: u64, row: Row) -> Bool {
  proved require every call in calls { not collide(call, key, row, start.byte_size() / 64) }

  claim if calls.size > (old start).calls_left + (old start).period { not result }

  spec first = start.calls_left
  spec second = first + start.period
  var sketch = start
  for at, call in calls {
    invariant if at <= first { sketch.calls_left == first - at }
    invariant if first < at <= second { sketch.calls_left == second - at }
    invariant if at > first {
      sketch.counter(key, row) <= if at > second { 63 } else { 127 }
    }

    _ = sketch.record(call)
  }

  sketch.is_hot(key)
}

// With the default period, at any size, a path that gets every call turns hot at its 64th, and
// stays hot. `hot_by_64th_call` says nothing if a period is too short for 64 calls.
pub fn hot_with_default_period(block_count: BlockCount, key: u64, calls: Size) -> Bool {
  claim result == (calls >= 64)

  var sketch = Sketch(block_count)
  for at in 0..calls {
    invariant sketch.estimate(key) >= min(sketch.period - sketch.calls_left, 255)
    invariant min(at, 64) <= sketch.estimate(key) <= at

    _ = sketch.record(key)
  }

  sketch.is_hot(key)
}
