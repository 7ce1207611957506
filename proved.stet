// The laws about a whole run of calls. This file is only here for its proofs, and the package's
// users can't import it.
import ./block { Row }
import ./hotpath { BlockCount, Period, Sketch, collide }

// The exact count of a path's calls, capped at 255 and halved after each full period.
spec fn tally(key: u64, calls: [u64], period: Period) -> Int {
  claim 0 <= result <= 255

  last = calls.last() else return 0
  earlier = calls[..calls.size - 1]
  before = tally(key, earlier, period)
  cooled = if earlier.size % period == 0 { before / 2 } else { before }
  if last == key { min(cooled + 1, 255) } else { cooled }
}

// Recording is the only way to change a sketch, so this makes every sketch that there can be.
pub fn estimate_after(calls: [u64], key: u64, block_count: BlockCount, period: Period) -> u8 {
  claim result >= tally(key, calls, period)

  var sketch = Sketch(block_count, period)
  for at, call in calls {
    invariant sketch.calls_left == if at == 0 { period } else { period - 1 - (at - 1) % period }
    invariant sketch.estimate(key) >= tally(key, calls[..at], period)

    _ = sketch.record(call)
  }

  sketch.estimate(key)
}

// A sketch that called everything busy would keep the law above. This one says that an estimate is
// exact unless other paths that were called share every one of its counters.
pub fn estimate_with_own_counter(
  calls: [u64],
  key: u64,
  row: Row,
  block_count: BlockCount,
  period: Period,
) -> u8 {
  proved require every call in calls { call == key or not collide(call, key, row, block_count) }

  claim result == tally(key, calls, period)

  var sketch = Sketch(block_count, period)
  for at, call in calls {
    invariant sketch.calls_left == if at == 0 { period } else { period - 1 - (at - 1) % period }
    invariant sketch.estimate(key) == tally(key, calls[..at], period)
    invariant sketch.counter(key, row) == sketch.estimate(key)

    _ = sketch.record(call)
  }

  sketch.estimate(key)
}
