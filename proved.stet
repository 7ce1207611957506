// The laws about a whole run of calls. This file is only here for its proofs, and the package's
// users can't import it.
import ./hotpath { BlockCount, Period, Sketch }

// The exact count of a path's calls, capped at 255 and halved after each full period.
spec fn tally(key: u64, calls: [u64], period: Period) -> Int {
  claim 0 <= result <= 255

  last = calls.last() else return 0
  earlier = calls[..calls.size - 1]
  before = tally(key, earlier, period)
  cooled = if earlier.size % period == 0 { before / 2 } else { before }
  if last == key { min(cooled + 1, 255) } else { cooled }
}

// Recording is the only way to change a sketch, so this makes every sketch that there can be.
pub fn estimate_after(calls: [u64], key: u64, block_count: BlockCount, period: Period) -> u8 {
  claim result >= tally(key, calls, period)

  var sketch = Sketch(block_count, period)
  for at, call in calls {
    invariant sketch.period == period
    invariant sketch.calls_left == if at == 0 { period } else { period - 1 - (at - 1) % period }
    invariant sketch.estimate(key) >= tally(key, calls[..at], period)

    _ = sketch.record(call)
  }

  sketch.estimate(key)
}
