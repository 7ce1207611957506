part of proved

// The laws about a shortlist. They start from any RankedSketch, and cover takes at any moment.

// One thing that a machine can do to a RankedSketch.
pub type Step = call(u64) | batch(u64, CallCount) | take_next

spec fn Step.call_count(self) -> Int {
  match self {
    :call(_) => 1
    :batch(_, count) => count
    :take_next => 0
  }
}

spec fn Step.calls_of(self, key: u64) -> Int {
  if self is :call(called) | :batch(called, _) and called == key { @call_count() } else { 0 }
}

spec fn calls_of(key: u64, steps: [Step]) -> Int { steps.sum(step => step.calls_of(key)) }

spec fn call_count(steps: [Step]) -> Int { steps.sum(step => step.call_count()) }

// Whether a path with some calls since the last halving is overlooked. That's so if it scores less
// than those, or has had 64 or more and is left out of a list with a free place or a lower score.
spec fn is_overlooked(paths: RankedSketch, key: u64, calls: Int) -> Bool {
  if paths.score(key) is some(score) { return score < calls }
  calls >= 64
    and (not paths.shortlist.is_full()
      or any other: u64 { paths.score(other) is some(score) and score < calls })
}

// A busy path is never overlooked. Only the first of these calls may bring a halving.
pub fn never_overlooked(take start: RankedSketch, steps: [Step], key: u64) -> RankedSketch {
  proved require call_count(steps) <= room_in(start.sketch)

  claim not is_overlooked(result, key, calls_of(key, steps))

  spec room = room_in(start.sketch)
  var paths = start
  for at, step in steps {
    invariant call_count(steps[..at]) == 0
      or paths.sketch.calls_left == room - call_count(steps[..at])
    invariant call_count(steps[..at]) > 0 or identical(paths.sketch, (old start).sketch)
    invariant 0 <= calls_of(key, steps[..at]) <= call_count(steps[..at])
    invariant paths.estimate(key) >= min(calls_of(key, steps[..at]), 255)
    invariant not is_overlooked(paths, key, calls_of(key, steps[..at]))

    prove call_count(steps[..at + 1]) <= call_count(steps)
    prove call_count(steps[..at + 1]) == call_count(steps[..at]) + step.call_count()
    prove calls_of(key, steps[..at + 1]) == calls_of(key, steps[..at]) + step.calls_of(key)
    spec calls = calls_of(key, steps[..at])
    match step {
      :call(called) => {
        proof part_does_not_overlook(paths, called, 1, key, calls)
        _ = paths.record(called)
      }
      :batch(called, count) => {
        proof part_does_not_overlook(paths, called, count, key, calls)
        _ = paths.record_batch(called, count)
      }
      :take_next => _ = paths.take_next()
    }
  }

  paths
}

// Calls that fit in the period don't leave a path overlooked, given its `calls` so far in that
// period.
proof fn part_does_not_overlook(
  paths: RankedSketch,
  called: u64,
  count: CallCount,
  key: u64,
  calls: Int,
) {
  require count <= room_in(paths.sketch), 0 <= calls <= paths.sketch.period - room_in(paths.sketch)
  require paths.estimate(key) >= min(calls, 255), not is_overlooked(paths, key, calls)

  claim not is_overlooked(
    paths.after_batch(called, count),
    key,
    calls + if called == key { count } else { 0 },
  )
}

// A path is taken at most once in each stay. This counts its takes until it's first off the list.
pub fn taken_once_per_stay(take start: RankedSketch, steps: [Step], key: u64) -> Int {
  claim result <= 1

  var paths = start, takes = 0
  for step in steps {
    invariant takes == 0 or (takes == 1 and paths.shortlist.get(key)?.is_taken != false)

    if paths.score(key) is none { break }
    match step {
      :call(called) => _ = paths.record(called)
      :batch(called, count) => {
        // A path can leave at a halving and join again in the same batch, which is a new stay. A
        // batch that doesn't fit has to be given as its parts, so that this sees each halving.
        leaves = paths.sketch.calls_left == 0 and paths.estimate(key) / 2 < 32
        if leaves or count > paths.sketch.room() { break }
        _ = paths.record_batch(called, count)
      }
      :take_next => takes += Int(paths.take_next() == key)
    }
  }

  takes
}

// A shortlist never changes an estimate, or when a halving comes.
pub fn shortlist_changes_no_estimate(take start: RankedSketch, steps: [Step]) -> (Sketch, Sketch) {
  claim identical(result.0, result.1)

  var alone = copy start.sketch, paths = start
  for step in steps {
    match step {
      :call(called) => {
        _ = paths.record(called)
        _ = alone.record(called)
      }
      :batch(called, count) => {
        _ = paths.record_batch(called, count)
        _ = alone.record_batch(called, count)
      }
      :take_next => _ = paths.take_next()
    }
  }

  (paths.sketch, alone)
}
