part of proved

// The laws that say what a batch is the same as, with a shortlist and without.

// Whether two sketches have the same counters, and the same calls left until their next halving.
spec fn are_alike(one: Sketch, other: Sketch) -> Bool {
  one.byte_size() == other.byte_size()
    and one.period == other.period
    and one.calls_left == other.calls_left
    and every key: u64 {
      every row in 0..4 { one.counter(key, row) == other.counter(key, row) }
    }
}

spec fn one_at_a_time(start: Sketch, key: u64, count: Int) -> Sketch {
  if count <= 0 { return start }
  var sketch = one_at_a_time(start, key, count - 1)
  _ = sketch.record(key)
  sketch
}

// After any run of batches, every estimate and the moment of the next halving are just as if their
// calls had come one at a time. So the laws in calls.stet hold for batches too.
pub fn batches_are_like_calls(take start: Sketch, batches: [(u64, CallCount)]) -> (Sketch, Sketch) {
  claim every key: u64 { result.0.estimate(key) == result.1.estimate(key) }
  claim are_alike(result.0, result.1)

  var batched = copy start, single = start
  for (key, count) in batches {
    // Equal estimates wouldn't be enough, since a counter that isn't the lowest can matter later.
    invariant are_alike(batched, single)

    spec before = single
    proof one_batch_is_like_calls(batched, single, key, count)
    _ = batched.record_batch(key, count)
    for done in 0..count {
      invariant identical(single, one_at_a_time(before, key, done))

      _ = single.record(key)
    }
  }

  (batched, single)
}

proof fn one_batch_is_like_calls(batched: Sketch, single: Sketch, key: u64, count: CallCount) {
  require are_alike(batched, single)

  claim are_alike(batched.after_batch(key, count), one_at_a_time(single, key, count))
  decreases count

  part = min(count, batched.room())
  calls_make_part(single, key, part)
  prove are_alike(batched.after_batch(key, part), one_at_a_time(single, key, part))
  if part < count {
    rest = count - part
    one_batch_is_like_calls(
      batched.after_batch(key, part),
      one_at_a_time(single, key, part),
      key,
      rest,
    )
    calls_add_up(single, key, part, rest)
  }
}

proof fn calls_make_part(start: Sketch, key: u64, count: Int) {
  require 1 <= count <= start.room()

  claim one_at_a_time(start, key, count).is_after_part(start, key, count)
  decreases count

  if count > 1 { calls_make_part(start, key, count - 1) }
}

proof fn calls_add_up(start: Sketch, key: u64, first: Int, rest: Int) {
  require first >= 0, rest >= 0

  claim identical(
    one_at_a_time(one_at_a_time(start, key, first), key, rest),
    one_at_a_time(start, key, first + rest),
  )

  decreases rest

  if rest > 0 { calls_add_up(start, key, first, rest - 1) }
}

// A batch of 1 does just what a single call does.
pub fn batch_of_one_is_a_call(take start: Sketch, key: u64) -> ((Sketch, u8), (Sketch, u8)) {
  claim identical(result.0, result.1)

  var batched = copy start, single = start
  (batch_estimate, estimate) = (batched.record_batch(key, 1), single.record(key))
  ((batched, batch_estimate), (single, estimate))
}

// On a shortlist, a batch that's too large for the period is the batch that fits, and then a batch
// of the rest. So a law about batches that fit covers each part of any batch.
pub fn large_batch_is_its_parts(
  take start: RankedSketch,
  key: u64,
  count: CallCount,
) -> (RankedSketch, RankedSketch) {
  proved require count > room_in(start.sketch)

  claim identical(result.0, result.1)

  fitting = start.sketch.room()
  var whole = copy start, in_parts = start
  _ = whole.record_batch(key, count)
  _ = in_parts.record_batch(key, fitting)
  _ = in_parts.record_batch(key, count - fitting)
  (whole, in_parts)
}

// A batch of 1 does just what a single call does, on a shortlist too.
pub fn ranked_batch_of_one_is_a_call(
  take start: RankedSketch,
  key: u64,
) -> ((RankedSketch, u8), (RankedSketch, u8)) {
  claim identical(result.0, result.1)

  var batched = copy start, single = start
  (batch_estimate, estimate) = (batched.record_batch(key, 1), single.record(key))
  ((batched, batch_estimate), (single, estimate))
}
