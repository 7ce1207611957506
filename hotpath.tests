import random
import sim
import ./checks/plain { PlainSketch }

test "a path's calls are counted, and asking counts nothing" {
  var sketch = Sketch()
  expect sketch.estimate(7) == 0
  for calls in 1..=3 { expect sketch.record(7) == calls }
  expect sketch.estimate(7) == 3 and sketch.estimate(7) == 3
  expect sketch.estimate(8) == 0
}

test "an estimate stops at its maximum" {
  key = each(0, 1, u64.max_value())
  var sketch = Sketch(block_count: 3, period: 600)
  for calls in 1..=600 { expect sketch.record(key) == min(calls, 255) }
}

test "a sketch takes 2 MiB unless it's given a size" {
  expect Sketch().byte_size() == 2 * 1024 * 1024
  expect Sketch(block_count: 1).byte_size() == 64
}

// No claim can see how a value is laid out, so these tests count what the heap is asked for.
fn heap_bytes(block_count: BlockCount) -> Int {
  sim.bytes_allocated(() => { _ = Sketch(block_count) })
}

test "a default sketch really takes 2 MiB, and 8 KiB for its cache" {
  expect sim.bytes_allocated(() => { _ = Sketch() }) == 2 * 1024 * 1024 + 8 * 1024
}

test "a sketch takes the memory that it reports, and a cache of at most 8 KiB" {
  block_count = each(1, 2, 31, 32, 63, 64, 1000, 32_767, 32_768, 32_769, 32_800, 65_536, 200_000)
  reported = Sketch(block_count).byte_size()
  extra = heap_bytes(block_count) - reported
  expect 0 <= extra <= 8 * 1024
  expect extra <= max(reported / 256, 8)
}

test "a few small sizes also have spare blocks, of at most 320 bytes" {
  block_count = each(1..32)
  expect heap_bytes(block_count) <= Sketch(block_count).byte_size() + 8 + 320
}

// An array that was stored in the record itself wouldn't show on the heap, unless it's boxed.
test "a sketch's own fields take at most 128 bytes" {
  expect sim.bytes_allocated(() => { _ = Box.of(Sketch(1)) }) - heap_bytes(1) <= 128
}

test "the default period follows the size, down to 128 calls" {
  expect Sketch().period == 1_048_576
  expect Sketch(block_count: 10).period == 320
  expect Sketch(block_count: each(1..=4)).period == 128
}

test "a size or a period below 1 is refused" {
  number = each(Int.min_value(), -1, 0, 1)
  expect (BlockCount.of(number) is none) == (number < 1)
  expect (Period.of(number) is none) == (number < 1)
}

test "the call after a full period halves every path, and is then counted in full" {
  var sketch = Sketch(block_count: 8, period: 12)
  for _ in 0..7 { _ = sketch.record(1) }
  for _ in 0..5 { _ = sketch.record(2) }
  expect sketch.estimate(1) == 7 and sketch.estimate(2) == 5
  expect sketch.record(2) == 3
  expect sketch.estimate(1) == 3
}

test "paths at the maximum cool at a halving, and stay cooled when another reaches it" {
  var sketch = Sketch(block_count: 256, period: 900)
  for key in 0..3 {
    for _ in 0..300 { _ = sketch.record(u64(key)) }
  }

  for _ in 0..300 { _ = sketch.record(3) }
  for key in 0..3 { expect sketch.record(u64(key)) == 128 }
}

// A cache that stayed empty would change no answer, so nothing else would notice.
test "a path is cached from the call that takes it to the maximum until the next halving" {
  var sketch = Sketch(block_count: 64, period: 300)
  for calls in 1..=301 {
    _ = sketch.record(7)
    expect sketch.saturated.has(7) == (255 <= calls <= 300)
  }
}

test "the shortest period halves at every call, and the longest doesn't overflow" {
  var shortest = Sketch(1, period: 1), longest = Sketch(1, period: Int.max_value())
  for calls in 1..=5 {
    expect shortest.record(9) == 1 and longest.record(9) == calls
  }
}

test "a path turns hot at its 64th call" {
  var sketch = Sketch()
  for calls in 1..=100 {
    _ = sketch.record(7)
    expect sketch.is_hot(7) == (calls >= 64)
  }
}

test "a path that gets every call is hot, even in a sketch of one block" {
  var sketch = Sketch(block_count: 1)
  for _ in 0..1000 { _ = sketch.record(7) }
  expect sketch.is_hot(7)
}

test "a chosen period is kept, even if it's too short for any path to turn hot" {
  period = each(1, 32, 33)
  var sketch = Sketch(8, period), highest: u8 = 0
  for _ in 0..1000 { highest = max(highest, sketch.record(7)) }
  expect highest == 2 * period - 1
}

test "an old favourite is hot through one halving and cold after two, and then is forgotten" {
  var sketch = Sketch(block_count: 8, period: 300)
  for _ in 0..300 { _ = sketch.record(1) }
  for estimate in [127, 63, 31, 15, 7, 3, 1, 0] {
    for _ in 0..300 { _ = sketch.record(2) }
    expect sketch.estimate(1) == estimate and sketch.is_hot(1) == (estimate == 127)
    expect sketch.is_hot(2)
  }
}

// Real keys are often ids in sequence, aligned addresses, or ids in a word's high half.
test "regular keys are spread evenly over the blocks and the columns" {
  stride = each(u64(1), 16, 4096, 1 << 32, 1 << 48)
  var in_block = [0; 100], in_column = [[0; 16]; 4], patterns = Set<Columns>()
  for n in 0..16_000 {
    location = locate(u64(n) * stride, 100)
    in_block[location.block] += 1
    for row in 0..4 { in_column[row][location.columns.in_row(row)] += 1 }
    patterns.add(location.columns)
  }

  // These limits are about five standard deviations from what a random choice would give.
  expect in_block.all(keys => 97 <= keys <= 223)
  expect in_column.all(row => row.all(keys => 847 <= keys <= 1153))

  // Rows that chose alike would give far fewer than the 14,200 patterns of independent rows.
  expect patterns.size > 14_000
}

// Runs the calls through a real sketch, a plain one and an exact tally.
fn expect_same_as_model(block_count: BlockCount, period: Period, calls: [u64]) {
  var sketch = Sketch(block_count, period), model = PlainSketch(block_count, period)
  var tallies = Map<u64, Int>()
  for at, key in calls {
    if at % period == 0 {
      for _, edit tally in tallies { tally /= 2 }
    }

    tallies[key] = min((tallies.get(key) else 0) + 1, 255)
    expect sketch.record(key) == model.record(key)
  }

  for key, tally in tallies {
    expect sketch.estimate(key) == model.estimate(key)
    expect sketch.estimate(key) >= tally
  }

  expect_same_counters(sketch, model)
}

// This includes the counters that no call should have touched.
fn expect_same_counters(sketch: Sketch, model: PlainSketch) {
  for at in 0..sketch.blocks.size {
    line = sketch.blocks.at(at)
    for row in 0..4 {
      for column in 0..16 {
        expect line.counter(row, column) == model.counter(at, row, column)
      }
    }
  }
}

type FewBlocks = Int where 1 <= it <= 3

test "it agrees with the plain sketch" (block_count: FewBlocks, period: Period, calls: List<u64>) {
  expect_same_as_model(block_count, period, calls)
}

// Generated lists are too short to crowd a block or fill a counter.
test "it agrees with the plain sketch when crowded, and when counters are full" {
  var rng = random.new(1)
  calls = List.filled_by(8_000, _ => u64(rng.below(if rng.chance(0.5) { 4 } else { 300 })))
  expect_same_as_model(each(1, 5), each(7, 100, 3_000, 8_000), calls)
}

// A machine's calls come in bursts, which can fill a counter and run across a halving.
fn any_bursts(count: Int) -> List<u64> {
  var calls = List<u64>()
  for _ in 0..count {
    key = sim.one_of([0, u64.max_value(), u64(Sim.below(4)), 0x7f00_0000 + 16 * u64(Sim.below(99))])
    calls.grow_by(sim.one_of([1, 2, 127, 254, 255, 256, Sim.below(300)]), key)
  }

  calls
}

test "it agrees with the plain sketch on bursts" (count: u8) {
  block_count = sim.one_of([1, 2, 3, 64, 128])  // The last two can cache several keys at once.
  period = sim.one_of([254, 255, 256, 1 + Sim.below(2000)])
  expect_same_as_model(block_count, period, any_bursts(count % 12))
}

test "it agrees with the plain sketch at the default size, where the blocks are in two lists" {
  keys = List.filled_by(20_000, n => u64(n)).filter(key => locate(key, 32_768).block >= 32_600)
  expect keys.any(key => locate(key, 32_768).block < 32_704)
  expect keys.any(key => locate(key, 32_768).block >= 32_704)

  var rng = random.new(1)
  calls = List.filled_by(2_000, _ => keys[rng.below(keys.size)])
  expect_same_as_model(32_768, 700, calls)
}

test "a batch raises an estimate by its count, up to the maximum" {
  var sketch = Sketch(block_count: 1024, period: 100_000)
  expect sketch.record_batch(1, 63) == 63
  expect sketch.record_batch(1, 1) == 64
  expect sketch.record_batch(1, 190) == 254
  expect sketch.record_batch(1, 2) == 255
  expect sketch.record_batch(2, 256) == 255
  expect sketch.record_batch(3, 65_536) == 255
  expect sketch.calls_left == 33_952
}

test "a halving that's due comes first, and a batch that doesn't fit is counted in parts" {
  var sketch = Sketch(block_count: 1024, period: 100)
  expect sketch.record_batch(1, 100) == 100 and sketch.calls_left == 0
  expect sketch.record_batch(2, 10) == 10 and sketch.calls_left == 90
  expect sketch.estimate(1) == 50
  expect sketch.record_batch(2, 250) == 135 and sketch.calls_left == 40
  expect sketch.estimate(1) == 12
}

test "a batch has 1 to 1,000,000 calls" {
  number = each(Int.min_value(), -1, 0, 1, 1_000_000, 1_000_001, Int.max_value())
  expect (CallCount.of(number) is none) == (number is not 1 | 1_000_000)
}

test "the largest batch runs through a thousand periods, and leaves the last halving due" {
  var sketch = Sketch(block_count: 1024, period: 1000)
  expect sketch.record_batch(1, 1_000_000) == 255 and sketch.calls_left == 0
  expect sketch.record(1) == 128
}

test "a batch is halved at every call in the shortest period, and never in the longest" {
  var shortest = Sketch(1024, period: 1), longest = Sketch(1024, period: Int.max_value())
  expect shortest.record_batch(1, 1000) == 1
  expect longest.record_batch(1, 1_000_000) == 255
  expect longest.calls_left == Int.max_value() - 1_000_000
}

// With one block, most of these keys share counters.
test "batches leave every counter as the plain sketch's single calls do" (count: u8) {
  block_count = sim.one_of([1, 1, 2, 64])
  period = sim.one_of([7, 254, 255, 256, 1 + Sim.below(2000)])
  var sketch = Sketch(block_count, period), model = PlainSketch(block_count, period), total = 0
  for _ in 0..count % 24 {
    key = sim.one_of([0, u64.max_value(), u64(Sim.below(30))])
    near_the_end = max(sketch.calls_left + Sim.below(3) - 1, 1)
    calls = sim.one_of([1, 2, 1 + Sim.below(60), 254, 255, 256, 257, near_the_end])
    expect sketch.record_batch(key, calls) == model.record_batch(key, calls)

    total += calls
    expect sketch.calls_left == (-total).floor_mod(period)
  }

  expect_same_counters(sketch, model)
}
