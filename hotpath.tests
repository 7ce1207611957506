test "a path's calls are counted, and asking counts nothing" {
  var sketch = Sketch()
  expect sketch.estimate(7) == 0
  for calls in 1..=3 { expect sketch.record(7) == calls }
  expect sketch.estimate(7) == 3 and sketch.estimate(7) == 3
  expect sketch.estimate(8) == 0
}

test "an estimate stops at its maximum" {
  key = each(0, 1, u64.max_value())
  var sketch = Sketch(block_count: 3, period: 600)
  for calls in 1..=600 { expect sketch.record(key) == min(calls, 255) }
}

test "a sketch takes 2 MiB unless it's given a size" {
  expect Sketch().byte_size() == 2 * 1024 * 1024
  expect Sketch(block_count: 1).byte_size() == 64
}

test "the default period follows the size" {
  expect Sketch().period == 1_048_576
  expect Sketch(block_count: 10).period == 320
}

test "the call after a full period halves every path, and is then counted in full" {
  var sketch = Sketch(block_count: 8, period: 12)
  for _ in 0..7 { _ = sketch.record(1) }
  for _ in 0..5 { _ = sketch.record(2) }
  expect sketch.estimate(1) == 7 and sketch.estimate(2) == 5
  expect sketch.record(2) == 3
  expect sketch.estimate(1) == 3
}

test "the shortest period halves at every call, and the longest doesn't overflow" {
  var shortest = Sketch(1, period: 1), longest = Sketch(1, period: Int.max_value())
  for calls in 1..=5 {
    expect shortest.record(9) == 1 and longest.record(9) == calls
  }
}

// Real keys are often ids in sequence, aligned addresses, or ids in a word's high half.
test "regular keys are spread evenly over the blocks and the columns" {
  stride = each(u64(1), 16, 4096, 1 << 32, 1 << 48)
  var in_block = [0; 100], in_column = [[0; 16]; 4], patterns = Set<Columns>()
  for n in 0..16_000 {
    place = locate(u64(n) * stride, 100)
    in_block[place.block] += 1
    for row, column in place.columns { in_column[row][column] += 1 }
    patterns.add(place.columns)
  }

  // These limits are about five standard deviations from what a random choice would give.
  expect in_block.all(keys => 97 <= keys <= 223)
  expect in_column.all(row => row.all(keys => 847 <= keys <= 1153))

  // Rows that chose alike would give far fewer than the 14,200 patterns of independent rows.
  expect patterns.size > 14_000
}
