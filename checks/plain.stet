// A slow sketch in the spec's words, with no vectors, no cache and one list of counters. It takes
// nothing from the real one, so it also notices if a key's counters move. Keep the two apart.
import splitmix

pub type PlainSketch { block_count: Int, period: Int, calls: Int, counters: List<u8> }

pub fn PlainSketch.new(block_count: Int, period: Int) -> PlainSketch {
  PlainSketch { block_count, period, calls: 0, counters: List.filled(64 * block_count, 0) }
}

pub fn block_of(key: u64, block_count: Int) -> Int {
  Int(splitmix.mix(key).mul_high(u64(block_count)))
}

fn spot(block: Int, row: Int, column: Int) -> Int { 64 * block + 16 * row + column }

pub fn PlainSketch.counter(self, block: Int, row: Int, column: Int) -> u8 {
  @counters[spot(block, row, column)]
}

fn PlainSketch.spots(self, key: u64) -> [Int; 4] {
  hash = splitmix.mix(key)
  block = block_of(key, @block_count)
  var spots = [0; 4]
  for row in 0..4 { spots[row] = spot(block, row, Int((hash >> (4 * row)) % 16)) }
  spots
}

pub fn PlainSketch.estimate(self, key: u64) -> u8 {
  var lowest: u8 = 255
  for at in @spots(key) { lowest = min(lowest, @counters[at]) }
  lowest
}

pub fn PlainSketch.record(edit self, key: u64) -> u8 {
  if @calls % @period == 0 {
    for edit counter in @counters { counter /= 2 }
  }

  @calls += 1
  lowest = @estimate(key)
  for at in @spots(key) {
    if @counters[at] == lowest and lowest < 255 { @counters[at] = lowest + 1 }
  }

  @estimate(key)
}

// A batch counts as that many calls.
pub fn PlainSketch.record_batch(edit self, key: u64, count: Int) -> u8 {
  for _ in 0..count { _ = @record(key) }
  @estimate(key)
}
