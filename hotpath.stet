// Tells a virtual machine which call paths are hot right now, in memory that's fixed at creation.
//
// This is a count-min sketch. A path's key is hashed to one block, the size of a cache line, and
// to four counters in it. The lowest of those is the path's estimate. Once in each period all
// counters are halved, so that paths that are no longer called cool down.
//
// A `Sketch` gives estimates. A `RankedSketch` also keeps a shortlist of the paths to optimise.

pub module

must not panic

import splitmix
import ./block { Columns, Row }
import ./blocks { Blocks }
import ./ranked
import ./saturated { Saturated }

// An estimate stops here.
pub const max_estimate: u8 = block.max_count

// A path is hot from this estimate up. It's low enough that a path at the maximum is still hot
// after one halving, so the busiest paths don't flicker, and high enough that it's cold after two.
pub const hot_estimate: u8 = 64

// A default sketch has this many blocks. They take 2 MiB, which is enough for a million paths.
pub const default_block_count = 32_768

// A sketch's size, in blocks of 64 bytes.
pub type BlockCount = Size where it >= 1

// The number of calls from one halving to the next.
pub type Period = Int where it >= 1

// The number of calls in a batch.
pub type CallCount = Int where 1 <= it <= 1_000_000

// The shortlist's public types follow. Keep `PlaceCount` and `ScoredPath` declared in this file. A
// wrapper for another language can't export a type from a private module, even through an alias.

// A sketch that also keeps a shortlist of its hottest paths. Its methods are in ranked.stet.
pub type RankedSketch = ranked.RankedSketch

// A shortlist's size, from 1 to 65,536.
pub type PlaceCount = Int where 1 <= it <= max_place_count

internal const max_place_count = 65_536

// A listed path's key and score.
pub data ScoredPath { key: u64, score: u64 }

// Estimates each path's recent calls.
pub type Sketch {
  blocks: Blocks,
  saturated: Saturated,
  pub readonly period: Period,

  // The calls that this period still has room for. At 0, the next call begins with a halving.
  pub readonly calls_left: Int,
} where 0 <= calls_left <= period
  // The cache is never stale.
  claim every key: u64 {
    if @saturated.has(key) { @estimate(key) == 255 }
  }
  // It takes at most 8 KiB. It's also at most 0.4% of the counters, unless it's a single slot.
  claim @saturated.byte_size() <= 8192
  claim @saturated.byte_size() <= max(@byte_size() / 256, 8)
  // The memory is fixed at creation, whatever methods are added later.
  claim every method {
    @blocks.size == old @blocks.size and @saturated.byte_size() == (old @saturated).byte_size()
  }
  // Nor can a new method make a hot path be missed, by cooling it or by ending a period early.
  // The two that count several calls have exact claims of their own.
  claim every method except [record_batch, record_part] {
    halves = old @calls_left == 0
    is_one_call = @calls_left == if halves { @period - 1 } else { old @calls_left - 1 }
    @period == old @period and is_one_call and every key: u64 {
      earlier = (old self).estimate(key)
      @estimate(key) >= if halves { earlier / 2 } else { earlier }
    }
  }

// Makes an empty sketch. The default period grows with the size, since a small sketch that was
// seldom halved would fill up, and every path would look busy. At the default size it's 1,048,576
// calls.
//
// If this isn't inlined, the benchmark's loop keeps less in registers and is about 8% slower.
pub inline fn Sketch.new(
  block_count: BlockCount = default_block_count,
  period: Period? = none,
) -> Sketch {
  claim never panics
  claim terminates
  claim result.byte_size() == 64 * block_count
  claim result.period == (period else max(32 * block_count, 128))
  claim result.calls_left == result.period
  claim every key: u64 { result.estimate(key) == 0 }

  calls = period else max(32 * block_count, min_default_period)
  Sketch {
    blocks: Blocks(block_count),
    saturated: Saturated((block_count / blocks_per_slot).clamp(1, max_slot_count)),
    period: calls,
    calls_left: calls,
  }
}

// Counts one call of a path, and returns the path's new estimate.
pub inline fn Sketch.record(edit self, key: u64) -> u8 {
  claim never panics
  claim never allocates
  claim never frees
  claim terminates

  // After any halving, the estimate rises by one, up to 255, and only the path's counters change.
  claim @is_after_part(old self, key, 1) and result == @estimate(key)

  // That rule only sees the counters that some path has. This one covers every byte of every block.
  claim @is_after_call_in_every_byte(old self, key)

  @record_part(key, 1)
}

// Counts several calls of a path, just as if they came one at a time, and returns the path's new
// estimate. Apart from any halvings, it takes about as long as one call.
pub fn Sketch.record_batch(edit self, key: u64, count: CallCount) -> u8 {
  claim never panics
  claim never allocates
  claim never frees
  claim terminates
  claim identical(self, (old self).after_batch(key, count)) and result == @estimate(key)

  var left = count
  while left > @room() {
    invariant identical(@after_batch(key, left), (old self).after_batch(key, count))
    decreases left

    part = @room()
    _ = @record_part(key, part)
    left -= part
  }

  @record_part(key, left)
}

// Returns a path's estimate, without counting a call.
pub fn Sketch.estimate(self, key: u64) -> u8 {
  claim never panics
  claim never allocates
  claim terminates

  // It's the lowest of the path's four counters. Don't say this with `every` and `any`. That's
  // proved here, but not in the release of a program that uses a shortlist (test/users.sh).
  claim result
    == min(min(@counter(key, 0), @counter(key, 1)), min(@counter(key, 2), @counter(key, 3)))

  location = locate(key, @blocks.size)
  @blocks.at(location.block).lowest(location.columns)
}

// Says whether a path is hot, without counting a call. After `record`, compare its result with
// `hot_estimate` instead, which saves hashing the key again.
pub fn Sketch.is_hot(self, key: u64) -> Bool {
  claim never panics
  claim never allocates
  claim terminates
  claim result == (@estimate(key) >= 64)

  @estimate(key) >= hot_estimate
}

// Returns the memory that the counters take. The cache adds at most 8 KiB, and aligning a sketch of
// 5 to 21 blocks at most 320 bytes.
pub fn Sketch.byte_size(self) -> Int { @blocks.size * block.row_count * block.column_count }

// Users can't see anything from here on.

// The cache of saturated keys adds 0.4% to a sketch, up to 8 KiB. A larger one was no faster.
const blocks_per_slot = 32
const max_slot_count = 1024

// This is long enough for a path to turn hot, and still be hot after the halving.
const min_default_period = 2 * Int(hot_estimate)

// Returns how many calls can come next with no halving between them.
internal inline fn Sketch.room(self) -> Period {
  if @calls_left == 0 { @period } else { @calls_left }
}

// Counts calls that fit in one period, after any halving that's due.
internal inline fn Sketch.record_part(edit self, key: u64, count: CallCount) -> u8 {
  proved require count <= @room()

  claim never panics
  claim terminates
  claim @is_after_part(old self, key, count) and result == @estimate(key)

  if @calls_left == 0 {
    @blocks.halve()
    @saturated.clear()
    @calls_left = @period
  }

  @calls_left -= count
  if @saturated.has(key) { return max_estimate }

  location = locate(key, @blocks.size)

  // The two arms give the same counters, but `raise` takes 8 fewer instructions. In `record` the
  // count is a constant, so the test costs nothing there.
  raised = if count == 1 {
    @blocks.at(location.block).raise(location.columns)
  } else {
    @blocks.at(location.block).raise_by(location.columns, u8(min(count, max_estimate)))
  }

  if raised == max_estimate { @saturated.add(key) }

  raised
}

// Where a path's counters are.
type Location { block: Size, columns: Columns }

// The hash's high bits pick the block and its low 16 pick the columns, so two paths that share a
// block are no likelier to share a column. The multiplication scales the hash to any block count
// without a division.
inline fn locate(key: u64, block_count: BlockCount) -> Location {
  claim result.block < block_count

  hash = splitmix.mix(key)
  Location {
    block: Int(hash.mul_high(u64(block_count))),
    columns: Columns { bits: u16.wrap(hash) },
  }
}

// The claims are written in terms of these definitions, which are never compiled.

// A path's counter in one row of its block.
internal spec fn Sketch.counter(self, key: u64, row: Row) -> u8 {
  location = locate(key, @blocks.size)
  @blocks.at(location.block).counter(row, location.columns.in_row(row))
}

// Whether two paths have the same counter in a row.
internal spec fn collide(key: u64, other: u64, row: Row, block_count: BlockCount) -> Bool {
  location = locate(key, block_count)
  other_location = locate(other, block_count)
  location.block == other_location.block
    and location.columns.in_row(row) == other_location.columns.in_row(row)
}

// The rule for a batch: first the calls that fit in the period, and then the rest as a new batch.
// The law `batches_are_like_calls` shows that this ends just as its calls would, one at a time.
internal spec fn Sketch.after_batch(self, key: u64, count: CallCount) -> Sketch {
  decreases count

  part = min(count, @room())
  var sketch = self
  _ = sketch.record_part(key, part)
  if part == count { sketch } else { sketch.after_batch(key, count - part) }
}

// The rule for calls that fit in one period. The path's estimate rises by their count, and no
// counter changes but its own, apart from the halving.
internal spec fn Sketch.is_after_part(self, before: Sketch, key: u64, count: Int) -> Bool {
  halves = before.calls_left == 0
  raised = min((if halves { before.estimate(key) / 2 } else { before.estimate(key) }) + count, 255)
  @blocks.size == before.blocks.size
    and @period == before.period
    and @calls_left == (if halves { @period } else { before.calls_left }) - count
    and @estimate(key) == raised
    and every other: u64 {
      every row in 0..4 {
        earlier = before.counter(other, row)
        cooled = if halves { earlier / 2 } else { earlier }
        is_shared = collide(key, other, row, @blocks.size)
        @counter(other, row) == if is_shared { max(cooled, raised) } else { cooled }
      }
    }
}

// The rule for one call. Apart from the halving, it adds one to those of its path's counters that
// are lowest, unless they're at 255, and leaves every other byte as it was.
internal spec fn Sketch.is_after_call_in_every_byte(self, before: Sketch, key: u64) -> Bool {
  halves = before.calls_left == 0
  lowest = if halves { before.estimate(key) / 2 } else { before.estimate(key) }
  own = locate(key, before.blocks.size)
  @blocks.size == before.blocks.size and every at in 0..@blocks.size {
    every byte in 0..64 {
      earlier = before.blocks.at(at).counters[byte]
      cooled = if halves { earlier / 2 } else { earlier }
      is_own = at == own.block and byte % 16 == own.columns.in_row(byte / 16)
      is_raised = is_own and cooled == lowest and cooled < 255
      @blocks.at(at).counters[byte] == if is_raised { cooled + 1 } else { cooled }
    }
  }
}
