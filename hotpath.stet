// Tells a virtual machine which call paths are hot right now, in memory that's fixed at creation.
//
// This is a count-min sketch. A path's key is hashed to one block, the size of a cache line, and
// to four counters in it. The lowest of those is the path's estimate.

pub module

must not panic

import splitmix
import ./block { Block, Columns }

// An estimate stops here.
pub const max_estimate: u8 = block.max_count

// A sketch's size, in blocks of 64 bytes.
pub type BlockCount = Size where it >= 1

// These take 2 MiB, which is enough for a million paths.
pub const default_block_count = 32_768

pub type Sketch { blocks: List<Block> } where blocks.size >= 1

pub fn Sketch.new(block_count: BlockCount = default_block_count) -> Sketch {
  claim result.byte_size() == 64 * block_count
  claim every key: u64 { result.estimate(key) == 0 }

  Sketch { blocks: List.filled(block_count, Block.new()) }
}

// Counts one call of a path, and returns the path's new estimate.
pub fn Sketch.record(edit self, key: u64) -> u8 {
  claim never allocates
  claim terminates
  claim @byte_size() == (old self).byte_size()
  claim result == @estimate(key)
  claim result == min((old self).estimate(key) + 1, 255)

  place = locate(key, @blocks.size)
  @blocks[place.block].raise(place.columns)
}

// Returns a path's estimate, without counting a call.
pub fn Sketch.estimate(self, key: u64) -> u8 {
  claim never allocates
  claim terminates

  place = locate(key, @blocks.size)
  @blocks[place.block].lowest(place.columns)
}

// Returns the memory that the counters take.
pub fn Sketch.byte_size(self) -> Int { @blocks.size * block.row_count * block.column_count }

// Where a path's counters are.
type Place { block: Size, columns: Columns }

// The hash's high bits pick the block and its low 16 pick the columns, so two paths that share a
// block are no likelier to share a column. The multiplication scales the hash to any block count
// without a division.
inline fn locate(key: u64, block_count: BlockCount) -> Place {
  claim result.block < block_count

  hash = splitmix.mix(key)
  Place {
    block: Int(hash.mul_high(u64(block_count))),
    columns: [Int(hash & 15), Int((hash >> 4) & 15), Int((hash >> 8) & 15), Int((hash >> 12) & 15)],
  }
}
