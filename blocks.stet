// A sketch's blocks, which are numbered like one list but kept in two, so that they fit huge pages.
//
// Calls land on blocks at random, so they're faster if all the blocks are in one huge page of 2 MiB
// than in 512 small ones. Stet's allocator asks Linux for huge pages, and Linux aligns a mapping to
// them only if it's a whole number of them. But the allocator adds 4 KiB to a large list, so a list
// of just 2 MiB gets none. One that's 4 KiB shorter does. Elsewhere the split just gains nothing.

import ./block { Block }
import ./hotpath { BlockCount }

const blocks_per_huge_page = 32_768
const blocks_per_small_page = 64
const max_spare_blocks = 5

pub type Blocks { pub readonly size: BlockCount, most: List<Block>, rest: List<Block> }
  where size <= most.size + rest.size <= size + max_spare_blocks

// Stet can't ask for aligned memory. Its small runtime puts a list of blocks on cache lines, except
// at these sizes, which it only aligns to 16 bytes. So they get unused blocks at the end, up to the
// next size that's aligned. test/cache_lines.sh checks this.
table spare_blocks(size: BlockCount) -> Size {
  5..=6   => 7 - size
  10..=12 => 13 - size
  17..=21 => 22 - size
  else    => 0
}

pub fn Blocks.new(size: BlockCount) -> Blocks {
  claim result.size == size
  claim every at in 0..size { result.at(at) == Block.new() }

  held_back = if size % blocks_per_huge_page == 0 { blocks_per_small_page } else { 0 }
  Blocks {
    size,
    most: List.filled(size - held_back + spare_blocks(size), Block.new()),
    rest: List.filled(held_back, Block.new()),
  }
}

pub fn Blocks.at(self, at: Size) -> edit Block {
  if at < @most.size { @most[at] } else { @rest[at - @most.size] }
}

// Halves every counter, rounding down.
pub inline fn Blocks.halve(edit self) {
  claim @size == old @size
  claim every at in 0..@size { @at(at).is_half_of((old self).at(at)) }

  block.halve_all(edit @most)
  block.halve_all(edit @rest)
}
