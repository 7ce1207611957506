import sim

const diagonal = Columns { bits: 0xfa50 }

fn block_with(counts: [u8; 4]) -> Block {
  var block = Block.new()
  for row, count in counts { block.counter(row, diagonal.in_row(row)) = count }
  block
}

test "a block takes 64 bytes in a list, with nothing between it and the next" {
  expect sim.bytes_allocated(() => { _ = List.filled(100, Block.new()) }) == 6400
}

test "only the lowest counter is raised" {
  var block = block_with([9, 3, 4, 200])
  expect block.raise(diagonal) == 4
  expect block == block_with([9, 4, 4, 200])
}

test "counters that tie for lowest are all raised" {
  var block = block_with([3, 7, 3, 3])
  expect block.raise(diagonal) == 4
  expect block == block_with([4, 7, 4, 4])
}

test "a counter stops at its maximum, and nothing carries into its neighbours" {
  var block = block_with([254, 255, 254, 255])
  for _ in 0..3 {
    expect block.raise(diagonal) == 255
    expect block == block_with([255, 255, 255, 255])
  }
}

test "halving rounds down, and no low bit falls into a neighbour" {
  var blocks = [block_with([255, 1, 0, 7]), block_with([2, 254, 129, 3])]
  halve_all(edit blocks)
  expect blocks == [block_with([127, 0, 0, 3]), block_with([1, 127, 64, 1])]
}

// One counter at a time, with no vectors.
fn Block.plain_raise(edit self, columns: Columns) -> u8 {
  raised = @lowest(columns).saturating_add(1)
  for row in 0..row_count {
    edit counter = @counter(row, columns.in_row(row))
    counter = max(counter, raised)
  }

  raised
}

test "the vectors raise the same counters as a plain loop" (block: Block, columns: Columns) {
  var fast = block, plain = block
  expect fast.raise(columns) == plain.plain_raise(columns)
  expect fast == plain
}

test "every pair of columns is found, in both halves of a block" {
  var fast = Block.new(), plain = Block.new()
  for byte in 0..256 {
    columns = Columns { bits: u16(byte + 256 * (byte * 7 % 256)) }
    expect fast.raise(columns) == plain.plain_raise(columns)
    expect fast == plain
  }
}

test "a larger raise brings up each counter that it passes, and stops at the maximum" {
  var block = block_with([9, 3, 4, 200])
  expect block.raise_by(diagonal, 5) == 8
  expect block == block_with([9, 8, 8, 200])
  expect block.raise_by(diagonal, each(247, 248, 255)) == 255
  expect block == block_with([255, 255, 255, 255])
}

test "raising by an amount is like raising in turn" (block: Block, columns: Columns, amount: u8) {
  var fast = block, plain = block
  for _ in 0..amount { _ = plain.plain_raise(columns) }
  expect fast.raise_by(columns, amount) == plain.lowest(columns)
  expect fast == plain
}
