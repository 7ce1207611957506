const diagonal: Columns = [0, 5, 10, 15]

fn block_with(counts: [u8; 4]) -> Block {
  var block = Block.new()
  for row, count in counts { block.rows[row][diagonal[row]] = count }
  block
}

test "only the lowest counter is raised" {
  var block = block_with([9, 3, 4, 200])
  expect block.raise(diagonal) == 4
  expect block == block_with([9, 4, 4, 200])
}

test "counters that tie for lowest are all raised" {
  var block = block_with([3, 7, 3, 3])
  expect block.raise(diagonal) == 4
  expect block == block_with([4, 7, 4, 4])
}

test "a counter stops at its maximum, and nothing carries into its neighbours" {
  var block = block_with([254, 255, 254, 255])
  for _ in 0..3 {
    expect block.raise(diagonal) == 255
    expect block == block_with([255, 255, 255, 255])
  }
}

test "halving rounds down, and no low bit falls into a neighbour" {
  var blocks = [block_with([255, 1, 0, 7]), block_with([2, 254, 129, 3])]
  halve_all(edit blocks)
  expect blocks == [block_with([127, 0, 0, 3]), block_with([1, 127, 64, 1])]
}
