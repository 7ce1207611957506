import sim

test "each number has a block of its own, and a halving reaches them all" {
  size = each(1, 17, 64, 32_767, 32_768, 32_769, 65_536)
  var blocks = Blocks(size)
  first = max(0, size - 70)
  for at in first..size { blocks.at(at).counter(0, 0) = u8(2 * (size - at)) }
  blocks.halve()
  for at in first..size { expect blocks.at(at).counter(0, 0) == size - at }
}

test "the two lists together take 64 bytes for each block" {
  size = each(1, 64, 32_767, 32_768, 32_769, 65_536)
  expect sim.bytes_allocated(() => { _ = Blocks(size) }) == 64 * size
}

test "only the sizes that wouldn't be aligned take more" {
  size = each(1..=130)
  room = match size {
    5..=6 => 7
    10..=12 => 13
    17..=21 => 22
    else => size
  }

  expect sim.bytes_allocated(() => { _ = Blocks(size) }) == 64 * room
}

test "blocks that would fill whole huge pages leave 4 KiB of them for the allocator" {
  pages = each(1, 2)
  expect 64 * Blocks(32_768 * pages).most.size == pages * 2 * 1024 * 1024 - 4096
}
