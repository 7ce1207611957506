// Asks sketches of many sizes for estimates, so that judge.stet can see where their counters are.
// It logs a line before and after each sketch's calls, which marks them in valgrind's trace.
import hotpath { BlockCount, Sketch }
import ../plain

// The judge finds the loads of counters by this count, so it's one that other loops won't have.
pub const calls_per_sketch = 101

// Each small size, since an allocator rounds those in many ways, and then a sample of large ones.
fn block_counts() -> List<BlockCount> {
  var counts = List<BlockCount>(), count = 1
  while count < 32_767 {
    counts.push(count)
    count += if count < 130 { 1 } else { count }
  }

  counts.extend([32_767, 32_768, 32_769, 65_536])
  counts
}

// One key in ten is in the last 64 blocks, which may be in a list of their own.
fn keys_for(block_count: BlockCount) -> List<u64> {
  var keys = List<u64>(), key: u64 = 0
  while keys.size < calls_per_sketch {
    if keys.size % 10 != 0 or plain.block_of(key, block_count) >= block_count - 64 {
      keys.push(key)
    }

    key += 1
  }

  keys
}

fn ask(edit sketch: Sketch, origin: Literal) {
  block_count = sketch.byte_size() / 64
  keys = keys_for(block_count)
  _ = sketch.record(keys[0])

  Log.line("begin {origin} sketch of {block_count} blocks")
  var total = 0
  for key in keys { total += sketch.estimate(key) }
  Log.line("end with estimates of {total}")
}

pub fn ask_every_sketch() {
  // The earlier sketches are kept, so that the later ones don't all start a fresh page.
  var kept = List<Sketch>()
  for block_count in block_counts() {
    var sketch = Sketch(block_count)
    ask(edit sketch, "a new")

    var twin = copy sketch
    ask(edit twin, "a copied")
    kept.push(sketch)
    kept.push(twin)
  }

  kept.clear()
  for block_count in block_counts() {
    var sketch = Sketch(block_count)
    ask(edit sketch, "reused memory for a")
  }

  Log.line("finished")
}
