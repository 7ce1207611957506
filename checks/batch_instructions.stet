// Records many batches of one size, or single calls, for test/batch_instructions.sh to compare.
import hotpath { CallCount, RankedSketch, Sketch }

// `scattered` paths miss the cache of saturated keys. On a shortlist, `listed` paths all have a
// place, and `replacing` ones keep taking each other's.
table Load  | path_count: Int {
  scattered | 1_000_000
  listed    | 8
  replacing | 100
}

const records = 200_000

// No halving comes.
const period = Int.max_value()

// Each kind of call gets a loop of its own, so that it isn't charged for the others' registers.
fn run(load: Load, count: CallCount?) -> Int {
  if load is :scattered {
    var sketch = Sketch(1024, period)
    calls = count else return total_of(load, key => sketch.record(key))
    total_of(load, key => sketch.record_batch(key, calls))
  } else {
    var sketch = RankedSketch(64, 1024, period)
    calls = count else return total_of(load, key => sketch.record(key))
    total_of(load, key => sketch.record_batch(key, calls))
  }
}

fn total_of(load: Load, record: fn(u64) -> u8) -> Int {
  var total = 0
  for at in 0..records { total += record(u64(at % load.path_count)) }
  total
}

fn main() -> u8 {
  [name, size] = Env.args() else return usage()
  load = Load.from_name(name.text()) else return usage()
  count = CallCount.of(size.to_int() else 0)
  if count is none and size.text() != "single" { return usage() }

  // If the answers weren't printed, the compiler could drop the calls.
  Console.print("{run(load, count)}")
  0
}

fn usage() -> u8 {
  Log.line("usage: batch_instructions scattered|listed|replacing single|COUNT")
  2
}
