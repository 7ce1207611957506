// Compares each of a sketch's answers with the plain sketch's, at many sizes and periods. It's for
// an optimised build, where `record` is inlined into its caller, and uses vector code.
import hotpath { BlockCount, Period, Sketch }
import random
import ./plain { PlainSketch }

// These lie on both sides of the sizes at which the cache grows, and the blocks are split in two.
// A sketch of 17 has spare blocks.
const block_counts: List<BlockCount> = [1, 2, 3, 17, 63, 64, 1000, 32_767, 32_768, 32_769, 65_536]
const periods: List<Period> = [1, 2, 7, 254, 255, 256, 5_000, 100_000, Int.max_value()]

// A halving visits every counter, so a large sketch with a short period gets fewer calls.
const max_calls = 300_000
const max_blocks_halved = 1_000_000

// `scattered` reaches every part of a sketch. `crowded` aims at the first and last blocks, so that
// even a large sketch has paths that share counters. `bursts` fills counters, and so the cache.
type Load = scattered | crowded | bursts

// The compiler builds the inlined code separately for each kind of caller.
type Caller = ordinary | marked_simd

data Answers { before: u8, recorded: u8, is_hot: Bool }

fn keys_for_both_ends(block_count: BlockCount) -> List<u64> {
  var keys: List<u64> = [0, u64.max_value()], key: u64 = 0x7f00_0000_0000
  while keys.size < 200 {
    block = plain.block_of(key, block_count)
    if block == 0 or block == block_count - 1 { keys.push(key) }
    key += 16
  }

  keys
}

fn make_calls(load: Load, count: Int, aimed: [u64], edit rng: random.Rng) -> List<u64> {
  var calls = List<u64>()
  while calls.size < count {
    any_key = u64(rng.below(1 << 40)) *% 0x0100_0001
    aimed_key = aimed[rng.below(aimed.size)]
    match load {
      :scattered => calls.push(any_key)
      :crowded => calls.push(aimed_key)
      :bursts =>
        calls.grow_by(1 + rng.below(400), if rng.chance(0.5) { any_key } else { aimed_key })
    }
  }

  calls.truncate(count)
  calls
}

inline fn ask(edit sketch: Sketch, key: u64) -> Answers {
  before = sketch.estimate(key)
  recorded = sketch.record(key)
  Answers { before, recorded, is_hot: sketch.is_hot(key) }
}

fn ask_all(edit sketch: Sketch, calls: [u64]) -> List<Answers> {
  var answers = List<Answers>()
  for key in calls { answers.push(ask(edit sketch, key)) }
  answers
}

simd fn ask_all_marked_simd(edit sketch: Sketch, calls: [u64]) -> List<Answers> {
  var answers = List<Answers>()
  for key in calls { answers.push(ask(edit sketch, key)) }
  answers
}

fn ask_plain(edit sketch: PlainSketch, key: u64) -> Answers {
  before = sketch.estimate(key)
  recorded = sketch.record(key)
  Answers { before, recorded, is_hot: recorded >= 64 }
}

// Records each run of one key as a batch, and describes the first answer that differs.
fn find_batch_difference(edit sketch: Sketch, calls: [u64], expected: [Answers]) -> Text? {
  var done = 0
  for run in calls.chunks_by(key => key) {
    before = sketch.estimate(run[0])
    recorded = sketch.record_batch(run[0], run.size)
    if before != expected[done].before or recorded != expected[done + run.size - 1].recorded {
      return "a batch of {run.size} at call {done}, of key {run[0]}, went from {before} to {recorded}"
    }

    done += run.size
  }

  none
}

// Returns a description of the first answer that differs.
fn find_difference(block_count: BlockCount, period: Period, calls: [u64]) -> Text? {
  var plain_sketch = PlainSketch(block_count, period)
  expected = calls.map(key => ask_plain(edit plain_sketch, key))
  for caller in Caller.all {
    var sketch = Sketch(block_count, period)
    answers = match caller {
      :ordinary => ask_all(edit sketch, calls)
      :marked_simd => ask_all_marked_simd(edit sketch, calls)
    }

    for at, key in calls {
      if answers[at] != expected[at] {
        return "{caller.name} call {at}, of key {key}, gave {answers[at]} and not {expected[at]}"
      }
    }
  }

  var batched = Sketch(block_count, period)
  find_batch_difference(edit batched, calls, expected)
}

fn main() -> u8 {
  var rng = random.new(1), compared = 0
  for block_count in block_counts {
    aimed = keys_for_both_ends(block_count)
    for period in periods {
      count = min(max_calls, min(period, max_calls) * (max_blocks_halved / block_count))
      for load in Load.all {
        calls = make_calls(load, count, aimed, edit rng)
        if find_difference(block_count, period, calls) is some(difference) {
          Console.print("FAILED with {block_count} blocks, period {period} and load {load.name}:")
          Console.print("  {difference}")
          return 1
        }

        compared += calls.size
      }
    }
  }

  Console.print("{compared.with_commas()} calls agree with the plain sketch, from each caller")
  Console.print("  and so do their batches")
  0
}
