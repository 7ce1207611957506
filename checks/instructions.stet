// Makes one kind of call many times, for test/instructions.sh to count the instructions.
import hotpath { Sketch }

// The callers are ordinary code, which asks nothing of the compiler, as most users' will be.
type Call = record_scattered | record_busy | estimate | is_hot

fn run(call: Call, count: Int) -> Int {
  // This has as many counters to halve for each call as a default sketch does.
  var sketch = Sketch(block_count: 1024), total = 0
  for at in 0..count {
    key = u64(at)
    total += match call {
      :record_scattered => Int(sketch.record(key))
      :record_busy => Int(sketch.record(key % 8))
      :estimate => Int(sketch.estimate(key))
      :is_hot => Int(sketch.is_hot(key))
    }
  }

  total
}

fn main() -> u8 {
  [name, number] = Env.args() else return usage()
  call = Call.from_name(name.text()) else return usage()
  count = number.to_int() else return usage()

  // If the answers weren't printed, the compiler could drop the calls.
  Console.print("{run(call, count)}")
  0
}

fn usage() -> u8 {
  Log.line("usage: instructions {Call.all.map(call => call.name).join("|")} COUNT")
  2
}
