// Times a default sketch under a busy machine, which hands it one key at a time, tests each answer
// for hot as it comes back, and now and then asks about a path without counting a call.
//
//     stet build bench/main.stet -o tmp/bench && tmp/bench bursty && tmp/bench even
import hotpath { Sketch }
import random
import ./loads { Load }

// A lap is short, so that its keys don't push the counters out of the processor's cache.
const lap_count = 250_000
const calls_per_lap = 2000

// After each run of this many calls, the machine asks about one path.
const calls_per_question = 50

type Machine {
  sketch: Sketch,

  // The latest hot calls, for an optimiser to look at. Storing them makes the test a real branch.
  hot_keys: [u64; 64] = [0; 64],
  hot_calls: Int = 0,
  hot_answers: Int = 0,
  estimate_total: Int = 0,
}

fn Machine.run(edit self, keys: [u64], questions: [u64]) {
  for at, question in questions {
    for key in keys[at * calls_per_question..(at + 1) * calls_per_question] {
      if @sketch.record(key) >= hotpath.hot_estimate {
        @hot_keys[@hot_calls % 64] = key
        @hot_calls += 1
      }
    }

    if at % 2 == 0 {
      @hot_answers += Int(@sketch.is_hot(question))
    } else {
      @estimate_total += @sketch.estimate(question)
    }
  }
}

fn time(load: Load) {
  var machine = Machine { sketch: Sketch() }, rng = random.new(1), spent = 0s
  var keys = [u64(0); calls_per_lap], questions = [u64(0); calls_per_lap / calls_per_question]
  for lap in 0..lap_count {
    load.make_keys(lap, lap_count, edit keys, edit rng)
    load.make_keys(lap, lap_count, edit questions, edit rng)

    start = Clock.monotonic()
    machine.run(keys, questions)
    spent += Clock.monotonic() - start
  }

  // The time goes to the log, so that the outputs of two builds can be compared.
  Console.print(
    "{load.name}: {machine.hot_calls} hot calls, the last of them {machine.hot_keys[0]}"
  )
  Console.print("  {machine.hot_answers} hot answers, and estimates of {machine.estimate_total}")
  Log.line("  {lap_count * calls_per_lap} calls in {spent.ms()} ms")
}

fn main() -> u8 {
  [name] = Env.args() else return usage()
  time(Load.from_name(name.text()) else return usage())
  0
}

fn usage() -> u8 {
  Log.line("usage: bench even|skewed|bursty")
  2
}
