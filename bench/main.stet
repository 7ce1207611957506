// Times a default sketch under a busy machine, which hands it one key at a time, tests each answer
// for hot as it comes back, and now and then asks about a path without counting a call.
//
//     stet build bench/main.stet -o tmp/bench && tmp/bench skewed && tmp/bench even
import hotpath { Sketch }
import random

const path_count = 1_000_000

// The keys are made up a lap at a time, so that the sketch can be timed alone. A lap is small,
// so that it doesn't push the counters out of the processor's cache.
const lap_count = 250_000
const calls_per_lap = 2000

// After each run of this many calls, the machine asks about one path.
const calls_per_question = 50

// In a skewed load the nth favourite gets a share of about 1/n, half of the picks are repeated in a
// short burst, and the favourites change ten times. In an even one all paths are equally likely.
type Load = skewed | even

// A key looks like the address of a function.
fn key_of(path: Int) -> u64 { u64(0x7f00_0000_0000 + 16 * path) }

// The ranks from each power of two to the next get the same share.
fn pick_rank(edit rng: random.Rng) -> Int {
  first = 1 << rng.below(20)
  first + rng.below(min(first, path_count + 1 - first))
}

fn make_keys(load: Load, lap: Int, edit keys: [u64], edit rng: random.Rng) {
  match load {
    :even => for edit key in keys { key = key_of(rng.below(path_count)) }
    :skewed => {
      phase = lap * 10 / lap_count
      var at = 0
      while at < keys.size {
        path = (pick_rank(edit rng) + phase * (path_count / 10)) % path_count
        end = min(at + if rng.chance(0.5) { rng.between(2, 8) } else { 1 }, keys.size)
        keys[at..end].fill(key_of(path))
        at = end
      }
    }
  }
}

type Machine {
  sketch: Sketch,

  // The latest hot calls, for an optimiser to look at. Storing them makes the test a real branch.
  hot_keys: [u64; 64] = [0; 64],
  hot_calls: Int = 0,
  hot_answers: Int = 0,
  estimate_total: Int = 0,
}

fn Machine.run(edit self, keys: [u64], questions: [u64]) {
  for at, question in questions {
    for key in keys[at * calls_per_question..(at + 1) * calls_per_question] {
      if @sketch.record(key) >= hotpath.hot_estimate {
        @hot_keys[@hot_calls % 64] = key
        @hot_calls += 1
      }
    }

    if at % 2 == 0 {
      @hot_answers += Int(@sketch.is_hot(question))
    } else {
      @estimate_total += @sketch.estimate(question)
    }
  }
}

fn time(load: Load) {
  var machine = Machine { sketch: Sketch() }, rng = random.new(1), spent = 0s
  var keys = [u64(0); calls_per_lap], questions = [u64(0); calls_per_lap / calls_per_question]
  for lap in 0..lap_count {
    make_keys(load, lap, edit keys, edit rng)
    make_keys(load, lap, edit questions, edit rng)

    start = Clock.monotonic()
    machine.run(keys, questions)
    spent += Clock.monotonic() - start
  }

  // The time goes to the log, so that the outputs of two builds can be compared.
  Console.print(
    "{load.name}: {machine.hot_calls} hot calls, the last of them {machine.hot_keys[0]}"
  )
  Console.print("  {machine.hot_answers} hot answers, and estimates of {machine.estimate_total}")
  Log.line("  {lap_count * calls_per_lap} calls in {spent.ms()} ms")
}

fn main() -> u8 {
  [name] = Env.args() else return usage()
  time(Load.from_name(name.text()) else return usage())
  0
}

fn usage() -> u8 {
  Log.line("usage: bench skewed|even")
  2
}
