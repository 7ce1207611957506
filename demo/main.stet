// A made-up virtual machine runs a program that loads a level and then plays it. It tells the
// sketch of every call, and optimises each path that the shortlist offers.
import hotpath { RankedSketch }
import splitmix

// A path's key is made from its caller's key and the call site, so a machine can keep one in each
// stack frame. Mixing at each step makes the order of the calls matter. Sites are numbered from 1,
// since 0 mixes to 0, and a first site of 0 would leave no mark on the key.
fn callee_key(caller: u64, call_site: u64) -> u64 { splitmix.mix(caller +% call_site) }

table Site | id: u64 {
  load     | 1
  parse    | 2
  play     | 3
  draw     | 4
  allocate | 5
}

fn key_of(path: [Site]) -> u64 {
  var key: u64 = 0
  for site in path { key = callee_key(key, site.id) }
  key
}

// The program's call graph. A real machine would find a key's code by searching its own.
const call_paths: List<List<Site>> = [
  [:load, :parse],
  [:load, :parse, :allocate],
  [:play, :draw],
  [:play, :draw, :allocate],
]

fn name_of(key: u64) -> Text {
  path = call_paths.first_where(path => key_of(path) == key) else panic("no path has this key")
  path.map(site => site.name).join(" > ")
}

const places = 4

type Machine { sketch: RankedSketch, calls: Int = 0 }

fn Machine.call(edit self, path: [Site]) {
  @calls += 1
  _ = @sketch.record(key_of(path))
  if @sketch.take_next() is some(key) { Console.print("call {@calls}: optimising {name_of(key)}") }
}

fn Machine.report(self, moment: Str) {
  Console.print("{moment}:")
  for path in @sketch.hottest(places) {
    Console.print(
      "  {name_of(path.key)} scores {path.score}, with an estimate of {@sketch.estimate(path.key)}"
    )
  }
}

fn main() {
  // This is a tiny program, so it gets a tiny sketch. The default size suits a million paths.
  var machine = Machine { sketch: RankedSketch(places, block_count: 16, period: 1000) }

  for _ in 0..1000 {
    machine.call([:load, :parse])
    machine.call([:load, :parse, :allocate])
  }

  machine.report("after loading")

  // `allocate` was hot under `parse`, but under `draw` it's another path, and too rare to optimise.
  for frame in 0..3000 {
    machine.call([:play, :draw])
    if frame % 100 == 0 { machine.call([:play, :draw, :allocate]) }
  }

  machine.report("after playing")
}
