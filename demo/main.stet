// A made-up virtual machine runs a program that loads a level and then plays it. It asks the sketch
// on every call, and optimises a path the first time that it's hot.
import hotpath { Sketch }
import splitmix

// A path's key is made from its caller's key and the call site, so a machine can keep one in each
// stack frame. Mixing at each step makes the order of the calls matter. Sites are numbered from 1,
// since 0 mixes to 0, and a first site of 0 would leave no mark on the key.
fn callee_key(caller: u64, call_site: u64) -> u64 { splitmix.mix(caller +% call_site) }

table Site | id: u64 {
  load     | 1
  parse    | 2
  play     | 3
  draw     | 4
  allocate | 5
}

type Machine { sketch: Sketch, calls: Int = 0, optimised: Map<u64, Text> = Map() }

fn Machine.call(edit self, path: [Site]) {
  var key: u64 = 0
  for site in path { key = callee_key(key, site.id) }

  @calls += 1
  if @sketch.record(key) >= hotpath.hot_estimate and not @optimised.has(key) {
    name = path.map(site => site.name).join(" > ")
    Console.print("call {@calls}: optimising {name}")
    @optimised[key] = name
  }
}

fn Machine.report(self, moment: Str) {
  Console.print("{moment}:")
  for key, name in @optimised {
    heat = if @sketch.is_hot(key) { "hot" } else { "cold" }
    Console.print("  {name} is {heat}, at {@sketch.estimate(key)}")
  }
}

fn main() {
  // This is a tiny program, so it gets a tiny sketch. `Sketch()` suits a million paths.
  var machine = Machine { sketch: Sketch(block_count: 16, period: 1000) }

  for _ in 0..1000 {
    machine.call([:load, :parse])
    machine.call([:load, :parse, :allocate])
  }

  machine.report("after loading")

  // `allocate` was hot under `parse`, but under `draw` it's another path, and too rare to optimise.
  for frame in 0..3000 {
    machine.call([:play, :draw])
    if frame % 100 == 0 { machine.call([:play, :draw, :allocate]) }
  }

  machine.report("after playing")
}
