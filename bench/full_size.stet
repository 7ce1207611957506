// Runs a hundred million calls over a million paths through a default sketch, with an even load and
// then a skewed one. It times the sketch, and checks every estimate against an exact tally and
// against the plain sketch's.
import hotpath { Sketch }
import random
import ../checks/plain { PlainSketch }
import ./loads { Load, full_size_lap_calls, full_size_laps, path_count, path_of }

const block_count = 32_768
const period = 1_048_576

// The spec asks for all the calls in seconds. They take one or two, or about 30 with no vectors.
// This limit is on the pace of the quickest lap, which a busy machine hardly changes.
const time_limit = 10s

const calls = full_size_laps * full_size_lap_calls

// Each load, and the most estimates that may run high in it. A hash that bunched paths together
// would never run low, but it would go over these limits.
const too_high_limits: List<(Load, Int)> = [(:even, calls / 3), (:skewed, calls / 100)]

// The table of every path that the sketch does without.
type Tallies { counts: List<u8> = List.filled(path_count, 0), calls: Int = 0 }

fn Tallies.record(edit self, path: Int) -> u8 {
  if @calls % period == 0 {
    for edit count in @counts { count /= 2 }
  }

  @calls += 1
  if @counts[path] < 255 { @counts[path] += 1 }
  @counts[path]
}

type Report {
  time: Duration = 0s,
  quickest_lap: Duration = forever,
  unlike_plain: Int = 0,
  too_low: Int = 0,
  too_high: Int = 0,
  hot: Int = 0,

  // Calls that were told a path is hot, when its tally was under half of what's needed.
  far_from_hot: Int = 0,
}

fn Report.add(edit self, estimate: u8, plain_estimate: u8, tally: u8) {
  @unlike_plain += Int(estimate != plain_estimate)
  @too_low += Int(estimate < tally)
  @too_high += Int(estimate > tally)
  @hot += Int(tally >= hotpath.hot_estimate)
  @far_from_hot += Int(estimate >= hotpath.hot_estimate and tally < hotpath.hot_estimate / 2)
}

fn run(load: Load) -> Report {
  var sketch = Sketch(), plain_sketch = PlainSketch(block_count, period), tallies = Tallies {}
  var report = Report {}, rng = random.new(1)
  var keys = List.filled(full_size_lap_calls, u64(0))
  var estimates = List.filled(full_size_lap_calls, u8(0))
  for lap in 0..full_size_laps {
    load.make_keys(lap, full_size_laps, edit keys, edit rng)

    start = Clock.monotonic()
    for at, key in keys { estimates[at] = sketch.record(key) }
    spent = Clock.monotonic() - start
    report.time += spent
    report.quickest_lap = min(report.quickest_lap, spent)

    for at, key in keys {
      report.add(estimates[at], plain_sketch.record(key), tallies.record(path_of(key)))
    }
  }

  report
}

fn main() -> u8 {
  var passed = true
  for (load, too_high_limit) in too_high_limits {
    report = run(load)
    Console.print("{load.name}: {calls.with_commas()} calls in {report.time.ms()} ms")
    Console.print("  unlike the plain sketch's: {report.unlike_plain.with_commas()}")
    Console.print("  below the tally: {report.too_low.with_commas()}")
    Console.print("  above the tally: {report.too_high.with_commas()}")
    Console.print("  hot by the tally: {report.hot.with_commas()}")
    Console.print("  called hot, but far from it: {report.far_from_hot.with_commas()}")

    is_wrong = report.unlike_plain > 0 or report.too_low > 0
    if is_wrong or report.too_high > too_high_limit or report.far_from_hot > 100 {
      Console.print("  FAILED")
      passed = false
    }

    if report.quickest_lap * full_size_laps > time_limit {
      Console.print("  FAILED: even the quickest lap took {report.quickest_lap}")
      passed = false
    }
  }

  if passed { 0 } else { 1 }
}
