// Runs a hundred million calls over a million paths through a sketch with a shortlist, with a take
// after every 50. It times those, and at the end of each period checks the list against exact
// counts.
import hotpath { BlockCount, PlaceCount, RankedSketch }
import random
import ./loads { Load, full_size_lap_calls, full_size_laps, key_of, path_count, path_of }

const calls_per_take = 50

// `usual` is about a default sketch, which never has enough hot paths to fill 65,536 places. With a
// `long` period it does. An `overrun` sketch is the worst case: it's far too small, so nearly every
// path is at 255, and nearly every call replaces a path.
//
// Each limit is about three times the slowest pace that was seen on a shared machine.
table Setup | block_count: BlockCount | laps_per_period: Int | time_limit: Duration {
  usual     | 32_768                  | 10                   | 15s
  long      | 32_768                  | 500                  | 20s
  overrun   | 256                     | 100                  | 75s
}

type Report {
  lap_times: List<Duration> = [],
  takes: Int = 0,
  cold_takes: Int = 0,
  overlooked: Int = 0,
  most_listed: Int = 0,
}

// Counts the paths that score less than their calls, or that were left out for one that does.
fn count_overlooked(sketch: RankedSketch, places: PlaceCount, recent: [Int]) -> Int {
  listed = sketch.hottest(places)
  most_left_out = if listed.size == places { max(listed[places - 1].score, 63) } else { 63 }
  var overlooked = 0
  for path, calls in recent {
    overlooked += Int(calls > (sketch.score(key_of(path)) else most_left_out))
  }

  overlooked
}

fn run(setup: Setup, load: Load, places: PlaceCount) -> Report {
  var sketch = RankedSketch(places, setup.block_count, setup.laps_per_period * full_size_lap_calls)
  var report = Report {}, rng = random.new(1)
  var keys = List.filled(full_size_lap_calls, u64(0)), recent = List.filled(path_count, 0)
  for lap in 0..full_size_laps {
    load.make_keys(lap, full_size_laps, edit keys, edit rng)

    start = Clock.monotonic()
    for calls in keys.chunks(calls_per_take) {
      for key in calls { _ = sketch.record(key) }
      if sketch.take_next() is some(key) {
        report.takes += 1
        report.cold_takes += Int(not sketch.is_hot(key))
      }
    }

    report.lap_times.push(Clock.monotonic() - start)

    for key in keys { recent[path_of(key)] += 1 }
    if sketch.sketch.calls_left == 0 {
      report.overlooked += count_overlooked(sketch, places, recent)
      report.most_listed = max(report.most_listed, sketch.hottest(places).size)
      recent.fill(0)
    }
  }

  report
}

fn main() -> u8 {
  [setup_name, load_name, number] = Env.args() else return usage()
  setup = Setup.from_name(setup_name.text()) else return usage()
  load = Load.from_name(load_name.text()) else return usage()
  places = PlaceCount.of(number.to_int() else return usage()) else return usage()

  report = run(setup, load, places)
  var time = 0s
  for spent in report.lap_times { time += spent }
  Console.print("{setup.name} sketch, {load.name} load, {places} places: {time.ms()} ms")
  Console.print("  most listed: {report.most_listed.with_commas()}")
  Console.print("  takes that gave a path: {report.takes.with_commas()}")

  if report.overlooked > 0 or report.cold_takes > 0 {
    Console.print(
      "  FAILED: {report.overlooked} overlooked, and {report.cold_takes} taken when cold"
    )
    return 1
  }

  // A busy machine hardly changes the quickest lap. The early ones have little on the list.
  quickest = report.lap_times.last_items(50).min() else panic("there are laps")
  Console.print("  at the pace of the quickest late lap: {(quickest * full_size_laps).ms()} ms")
  if quickest * full_size_laps > setup.time_limit {
    Console.print("  FAILED: the limit is {setup.time_limit}")
    return 1
  }

  0
}

fn usage() -> u8 {
  Log.line("usage: shortlist usual|long|overrun even|skewed|bursty PLACES")
  2
}
