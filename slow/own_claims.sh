#!/bin/sh
# Releases a program with claims of its own about every public method. A release only proves the
# package's claims that it needs, and this one needs many more. Run it from the package's top.
set -e
. checks/user_project.sh

new_program claims <<'END'
must only panic explicitly

import vm/hotpath { CallCount, RankedSketch, Sketch }

fn use_sketch(key: u64, other: u64, count: CallCount) -> Int {
  claim never panics
  claim terminates
  claim result == 1024 * 64

  var sketch = Sketch(block_count: 1024, period: 2_000_000)
  estimate = sketch.record_batch(key, count)
  prove estimate == min(count, 255) and sketch.is_hot(key) == (count >= 64)
  _ = sketch.record(other)
  prove sketch.estimate(key) >= estimate and sketch.estimate(other) >= 1
  sketch.byte_size()
}

fn use_shortlist(edit paths: RankedSketch, key: u64, count: CallCount) -> u64? {
  claim never panics
  claim terminates
  claim if result is some(next) { paths.is_hot(next) and paths.score(next) is some(_) }

  _ = paths.record_batch(key, count)
  estimate = paths.record(key)
  prove estimate == paths.estimate(key) and (estimate < 255 or paths.score(key) is some(_))
  first = paths.hottest(3)
  prove first.size <= 3
  paths.take_next()
}

fn main() {
  var paths = RankedSketch(places: 4, block_count: 1024)
  next = use_shortlist(edit paths, 7, 63) else 0
  Console.print("{use_sketch(1, 2, 3)} {next} {paths.byte_size()}")
}
END
expect_release "65536 7 65776"

exit $status
