// A trace of one sketch, whose only block starts at `block`. A byte is also loaded for the log.
fn trace_of(block: Int, row_count: Int = 4) -> Text {
  var trace = "begin a sketch\nI  00000100,3\n L 00009000,1\n"
  for call in 0..calls_per_sketch {
    for row in 0..row_count {
      trace.add("I  {(0x200 + row).hex(8)},5\n L {(block + 16 * row + call % 16).hex(8)},1\n")
    }
  }

  trace + "end with estimates of 1\n"
}

fn judge_trace(trace: Str) -> Int {
  var judge = Judge {}
  for line in trace.lines() { judge.read_line(line) }
  judge.sketches_passed()
}

test "a block passes only if it starts a cache line" {
  expect judge_trace(trace_of(0x4040) + "finished") == 1
  expect judge_trace(trace_of(0x4040 + each(1, 8, 16, 32, 63)) + "finished") fails :straddled(_)
}

test "a trace that doesn't show the counters isn't a pass" {
  expect judge_trace(trace_of(0x4040, row_count: 3) + "finished") fails :loads_not_found(_)
  expect judge_trace(trace_of(0x4040)) fails :unfinished
  expect judge_trace("finished") fails :unfinished
  expect judge_trace("begin a sketch\nI  ") fails :bad_address
}
