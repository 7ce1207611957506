// Reads valgrind's trace of probe.stet, and fails unless each call found all four of its counters
// on one cache line. A Stet program can't see its own addresses, so they have to come from outside.
import io
import ./probe { calls_per_sketch }

const line_size = 64

type Verdict = straddled(Text) | loads_not_found(Text) | bad_address | unfinished

Verdict is Shown {
  fn text(self) -> Text {
    match self {
      :straddled(sketch) => "a block lies across two cache lines, in {sketch}"
      :loads_not_found(sketch) => "the trace doesn't have four loads a call, in {sketch}"
      :bad_address => "the trace has an address that isn't in hex"
      :unfinished => "the probe didn't run to its end"
    }
  }
}

type Judge {
  sketch: Text? = none,  // This is the one that's being asked.
  instruction: Int = 0,

  // The addresses of the single bytes that each instruction has loaded since the sketch began.
  loads: Map<Int, List<Int>> = Map(),
  passed: Int = 0,
  is_finished: Bool = false,
}

// The trace has `I  ADDRESS,SIZE` for each instruction, and then ` L ADDRESS,SIZE` for its load.
fn Judge.read_line(edit self, line: [u8]) {
  if line.strip_prefix("begin ") is some(sketch) {
    @sketch = sketch.utf8_lossy()
    @loads.clear()
  } else if @sketch is none {
    if line == "finished" { @is_finished = true }
  } else if line.strip_prefix("I  ") is some(access) {
    @instruction = address_in(access)
  } else if line.strip_prefix(" L ") is some(access) and access.ends_with(",1") {
    @loads.get_or_insert(@instruction, []).push(address_in(access))
  } else if line.starts_with("end ") and @sketch.take() is some(sketch) {
    check_loads(sketch, @loads.values())
    @passed += 1
  }
}

fn address_in(access: [u8]) -> Int {
  access.cut(',').0.parse_digits(16) else fail Verdict.bad_address
}

// The counters are the only bytes that are loaded once in each call, by an instruction for each
// row.
fn check_loads(sketch: Str, loads: [List<Int>]) {
  rows = loads.filter(addresses => addresses.size == calls_per_sketch)
  if rows.size != 4 { fail Verdict.loads_not_found(sketch) }

  for call in 0..calls_per_sketch {
    line = rows[0][call] / line_size
    if rows.any(row => row[call] / line_size != line) { fail Verdict.straddled(sketch) }
  }
}

fn Judge.sketches_passed(self) -> Int {
  if not @is_finished or @passed == 0 { fail Verdict.unfinished }
  @passed
}

fn main() {
  var judge = Judge {}
  io.each_stdin_line(line => judge.read_line(line))
  Console.print("each call read one cache line, in {judge.sketches_passed()} sketches")
}
