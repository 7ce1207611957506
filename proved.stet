// The laws about a whole run of calls. Each is a public function in one of this module's parts,
// which makes the real calls and claims something of the outcome. README.md lists them by name.
//
// This module is only here for its proofs, and the package's users can't import it.

part laws/calls, laws/batches, laws/shortlist

import ./block { Row }
import ./hotpath { BlockCount, CallCount, Period, RankedSketch, Sketch, collide }

// How many calls can come with no halving between them.
spec fn room_in(sketch: Sketch) -> Int {
  if sketch.calls_left == 0 { sketch.period } else { sketch.calls_left }
}
