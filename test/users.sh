#!/bin/sh
# Ships programs and libraries that add the package as README.md says, and runs them.
set -e
. checks/user_project.sh

new_program calls <<'END'
import vm/hotpath { RankedSketch }

fn main() {
  var sketch = RankedSketch(places: 4096)
  for _ in 0..100 {
    _ = sketch.record(1)
    if sketch.take_next() is some(next) { Console.print("{next}") }
  }
}
END
expect_release 1

new_program batches <<'END'
import vm/hotpath { RankedSketch }

fn main() {
  var sketch = RankedSketch(places: 4, block_count: 1024, period: 100_000)
  Console.print("{sketch.record_batch(1, 70)} {sketch.record_batch(2, 5000)}")
  Console.print("{sketch.hottest(4).map(path => (path.key, path.score))}")
  for _ in 0..3 {
    if sketch.take_next() is some(next) { Console.print("{next}") } else { Console.print("none") }
  }
}
END
expect_release "70 255
[(2, 5000), (1, 70)]
2
1
none"

new_library for_c <<'END'
import vm/hotpath { RankedSketch }

pub type Paths { sketch: RankedSketch }

export fn Paths.new() -> Paths { Paths { sketch: RankedSketch(places: 4, block_count: 1024) } }

export fn Paths.record(edit self, key: u64) -> u8 { @sketch.record(key) }
END
cat >host.c <<'END'
#include "for_c.h"
#include <stdio.h>

int main(void) {
  for_c_Paths paths;
  for_c_Paths_new(&paths);
  printf("%d\n", for_c_Paths_record(&paths, 1));
  for_c_drop_Paths(&paths);
}
END
if quietly stet release for_c.stet --lib c -o out; then
  expect_output "cc -iquote out host.c out/for_c_rt.c out/libfor_c.a -pthread -o host && ./host" 1
else
  failed "it wasn't released"
fi

new_library for_python <<'END'
import vm/hotpath { BlockCount, PlaceCount, RankedSketch, ScoredPath }

pub type Paths { sketch: RankedSketch }

export fn Paths.new(places: PlaceCount, block_count: BlockCount) -> Paths {
  Paths { sketch: RankedSketch(places, block_count) }
}

export fn Paths.record(edit self, key: u64) -> u8 { @sketch.record(key) }

export fn Paths.first_ten(self) -> List<ScoredPath> { @sketch.hottest(10) }
END
cat >host.py <<'END'
from stet_for_python import Paths

with Paths(4, 1024) as paths:
    for key in [1] * 200 + [2] * 70:
        paths.record(key)
    print([(path.key, path.score) for path in paths.first_ten()])
END
if quietly stet build for_python.stet --lib python -o out; then
  expect_output "python3 -m zipfile -e out/*.whl . && python3 host.py" "[(1, 200), (2, 70)]"
else
  failed "it wasn't built"
fi

# A wrapper for any language can take and return each public type, including any that's added later.
new_library every_type <<'END'
import vm/hotpath
END
for type in $(sed -En 's/^pub (type|data) ([A-Za-z]+).*/\2/p' "$package/hotpath.stet"); do
  passed=hotpath.$type
  case $type in
    # Stet only gives a host a type with private fields inside one of the wrapper's own.
    Sketch | RankedSketch) passed=Wrapped$type && echo "pub type $passed { inner: hotpath.$type }" ;;
  esac
  echo "export fn pass_$(echo "$type" | tr A-Z a-z)(take x: $passed) -> List<$passed> { [x] }"
done >>every_type.stet
expect_output "quietly stet check every_type.stet --lib c,python,rust,go,js,wasm,swift,kotlin >&2" ""

exit $status
