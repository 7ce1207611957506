#!/bin/sh
# Wraps a shortlist for C and for Python, and calls it from each. Run it from the package's top.
set -e
. checks/user_project.sh

new_library for_c <<'END'
import vm/hotpath { RankedSketch }

pub type Paths { sketch: RankedSketch }

export fn Paths.new() -> Paths { Paths { sketch: RankedSketch(places: 4, block_count: 1024) } }

export fn Paths.record(edit self, key: u64) -> u8 { @sketch.record(key) }
END
cat >host.c <<'END'
#include "for_c.h"
#include <stdio.h>

int main(void) {
  for_c_Paths paths;
  for_c_Paths_new(&paths);
  printf("%d\n", for_c_Paths_record(&paths, 1));
  for_c_drop_Paths(&paths);
}
END
if quietly stet release for_c.stet --lib c -o out; then
  expect_output "cc -iquote out host.c out/for_c_rt.c out/libfor_c.a -pthread -o host && ./host" 1
else
  failed "it wasn't released"
fi

new_library for_python <<'END'
import vm/hotpath { BlockCount, PlaceCount, RankedSketch, ScoredPath }

pub type Paths { sketch: RankedSketch }

export fn Paths.new(places: PlaceCount, block_count: BlockCount) -> Paths {
  Paths { sketch: RankedSketch(places, block_count) }
}

export fn Paths.record(edit self, key: u64) -> u8 { @sketch.record(key) }

export fn Paths.first_ten(self) -> List<ScoredPath> { @sketch.hottest(10) }
END
cat >host.py <<'END'
from stet_for_python import Paths

with Paths(4, 1024) as paths:
    for key in [1] * 200 + [2] * 70:
        paths.record(key)
    print([(path.key, path.score) for path in paths.first_ten()])
END
if quietly stet build for_python.stet --lib python -o out; then
  expect_output "python3 -m zipfile -e out/*.whl . && python3 host.py" "[(1, 200), (2, 70)]"
else
  failed "it wasn't built"
fi

exit $status
