#!/bin/sh
# Releases and runs programs that add the package as README.md says, and checks a wrapper.
set -e
. checks/user_project.sh

new_program calls <<'END'
import vm/hotpath { RankedSketch }

fn main() {
  var sketch = RankedSketch(places: 4096)
  for _ in 0..100 {
    _ = sketch.record(1)
    if sketch.take_next() is some(next) { Console.print("{next}") }
  }
}
END
expect_release 1

new_program batches <<'END'
import vm/hotpath { RankedSketch }

fn main() {
  var sketch = RankedSketch(places: 4, block_count: 1024, period: 100_000)
  Console.print("{sketch.record_batch(1, 70)} {sketch.record_batch(2, 5000)}")
  Console.print("{sketch.hottest(4).map(path => (path.key, path.score))}")
  for _ in 0..3 {
    if sketch.take_next() is some(next) { Console.print("{next}") } else { Console.print("none") }
  }
}
END
expect_release "70 255
[(2, 5000), (1, 70)]
2
1
none"

# README.md's first example prints what README.md says.
readme_block() { sed -n "/^\`\`\`$1\$/,/^\`\`\`\$/p" "$package/README.md" | sed '1d;$d'; }
project=readme
readme_block stet >src/main.stet
expect_output "nice -n 19 stet run" "$(readme_block text)"

# A wrapper for any language can take and return each public type, including any that's added later.
new_library every_type <<'END'
import vm/hotpath
END
for type in $(sed -En 's/^pub (type|data) ([A-Za-z]+).*/\2/p' "$package/hotpath.stet"); do
  passed=hotpath.$type
  case $type in
    # Stet only gives a host a type with private fields inside one of the wrapper's own.
    Sketch | RankedSketch) passed=Wrapped$type && echo "pub type $passed { inner: hotpath.$type }" ;;
  esac
  echo "export fn pass_$(echo "$type" | tr A-Z a-z)(take x: $passed) -> List<$passed> { [x] }"
done >>every_type.stet
expect_output "quietly stet check every_type.stet --lib c,python,rust,go,js,wasm,swift,kotlin >&2" ""

exit $status
