#!/bin/sh
# Releases one program for each public method, since what a release has to prove depends on what the
# program uses. Each starts with an empty cache, and takes about 30 s. Run it from the package's top.
set -e
. checks/user_project.sh

for method in $(sed -En 's/^pub (inline )?fn ([A-Za-z]+\.[a-z_]+).*/\2/p' hotpath.stet ranked.stet); do
  type=${method%.*}
  name=${method#*.}
  case $type in
    RankedSketch) places=4 ;;
    *) places= ;;
  esac

  # A new method has to be added here.
  case $name in
    new) continue ;;  # Every program calls this.
    record) binding="var " call="record(1)" answer=1 ;;
    record_batch) binding="var " call="record_batch(1, 70)" answer=70 ;;
    take_next) binding="var " call="take_next() is none" answer=true ;;
    estimate) binding="" call="estimate(1)" answer=0 ;;
    is_hot) binding="" call="is_hot(1)" answer=false ;;
    score) binding="" call="score(1) is none" answer=true ;;
    hottest) binding="" call="hottest(1)" answer="[]" ;;
    byte_size) binding="" call="byte_size()" answer=$((2097152 + 60 * ${places:-0})) ;;
    *) echo "FAILED: no program uses $method" && exit 1 ;;
  esac

  rm -rf "$STET_CACHE"
  new_program "$(echo "${type}_$name" | tr A-Z a-z)" <<END
import vm/hotpath { $type }

fn main() {
  ${binding}sketch = $type($places)
  Console.print("{sketch.$call}")
}
END
  expect_release "$answer"
done

exit $status
