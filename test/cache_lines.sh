#!/bin/sh
# Checks that each block lies on one cache line in a built program, with each of Stet's allocators.
set -e
. checks/valgrind.sh

stet build checks/cache_lines/judge.stet -o tmp/judge
for probe in small_runtime full_runtime; do
  stet build checks/cache_lines/$probe.stet -o tmp/$probe
  valgrind --quiet --tool=lackey --trace-mem=yes tmp/$probe 2>&1 | tmp/judge
done
