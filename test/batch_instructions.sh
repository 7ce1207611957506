#!/bin/sh
# Checks that a batch of any size takes at most twice the instructions of a single call that makes
# the same change to the list, in each optimised build.
set -e
if ! command -v valgrind >/dev/null; then
  echo "valgrind isn't installed" >"${SKIP_FILE:-/dev/stderr}"
  exit 0
fi

instructions() {
  valgrind --quiet --tool=callgrind --callgrind-out-file=tmp/batch_instructions.out \
    tmp/batch_instructions "$1" "$2" >/dev/null
  sed -n 's/^totals: //p' tmp/batch_instructions.out
}

status=0
for option in "" --min; do
  stet build $option checks/batch_instructions.stet -o tmp/batch_instructions
  for load in scattered listed replacing; do
    single=$(instructions $load single)
    for count in 1 2 1000 1000000; do
      batch=$(instructions $load $count)
      echo "${option:-plain} build, $load, batches of $count: $((100 * batch / single))% of a call"
      if [ "$batch" -gt $((2 * single)) ]; then
        echo "  FAILED: the limit is 200%"
        status=1
      fi
    done
  done
done

exit $status
