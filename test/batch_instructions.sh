#!/bin/sh
# Checks that a batch of any size takes at most twice the instructions of a single call that makes
# the same change to the list, in each optimised build.
set -e
. checks/valgrind.sh

status=0
for option in "" --min; do
  stet build $option checks/batch_instructions.stet -o tmp/batch_instructions
  for load in scattered listed replacing; do
    single=$(count_instructions tmp/batch_instructions $load single)
    for count in 1 2 1000 1000000; do
      batch=$(count_instructions tmp/batch_instructions $load $count)
      echo "${option:-plain} build, $load, batches of $count: $((100 * batch / single))% of a call"
      if [ "$batch" -gt $((2 * single)) ]; then
        echo "  FAILED: the limit is 200%"
        status=1
      fi
    done
  done
done

exit $status
