#!/bin/sh
# Limits the instructions that each kind of call takes, in each optimised build. A busy machine
# doesn't change that count, so its limit can be much tighter than one on time.
set -e
. checks/valgrind.sh

calls=200000
limit=200
status=0
for option in "" --min; do
  stet build $option checks/instructions.stet -o tmp/instructions
  for call in record_scattered record_busy estimate is_hot; do
    total=$(count_instructions tmp/instructions $call $calls)
    each=$((total / calls))
    echo "${option:-plain} build, $call: $each instructions a call"
    if [ "$each" -gt $limit ]; then
      echo "  FAILED: the limit is $limit"
      status=1
    fi
  done
done

exit $status
