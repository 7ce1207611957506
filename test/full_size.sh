#!/bin/sh
# Runs the full-size check on the optimised builds, which are the only ones that have vector code.
set -e
for option in "" --min; do
  stet build $option bench/full_size.stet -o tmp/full_size
  tmp/full_size
done
