#!/bin/sh
# Runs the full-size check on a build that's optimised for size, which uses vectors only if asked.
set -e
stet build --min bench/full_size.stet -o tmp/full_size_min
tmp/full_size_min
