#!/bin/sh
# Runs the full-size check on an optimised build, which is the only kind that has the vector code.
set -e
stet build bench/full_size.stet -o tmp/full_size
tmp/full_size
