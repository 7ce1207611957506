#!/bin/sh
# Runs a shortlist's slowest cases: a build that's optimised for size, and an overrun sketch.
set -e
stet build --min bench/shortlist.stet -o tmp/shortlist_min
tmp/shortlist_min usual skewed 64
tmp/shortlist_min overrun even 65536
