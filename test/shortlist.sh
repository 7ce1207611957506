#!/bin/sh
# Runs a hundred million calls with a small shortlist and with the largest.
set -e
stet build bench/shortlist.stet -o tmp/shortlist
for places in 64 65536; do
  tmp/shortlist usual even $places
  tmp/shortlist usual skewed $places
done

tmp/shortlist long skewed 65536
