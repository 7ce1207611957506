#!/bin/sh
# A plain `stet test` runs the vector code a lane at a time. This compares the real instructions
# with the plain sketch: each answer in a built program, and then each counter in the tests.
set -e
stet build checks/agreement.stet -o tmp/agreement
tmp/agreement
stet test --optimized
