#!/bin/sh
# Usage: PROGRAM=tmp/main slow/falling.sh
#
# Checks that ten million allocations aren't much slower at falling addresses than at rising ones.
# It compares times, so run it alone.
set -eu

# Usage: seconds_for FIRST_ADDRESS STEP
seconds_for() {
  start=$(date +%s)
  awk -v first="$1" -v step="$2" 'BEGIN {
    for (i = 0; i < 10000000; i++) print "alloc 1", first + i * step, 16
  }' | "$PROGRAM" | grep -q '10,000,000 objects' || exit 1
  echo $(($(date +%s) - start))
}

rising=$(seconds_for 32 32)
falling=$(seconds_for 320000000 -32)
echo "rising: $rising s, falling: $falling s"
test "$falling" -le $((3 * rising + 2))
