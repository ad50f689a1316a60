#!/bin/sh
# Runs two million lines that lay 500,000 records of 1,000 kinds end to end in one allocation. That
# takes about ten seconds, so it's stopped after two minutes of processor time.
set -eu

awk 'BEGIN {
  print "alloc 1 0 32000000"
  random = 1
  at = 0
  for (n = 0; n < 500000; n++) {
    random = random * 16807 % 2147483647
    kind = random % 1000
    print "store", 4 * kind, at, 16
    print "store", 4 * kind + 1, at + 16, 4
    print "store", 4 * kind + 2, at + 20, 4
    print "store", 4 * kind + 3, at + 24, 8
    at += 32 + 8 * (kind % 3)
  }
}' > trace

ulimit -t 120
"$PROGRAM" trace > out

# Each store is credited to one field.
test "$(awk '/ stores? by / { sub(/.*\/\/ /, ""); gsub(/,/, ""); sum += $1 } END { print sum }' out)" = 2000000
