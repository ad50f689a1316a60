#!/bin/sh
# Usage: PROGRAM=tmp/main slow/arenas.sh
#
# Checks that arenas of several shapes aren't much slower with many kinds of record than with 25.
# It compares times, so run it alone.
set -eu

trace=$(mktemp)
trap 'rm -f "$trace"' EXIT

# Usage: seconds_for KINDS WIDTHS ORDER BATCH
#
# Each record has a field of each width. Kinds come at random or in turn, up to BATCH records at a
# time. One odd byte near the end keeps the arena from being a single array.
seconds_for() {
  awk -v kinds="$1" -v widths="$2" -v order="$3" -v batch="$4" 'BEGIN {
    print "alloc 1 0 32000000"
    fields = split(widths, width, ",")
    random = 1
    at = 0
    for (n = 0; n < 200000; n++) {
      if (left == 0) {
        random = random * 16807 % 2147483647
        kind = (order == "random" ? random : kind + 1) % kinds
        left = 1 + int(random / 65536) % batch
      }

      left--
      for (i = 1; i <= fields; i++) {
        print "store", 8 * kind + i, at, width[i]
        at += width[i]
      }

      at += 8 + 8 * (kind % 3)
      if (n == 190000) print "store 0", at - 1, 1
    }
  }' > "$trace"
  start=$(date +%s)
  (ulimit -t 60 && "$PROGRAM" "$trace" > /dev/null) || exit 1
  echo $(($(date +%s) - start))
}

for shape in '16,4,4,8 random 1' '8,4,2,2 random 1' '8,8,8,8 random 1' '8,4,4 random 10' \
  '16,4,4,8 in_turn 1' '8,4,4 in_turn 3'; do
  few=$(seconds_for 25 $shape)
  for kinds in 1000 20000; do
    many=$(seconds_for $kinds $shape)
    echo "$shape: $few s for 25 kinds, $many s for $kinds"
    test "$many" -le $((2 * few + 2))
  done
done
