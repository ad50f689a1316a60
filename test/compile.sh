#!/bin/sh
# Has a C compiler confirm that each type has the size in its comment, and that each of its members
# is at the offset in its name.
set -eu

if ! command -v cc > /dev/null; then
  echo "there's no C compiler" > "$SKIP_FILE"
  exit 0
fi

check() {
  "$PROGRAM" "$1" > types.h
  awk '
    BEGIN { print "#include <stddef.h>\n#include \"types.h\"" }
    /^\/\/ .* allocated by / { size = $6 == "to" ? $7 : $5 }
    /^struct .*\{/ { type = "struct " $2; print "_Static_assert(sizeof(" type ") == " size ", \"\");" }
    /^  [^ ].*;/ {
      sub(/[[;].*/, "")
      name = $NF
      sub(/\*/, "", name)
      split(name, parts, "_")
      print "_Static_assert(offsetof(" type ", " name ") == 0x" parts[2] ", \"\");"
    }
  ' types.h > check.c
  grep -q offsetof check.c
  cc -std=c11 -Wall -Wextra -pedantic -Werror -fsyntax-only check.c
}

check "$(dirname "$0")/../examples/shapes.trace"

# Loops of any width and stride, which overlap at random, in 200 pairs of objects.
awk 'function below(n) { return int(rand() * n) }
  BEGIN {
    srand(1)
    for (pair = 1; pair <= 200; pair++) {
      base = 4096 * pair
      print "alloc", pair, base, 600 + below(9)
      print "alloc", pair, base + 2048, 600
      for (loop = below(8); loop > 0; loop--) {
        width = below(3) ? 2 ^ below(4) : 1 + below(20)
        value = width == 8 && below(2) ? 4096 * (1 + below(pair)) + below(2) : 0
        at = base + 2048 * below(2) + below(100)
        stride = width * (1 + below(4))
        for (i = below(6); i >= 0; i--) print "store", 10 * pair + loop, at + i * stride, width, value
      }
    }
  }' > random.trace
check random.trace
