#!/bin/sh
# Has a C compiler confirm that each type, record and union has the size in its comment, and that
# each member, at every depth, is at the offset in its name.
set -eu

if ! command -v cc > /dev/null; then
  echo "there's no C compiler" > "$SKIP_FILE"
  exit 0
fi

# Usage: check TRACE POINTER_SIZE [COMPILER_FLAG...]
check() {
  "$PROGRAM" --pointer-size "$2" "$1" > types.h
  shift 2
  awk '
    function assert(fact) { print "_Static_assert(" fact ", \"\");" }

    # A member is named on its last line, so this goes through the lines backward.
    function check_members(   depth, path, words, parts, code, name, first) {
      for (depth = 0; count > 0; count--) {
        code = lines[count]
        sub(/ *\/\/.*/, "", code)
        if (code == "") continue
        if (code ~ /\{$/) { depth--; continue }

        first = words[split(code, words, " ")]
        gsub(/[*;]/, "", first)
        gsub(/\[[0-9]+\]/, "[0]", first)
        split(first, parts, /[_[]/)
        name = path[depth] first
        assert("offsetof(" type ", " name ") == 0x" parts[2])
        if (words[1] == "}") {
          split(lines[count], words, " ")
          assert("sizeof(((" type " *)0)->" name ") == " words[4])
          path[++depth] = name "."
        }
      }
    }

    BEGIN { print "#include <stddef.h>\n#include \"types.h\"" }
    /^\/\/ .* allocated by / { size = $6 == "to" ? $7 : $5 }
    /^struct .*\{/ { type = "struct " $2; assert("sizeof(" type ") == " size) }
    /^  / { lines[++count] = $0 }
    /^\};/ { check_members() }
  ' types.h > check.c

  # Nothing was skipped.
  test "$(grep -c offsetof check.c)" = "$(grep -c '^  [^/]*;' types.h)"
  cc "$@" -std=c11 -Wall -Wextra -pedantic -Werror -fsyntax-only check.c
}

# Loops of any width and stride, which overlap at random, in 200 pairs of objects. Some are nested.
random_trace() {
  awk -v pointer_size="$1" 'function below(n) { return int(rand() * n) }
    BEGIN {
      srand(1)
      for (pair = 1; pair <= 200; pair++) {
        base = 4096 * pair
        print "alloc", pair, base, 900 + below(9)
        print "alloc", pair, base + 2048, 900
        for (loop = below(8); loop > 0; loop--) {
          width = below(3) ? 2 ^ below(4) : 1 + below(20)
          value = width == pointer_size && below(2) ? 4096 * (1 + below(pair)) + below(2) : 0
          at = base + 2048 * below(2) + below(100)
          stride = width * (1 + below(4))
          last = below(6)
          for (row = below(2) * below(4); row >= 0; row--) {
            for (i = last; i >= 0; i--) {
              print "store", 10 * pair + loop, at + 96 * row + i * stride, width, value
            }
          }
        }
      }
    }' > random.trace
}

check "$(dirname "$0")/../examples/shapes.trace" 8

random_trace 8
check random.trace 8
grep -q 'offsetof(.*\[0\]\..*\[0\]\.' check.c

# Not every compiler has a 32-bit target.
if echo 'int x;' | cc -m32 -fsyntax-only -x c - 2> /dev/null; then
  random_trace 4
  check random.trace 4 -m32 -ffreestanding
  grep -q 'sizeof(void \*) == 4' types.h
fi
