#!/bin/sh
# Runs five million lines, half of them skipped. They walk a tree whose leaves point to a static
# sentinel, and each of a thousand threads has a stack with a range of its own.
set -eu

awk 'BEGIN {
  nodes = 250000
  sentinel = 1088
  for (i = 1; i <= nodes; i++) print "alloc 1", 4096 + 32 * i, 24
  for (i = 0; i < 3 * nodes; i++) {
    n = 1 + i * 7919 % nodes
    node = 4096 + 32 * n
    print "load 2", node, 8, (2 * n <= nodes ? 4096 + 64 * n : sentinel)
    print "load 3", node + 8, 8, (2 * n < nodes ? 4096 + 64 * n + 32 : sentinel)
    print "load 4", node + 16, 4, n
  }

  for (i = 0; i < 500000; i++) {
    frame = 100000000 + 10000 * (i * 7919 % 1000)
    print "fill 5", frame, 64
    print "store 6", frame + 8, 8, 4128
    print "load 2", sentinel, 8, sentinel
    print "load 4", frame + 16, 4
    print "copy 7", frame + 32, sentinel, 24
  }
}' > trace

cat > expected <<'END'
#include <stdint.h>
#pragma pack(push, 1)
_Static_assert(sizeof(void *) == 8, "the trace's pointers have 8 bytes");

// 250,000 objects of 24 bytes, allocated by 0x1
struct type_1 {
  struct type_1 *link_0;            // 750,000 loads by 0x2
                                    // values: 375,000 to type_1, 375,000 inconclusive
  struct type_1 *link_8;            // 750,000 loads by 0x3
                                    // values: 374,997 to type_1, 375,003 inconclusive
  uint32_t field_10;                // 750,000 loads by 0x4
  uint8_t unknown_14[4];
};

#pragma pack(pop)
END
stacks=$(awk 'BEGIN {
  for (at = 100000000; at < 110000000; at += 10000) print "--skip", at "-" (at + 4095)
}')
"$PROGRAM" --skip 0x400-0x4ff $stacks trace > out
diff expected out
