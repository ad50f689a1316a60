#!/bin/sh
# Runs a trace of 2.6 million lines: a long list that's visited out of order, and a large matrix.
set -eu

awk 'BEGIN {
  nodes = 200000
  for (i = 1; i <= nodes; i++) print "alloc 1", 32 * i, 24
  for (i = 0; i < 4 * nodes; i++) {
    node = 32 * (1 + i * 7919 % nodes)
    print "load 2", node, 8, 32 * (1 + (i + 1) * 7919 % nodes)
    print "store 3", node + 16, 4, i
  }

  base = 100000000
  print "alloc 4", base, 800 * 1000 * 2
  for (column = 0; column < 1000; column++) {
    for (row = 0; row < 800; row++) print "load 5", base + 2000 * row + 2 * column, 2
  }
}' | "$PROGRAM" > out

cat > expected <<'END'
#include <stdint.h>
#pragma pack(push, 1)
_Static_assert(sizeof(void *) == 8, "the trace's pointers have 8 bytes");

// 200,000 objects of 24 bytes, allocated by 0x1
struct type_1 {
  struct type_1 *link_0;            // 800,000 loads by 0x2
                                    // values: 800,000 to type_1
  uint8_t unknown_8[8];
  uint32_t field_10;                // 800,000 stores by 0x3
  uint8_t unknown_14[4];
};

// 1 object of 1,600,000 bytes, allocated by 0x4
struct type_2 {
  uint16_t array_0[800][1000];      // 800,000 loads by 0x5
};

#pragma pack(pop)
END
diff expected out
