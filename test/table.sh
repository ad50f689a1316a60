#!/bin/sh
# Runs a table of a million links, which is read out of order two million times. The instruction
# that fills it also stores a number before it.
set -eu

awk 'BEGIN {
  links = 1000000
  table = 100000000
  print "alloc 1", table - 64, 64 + 8 * links
  print "store 3", table - 64, 8, 7
  for (i = 0; i < links; i++) {
    print "alloc 2", 32 * (i + 1), 16
    print "store 3", table + 8 * i, 8, 32 * (i + 1)
  }

  for (i = 0; i < 2 * links; i++) {
    slot = i * 7919 % links
    print "load 4", table + 8 * slot, 8, 32 * (slot + 1)
  }
}' | "$PROGRAM" > out

cat > expected <<'END'
#include <stdint.h>
#pragma pack(push, 1)
_Static_assert(sizeof(void *) == 8, "the trace's pointers have 8 bytes");

// 1 object of 8,000,064 bytes, allocated by 0x1
struct type_1 {
  uint64_t field_0;                 // 1 store by 0x3
  uint8_t unknown_8[56];
  struct type_2 *array_40[1000000]; // 1,000,000 stores by 0x3; 2,000,000 loads by 0x4
                                    // values: 3,000,000 to type_2
};

// 1,000,000 objects of 16 bytes, allocated by 0x2
struct type_2 {
  uint8_t unknown_0[16];
};

#pragma pack(pop)
END
diff expected out
