#!/bin/sh
# Runs five million lines, half of them by a string helper that's spread over 200,000 short strings.
# The helper also reads a name inside each of the records that point to them.
set -eu

awk 'BEGIN {
  count = 200000
  for (i = 1; i <= count; i++) {
    record = 64 * i
    size = 5 + i % 8
    print "alloc 1", record, 24
    print "alloc 2", record + 32, size
    for (at = 0; at < size; at++) print "load 0x20", record + 32 + at, 1, 97
    for (at = 0; at < 4; at++) print "load 0x20", record + 8 + at, 1, 97
    print "store 3", record, 8, record + 32
    for (at = 0; at < 24; at += 8) print "load 0x90", record + at, 8, 7
  }

  for (i = 0; i < 1300000; i++) print "load 4", 64 * (1 + i * 7919 % count) + 16, 4
}' > trace

cat > expected <<'END'
#include <stdint.h>
#pragma pack(push, 1)
_Static_assert(sizeof(void *) == 8, "the trace's pointers have 8 bytes");

// 200,000 objects of 24 bytes, allocated by 0x1
// 600,000 bulk loads within 0x0-0x17 by 0x90
struct type_1 {
  struct type_2 *link_0;            // 200,000 stores by 0x3
                                    // values: 200,000 to type_2
  uint8_t array_8[4];               // 800,000 loads by 0x20
  uint8_t unknown_c[4];
  uint32_t field_10;                // 1,300,000 loads by 0x4
  uint8_t unknown_14[4];
};

// 200,000 objects of 5 to 12 bytes, allocated by 0x2
struct type_2 {
  uint8_t array_0[12];              // 1,700,000 loads by 0x20
};

#pragma pack(pop)
END
"$PROGRAM" --helper 0x20 --bulk 0x90 trace > out
diff expected out

echo '0x20 in type_1: 24 bytes from 0x1, 5 to 12 bytes from 0x2' > expected
"$PROGRAM" --joins trace > out
diff expected out
