// Tests that an array of records survives the other instructions that wander over it.
import server/scenarios
import ./command { expect_types }

// Fills `{ uint32_t id; char name[16]; uint32_t age; char city[8]; }` for each pair of lengths.
fn people_trace(lengths: [(Int, Int)]) -> Text {
  var input = "alloc 1 0 {32 * lengths.size}\n"
  for i, (name, city) in lengths {
    input.add("store 0x10 {32 * i} 4\n")
    for at in 0..name { input.add("store 0x30 {32 * i + 4 + at} 1\n") }
    input.add("store 0x20 {32 * i + 20} 4\n")
    for at in 0..city { input.add("store 0x30 {32 * i + 24 + at} 1\n") }
  }

  input
}

test "one instruction may fill two buffers of each record" with scenarios {
  types = """
    // 1 object of 128 bytes, allocated by 0x1
    struct type_1 \{
      struct \{
        uint32_t field_0;               // 4 stores by 0x10
        uint8_t array_4[16];            // 64 stores by 0x30
        uint32_t field_14;              // 4 stores by 0x20
        uint8_t array_18[8];            // 32 stores by 0x30
      } array_0[4];                     // 32 bytes each
    };
    """
  expect_types("", people_trace(List.filled(4, (16, 8))), types)
}

test "one instruction may write two strings of any lengths in each record" with scenarios {
  types = """
    // 1 object of 128 bytes, allocated by 0x1
    struct type_1 \{
      struct \{
        uint32_t field_0;               // 4 stores by 0x10
        uint8_t array_4[11];            // 26 stores by 0x30
                                        // unknown in 18 of 44 elements: [0][5] to [0][10], [2][3] to [2][10], [3][7] to [3][10]
        uint8_t unknown_f[5];
        uint32_t field_14;              // 4 stores by 0x20
        uint8_t array_18[6];            // 18 stores by 0x30
                                        // unknown in 6 of 24 elements: [0][4] to [0][5], [2][3] to [2][5], [3][5]
        uint8_t unknown_1e[2];
      } array_0[4];                     // 32 bytes each
    };
    """
  expect_types("", people_trace([(5, 4), (11, 6), (3, 3), (7, 5)]), types)
}

test "scattered reads of an inner array change only its comment" with scenarios {
  count = each(7, 0)
  var input = "alloc 1 1000 288\nalloc 2 2000 8\n"
  for record in 1000..1288 by 72 {
    input.add("store 0x10 {record} 8 2000\n")
    for offset in 8..72 by 8 { input.add("store 0x20 {record + offset} 8 {count}\n") }
  }

  for offset in [8, 32, 40, 88, 120, 152, 184, 240, 280] {
    input.add("load 0x30 {1000 + offset} 8 {count}\n")
  }

  types = """
    // 1 object of 288 bytes, allocated by 0x1
    struct type_1 \{
      struct \{
        struct type_2 *link_0;          // 4 stores by 0x10
                                        // values: 4 to type_2
        uint64_t array_8[8];            // 32 stores by 0x20; 9 loads by 0x30
      } array_0[4];                     // 72 bytes each
    };

    // 1 object of 8 bytes, allocated by 0x2
    struct type_2 \{
      uint8_t unknown_0[8];
    };
    """
  expect_types("", input, types, link_width: 8)
}

// This could as well be records that one instruction fills without a gap, and another reads.
test "a trace that a plain array would leave gets no records" with scenarios {
  var input = "alloc 1 0 48\n"
  for offset in 0..48 by 4 { input.add("store 0x10 {offset} 4\n") }
  for offset in [4, 20, 28, 32] { input.add("load 0x14 {offset} 4\n") }
  types = """
    // 1 object of 48 bytes, allocated by 0x1
    struct type_1 \{
      uint32_t array_0[12];             // 12 stores by 0x10; 4 loads by 0x14
    };
    """
  expect_types("", input, types)
}
