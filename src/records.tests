// Tests when an array of records wins over the other instructions that wander over it.
import server/scenarios
import ./command { expect_types }
import ./sketch { inferred }

test "three records that need no union win over an array that needs one" {
  expect inferred(96, "1@8..88/16 8@16,48,80 4@32,64") == "3*(4 ?4 1 ?7 8 1 ?7)"
  expect inferred(48, "4@0..48/8 2@4..48/16 4@12..48/16") == "3*(4 2 ?2 4 4)"
  expect inferred(32, "4@0..32/8 2@4..32/16 4@12..32/16") == "4*(4 <4|2>)"
  expect inferred(48, "4@0..48/8 2@4..48/16 4@12..48/16 1@12..48/16") == "6*(4 <4|2|1>)"
}

test "a variant's few regular steps don't break up a table of tagged values" {
  expect inferred(64, "4@0..64/8 2@4,20,36,60 4@12,28,44,52") == "8*(4 <4|2>)"
}

test "two alike halves of a record aren't two records" {
  expect inferred(48, "4@0..48/16 4@8..48/16 2@4..48/8,6..48/8") == "3*(4 2*2 4 2*2)"
  expect inferred(48, "1@0..48/8,1,2,9,25 4@12..48/16") == "3*(3*1 ?5 2*1 ?2 4)"
}

test "a read of every second item doesn't join an inner array to the field after it" {
  expect inferred(48, "4@0..48/16,4..48/16,8..48/16 4@12..48/16 4@0,4..48/8") == "3*(3*4 4)"
}

test "a longer candidate isn't laid across records that won ahead of their turn" {
  wanderer = "2@56..376/64,592..912/64,1144..1168/2,1248..1272/2"
  expect inferred(1280, "2@328..376/16,864..912/16 8@352,368 {wanderer}")
    == "?8 5*(?48 2 ?14) 3*(2 ?6 8) ?168 5*(?48 2 ?14) 3*(2 ?14) ?232 12*2 ?80 12*2 ?8"
}

test "an unrolled loop makes no records of what another instruction takes for one array" {
  unrolled = "4@0..128/16 4@4..128/16 4@8..128/16 4@12..128/16"
  expect inferred(128, "{unrolled} 4@0..128/4") == "32*4"
  expect inferred(128, "{unrolled} 4@0,4,16,28,48,60,68,96,124") == "32*4"
  expect inferred(72, "4@0..72/8 4@4..72/24 4@12..72/24 4@20..72/24") == "9*(4 4)"
}

test "one routine may write the strings of several arrays of records" {
  strings = "4..40/12,5..40/12,6..40/12,10..40/12,44..92/12,45..92/12,46..92/12,50..92/12"
  expect inferred(92, "1@{strings} 2@8..40/12,48..92/12")
    == "?4 3*(3*1 ?1 2 1 ?5) ?4 4*(3*1 ?1 2 1 ?5)"
}

test "the last record keeps the end of its string" {
  expect inferred(64, "2@8..56/16 1@10,11,20,26,36,37,42,43,44,52,53,54,55")
    == "?8 3*(2 3*1 ?7 4*1) ?8"
}

test "a pair that's refused leaves the records inside it" {
  shared = "2@4,8,10,14,16,20,26,30,32,36,38,42"
  expect inferred(44, "4@0,22 1@6,7,12,13,18,19,28,29,34,35,40,41 {shared}")
    == "4 3*(2 2*1 2) 4 3*(2 2*1 2)"
}

test "lookups don't join inner arrays, or two arrays of records" {
  expect inferred(12, "1@0,1,4,5,8,9 1@2,3,6,7,10,11 1@2,3,5,8,11") == "3*(2*1 2*1)"
  expect inferred(20, "1@0,10 1@1,2,4,5,7,8,11,12,14,15,17,18 1@3,6,9,13,16,19 1@1,8,15")
    == "2*(1 3*(2*1 1))"
}

// Fills `{ uint32_t id; char name[16]; uint32_t age; char city[8]; }` for each pair of lengths.
fn people_trace(lengths: [(Int, Int)]) -> Text {
  var input = "alloc 1 0 {32 * lengths.size}\n"
  for i, (name, city) in lengths {
    input.add("store 0x10 {32 * i} 4\n")
    for at in 0..name { input.add("store 0x30 {32 * i + 4 + at} 1\n") }
    input.add("store 0x20 {32 * i + 20} 4\n")
    for at in 0..city { input.add("store 0x30 {32 * i + 24 + at} 1\n") }
  }

  input
}

test "one instruction may fill two buffers of each record" with scenarios {
  types = """
    // 1 object of 128 bytes, allocated by 0x1
    struct type_1 \{
      struct \{
        uint32_t field_0;               // 4 stores by 0x10
        uint8_t array_4[16];            // 64 stores by 0x30
        uint32_t field_14;              // 4 stores by 0x20
        uint8_t array_18[8];            // 32 stores by 0x30
      } array_0[4];                     // 32 bytes each
    };
    """
  expect_types("", people_trace(List.filled(4, (16, 8))), types)
}

test "one instruction may write two strings of any lengths in each record" with scenarios {
  types = """
    // 1 object of 128 bytes, allocated by 0x1
    struct type_1 \{
      struct \{
        uint32_t field_0;               // 4 stores by 0x10
        uint8_t array_4[11];            // 26 stores by 0x30
                                        // unknown in 18 of 44 elements: [0][5] to [0][10], [2][3] to [2][10], [3][7] to [3][10]
        uint8_t unknown_f[5];
        uint32_t field_14;              // 4 stores by 0x20
        uint8_t array_18[6];            // 18 stores by 0x30
                                        // unknown in 6 of 24 elements: [0][4] to [0][5], [2][3] to [2][5], [3][5]
        uint8_t unknown_1e[2];
      } array_0[4];                     // 32 bytes each
    };
    """
  expect_types("", people_trace([(5, 4), (11, 6), (3, 3), (7, 5)]), types)
}

test "scattered reads of an inner array change only its comment" with scenarios {
  count = each(7, 0)
  var input = "alloc 1 1000 288\nalloc 2 2000 8\n"
  for record in 1000..1288 by 72 {
    input.add("store 0x10 {record} 8 2000\n")
    for offset in 8..72 by 8 { input.add("store 0x20 {record + offset} 8 {count}\n") }
  }

  for offset in [8, 32, 40, 88, 120, 152, 184, 240, 280] {
    input.add("load 0x30 {1000 + offset} 8 {count}\n")
  }

  types = """
    // 1 object of 288 bytes, allocated by 0x1
    struct type_1 \{
      struct \{
        struct type_2 *link_0;          // 4 stores by 0x10
                                        // values: 4 to type_2
        uint64_t array_8[8];            // 32 stores by 0x20; 9 loads by 0x30
      } array_0[4];                     // 72 bytes each
    };

    // 1 object of 8 bytes, allocated by 0x2
    struct type_2 \{
      uint8_t unknown_0[8];
    };
    """
  expect_types("", input, types, link_width: 8)
}

// This could as well be records that one instruction fills without a gap, and another reads.
test "a trace that a plain array would leave gets no records" with scenarios {
  var input = "alloc 1 0 48\n"
  for offset in 0..48 by 4 { input.add("store 0x10 {offset} 4\n") }
  for offset in [4, 20, 28, 32] { input.add("load 0x14 {offset} 4\n") }
  types = """
    // 1 object of 48 bytes, allocated by 0x1
    struct type_1 \{
      uint32_t array_0[12];             // 12 stores by 0x10; 4 loads by 0x14
    };
    """
  expect_types("", input, types)
}
