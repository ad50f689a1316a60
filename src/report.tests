import server/scenarios { CommandResult }
import ./command { expect_types, run_tool }

test "a long list of evidence is shortened, except with --full" with scenarios {
  var input = "alloc 1 100 4\n"
  for instruction in 1..=8 { input.add("load {instruction} 100 4\n") }
  start = "// 8 loads by 0x1, 0x2, 0x3, 0x4, 0x5, 0x6"
  expect run_tool("", input).stdout.contains("{start} and 2 more\n")
  expect run_tool("--full", input).stdout.contains("{start}, 0x7, 0x8\n")
}

test "nested arrays are declared, with the elements that were never touched" with scenarios {
  var input = "alloc 1 0 36\n"
  for offset in [0, 12, 24] { input.add("store 2 {offset} 4\n") }
  for offset in [4, 6, 8, 16, 28, 30] { input.add("load 3 {offset} 2\n") }
  expected = """
    struct type_1 \{
      struct \{
        uint32_t field_0;               // 3 stores by 0x2
        uint16_t array_4[3];            // 6 loads by 0x3
                                        // unknown in 3 of 9 elements: [1][1] to [1][2], [2][2]
        uint8_t unknown_a[2];
      } array_0[3];                     // 12 bytes each
    };
    """
  expect run_tool("", input).stdout.contains(expected)
}

test "a shortened list of unknown elements still counts them all" with scenarios {
  var input = "alloc 1 0 41\n"
  for offset in [0, 1, 3, 6, 10, 15, 21, 28, 40] { input.add("load 2 {offset} 1\n") }
  start = "unknown in 32 of 41 elements: [2], [4] to [5], [7] to [9], [11] to [14], [16] to [20]"
  expect run_tool("", input).stdout.contains("{start}, [22] to [27] and 1 more\n")
  expect run_tool("--full", input).stdout.contains("{start}, [22] to [27], [29] to [39]\n")
}

test "an odd width gets a typedef, and a type of no bytes is only named" with scenarios {
  input = """
    alloc 1 0x1000 24
    alloc 2 0x2000 0
    store 0x10 0x1000 8 1
    load 0x14 0x1004 4
    store 0x18 0x1008 10
    """
  stdout = """
    #include <stdint.h>
    #pragma pack(push, 1)
    typedef struct \{ uint8_t bytes[10]; } bytes10_t;

    // 1 object of 24 bytes, allocated by 0x1
    struct type_1 \{
      union \{
        uint64_t field_0_alt1;          // 1 store by 0x10
        struct \{
          uint8_t unknown_0[4];
          uint32_t field_4;             // 1 load by 0x14
        } record_0_alt2;                // 8 bytes
      } union_0;                        // 8 bytes
      bytes10_t field_8;                // 1 store by 0x18
      uint8_t unknown_12[6];
    };

    // 1 object of 0 bytes, allocated by 0x2
    struct type_2;

    #pragma pack(pop)

    """
  expect run_tool("", input) == CommandResult { stdout }
}

test "--full changes only the ends of lists that have a seventh item" with scenarios {
  var input = "alloc 1 0x1000 80\nalloc 2 0x2000 4\n"
  for i in [0, 1, 3, 6, 10, 15, 21, 28, 39] { input.add("load 0x10 {0x1000 + 2 * i} 2\n") }
  for instruction in reverse 0x21..=0x27 { input.add("store {instruction} 0x2000 4\n") }
  runs = "[2], [4] to [5], [7] to [9], [11] to [14], [16] to [20], [22] to [27]"
  (arguments, more_runs, more_stores) =
    each(("", " and 1 more", " and 1 more"), ("--full", ", [29] to [38]", ", 0x27"))
  types = """
    // 1 object of 80 bytes, allocated by 0x1
    struct type_1 \{
      uint16_t array_0[40];             // 9 loads by 0x10
                                        // unknown in 31 of 40 elements: {runs}{more_runs}
    };

    // 1 object of 4 bytes, allocated by 0x2
    struct type_2 \{
      uint32_t field_0;                 // 7 stores by 0x21, 0x22, 0x23, 0x24, 0x25, 0x26{more_stores}
    };
    """
  expect_types(arguments, input, types)
}
