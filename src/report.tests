import server/scenarios
import ./command { run_tool }

test "a long list of evidence is shortened, except with --full" with scenarios {
  var input = "alloc 1 100 4\n"
  for instruction in 1..=8 { input.add("load {instruction} 100 4\n") }
  start = "// 8 loads by 0x1, 0x2, 0x3, 0x4, 0x5, 0x6"
  expect run_tool("", input).stdout.contains("{start} and 2 more\n")
  expect run_tool("--full", input).stdout.contains("{start}, 0x7, 0x8\n")
}

test "nested arrays are declared, with the elements that were never touched" with scenarios {
  var input = "alloc 1 0 36\n"
  for offset in [0, 12, 24] { input.add("store 2 {offset} 4\n") }
  for offset in [4, 6, 8, 16, 28, 30] { input.add("load 3 {offset} 2\n") }
  expected = """
    struct type_1 \{
      struct \{
        uint32_t field_0;               // 3 stores by 0x2
        uint16_t array_4[3];            // 6 loads by 0x3
                                        // unknown in 3 of 9 elements: [1][1] to [1][2], [2][2]
        uint8_t unknown_a[2];
      } array_0[3];                     // 12 bytes each
    };
    """
  expect run_tool("", input).stdout.contains(expected)
}

test "a shortened list of unknown elements still counts them all" with scenarios {
  var input = "alloc 1 0 41\n"
  for offset in [0, 1, 3, 6, 10, 15, 21, 28, 40] { input.add("load 2 {offset} 1\n") }
  start = "unknown in 32 of 41 elements: [2], [4] to [5], [7] to [9], [11] to [14], [16] to [20]"
  expect run_tool("", input).stdout.contains("{start}, [22] to [27] and 1 more\n")
  expect run_tool("--full", input).stdout.contains("{start}, [22] to [27], [29] to [39]\n")
}
