import server/scenarios
import ./command { run_tool }

test "a copy is reported, but makes no boundary" with scenarios {
  input = """
    alloc 1 0x100 24
    alloc 2 0x200 16
    fill 3 0x100 24
    store 4 0x100 8
    copy 5 0x204 0x104 8
    copy 6 0x208 0x110 4
    """
  expected = """
    // 1 object of 24 bytes, allocated by 0x1
    // 1 fill within 0x0-0x17 by 0x3
    // 2 copies out within 0x4-0x13 by 0x5, 0x6
    struct type_1 \{
      uint64_t field_0;                 // 1 store by 0x4
      uint8_t unknown_8[16];
    };

    // 1 object of 16 bytes, allocated by 0x2
    // 2 copies in within 0x4-0xb by 0x5, 0x6
    struct type_2 \{
      uint8_t unknown_0[16];
    };
    """
  expect run_tool("", input).stdout.contains(expected)
}

test "one instruction's fills are counted, and their range takes in them all" with scenarios {
  input = "alloc 1 0x100 24\nfill 3 0x108 8\nfill 3 0x102 2\nfill 3 0x104 4\n"
  expect run_tool("", input).stdout.contains("// 3 fills within 0x2-0xf by 0x3\n")
}
