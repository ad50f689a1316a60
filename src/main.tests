// These tests run the real main on a simulated machine.
import server/scenarios { CommandResult, run_command, start_command }
import ./command { expect_refusal, expect_types, mistakes, run_tool }

const small_trace = """
  # Two objects from different sites, which one function reads.
  alloc 0x10 0x1000 32
  alloc 0x11 0x2000 32
  store 0x20 0x1000 4 7
  load  0x21 0x1000 4 7
  load  0x21 0x2000 4
  load  0x22 0x2008 8
  load  0x23 0x200c 2
  store 0x24 0x1010 10
  free  0x1000
  alloc 0x12 0x1000 0
  """

const small_output = """
  #include <stdint.h>
  #pragma pack(push, 1)
  typedef struct \{ uint8_t bytes[10]; } bytes10_t;

  // 2 objects of 32 bytes, allocated by 0x10, 0x11
  struct type_1 \{
    uint32_t field_0;                 // 1 store by 0x20; 2 loads by 0x21
    uint8_t unknown_4[4];
    union \{
      uint64_t field_8_alt1;          // 1 load by 0x22
      struct \{
        uint8_t unknown_8[4];
        uint16_t field_c;             // 1 load by 0x23
      } record_8_alt2;                // 6 bytes
    } union_8;                        // 8 bytes
    bytes10_t field_10;               // 1 store by 0x24
    uint8_t unknown_1a[6];
  };

  // 1 object of 0 bytes, allocated by 0x12
  struct type_2;

  #pragma pack(pop)

  """

fn with_tool(scene: fn()) {
  scenarios.run(main, autostart: false, files: [("small", small_trace)], scene)
}

test "a trace is read from a file or from standard input" with scenarios {
  with_tool(() => {
    expect run_command("small") == CommandResult { stdout: small_output }
    expect run_command("", input: small_trace) == CommandResult { stdout: small_output }
    expect run_command("-", input: small_trace) == CommandResult { stdout: small_output }
    expect run_command("", input: "") == CommandResult {
      stdout: "#include <stdint.h>\n#pragma pack(push, 1)\n\n#pragma pack(pop)\n",
    }
  })
}

test "a long list of evidence is shortened, except with --full" with scenarios {
  var input = "alloc 1 100 4\n"
  for instruction in 1..=8 { input.add("load {instruction} 100 4\n") }
  start = "// 8 loads by 0x1, 0x2, 0x3, 0x4, 0x5, 0x6"
  expect run_tool("", input).stdout.contains("{start} and 2 more\n")
  expect run_tool("--full", input).stdout.contains("{start}, 0x7, 0x8\n")
}

test "nested arrays are declared, with the elements that were never touched" with scenarios {
  var input = "alloc 1 0 36\n"
  for offset in [0, 12, 24] { input.add("store 2 {offset} 4\n") }
  for offset in [4, 6, 8, 16, 28, 30] { input.add("load 3 {offset} 2\n") }
  expected = """
    struct type_1 \{
      struct \{
        uint32_t field_0;               // 3 stores by 0x2
        uint16_t array_4[3];            // 6 loads by 0x3
                                        // unknown in 3 of 9 elements: [1][1] to [1][2], [2][2]
        uint8_t unknown_a[2];
      } array_0[3];                     // 12 bytes each
    };
    """
  expect run_tool("", input).stdout.contains(expected)
}

test "a shortened list of unknown elements still counts them all" with scenarios {
  var input = "alloc 1 0 41\n"
  for offset in [0, 1, 3, 6, 10, 15, 21, 28, 40] { input.add("load 2 {offset} 1\n") }
  start = "unknown in 32 of 41 elements: [2], [4] to [5], [7] to [9], [11] to [14], [16] to [20]"
  expect run_tool("", input).stdout.contains("{start}, [22] to [27] and 1 more\n")
  expect run_tool("--full", input).stdout.contains("{start}, [22] to [27], [29] to [39]\n")
}

test "an array has rows if an instruction goes down its columns" with scenarios {
  var by_rows = "alloc 1 0 48\n", by_columns = copy by_rows
  for i in 0..12 {
    by_rows.add("load 2 {4 * i} 4\n")
    by_columns.add("load 2 {16 * (i % 3) + 4 * (i / 3)} 4\n")
  }

  expect run_tool("", by_rows).stdout.contains("uint32_t array_0[12];")
  expect run_tool("", by_columns).stdout.contains("uint32_t array_0[3][4];")
}

const linked_trace = """
  alloc 1 0x100 48
  alloc 1 0x200 48
  alloc 2 0x300 16
  load 9 0x100 8 0x200
  load 9 0x200 8 0
  store 10 0x100 8 0x100  # An instruction that shows nothing goes along with the others.
  store 11 0x108 8 0x304
  store 11 0x208 8 0x30c
  store 12 0x110 8 0x300
  store 13 0x210 8 42
  store 14 0x118 8 0x300
  store 14 0x218 8 42
  store 15 0x120 8 0x300
  store 15 0x128 8 0x300
  """

test "values that consistently point into other objects become links" with scenarios {
  expected = """
    _Static_assert(sizeof(void *) == 8, "the trace's pointers have 8 bytes");

    // 2 objects of 48 bytes, allocated by 0x1
    struct type_1 \{
      struct type_1 *link_0;            // 1 store by 0xa; 2 loads by 0x9
                                        // values: 1 to type_1, 1 null, 1 inconclusive
      void *link_8;                     // 2 stores by 0xb
                                        // values: 2 to type_2 at 0x4-0xc
      union \{
        struct type_2 *link_10_alt1;    // 1 store by 0xc
                                        // values: 1 to type_2
        uint64_t field_10_alt2;         // 1 store by 0xd
      } union_10;                       // 8 bytes
      uint64_t field_18;                // 2 stores by 0xe
                                        // values: 1 to type_2, 1 to no object
      struct type_2 *array_20[2];       // 2 stores by 0xf
                                        // values: 2 to type_2
    };
    """
  expect run_tool("", linked_trace).stdout.contains(expected)
}

test "an instruction's loads and its stores are judged apart" with scenarios {
  input = "alloc 1 0x100 8\nalloc 2 0x200 8\nload 3 0x100 8 0x200\nstore 3 0x100 8 42\n"
  output = run_tool("", input).stdout
  expect output.contains("struct type_2 *link_0_alt1;     // 1 load by 0x3\n")
  expect output.contains("uint64_t field_0_alt2;          // 1 store by 0x3\n")
}

test "only a value of the pointer size can be a link" with scenarios {
  input = "alloc 1 0x100 4\nalloc 2 0x200 4\nstore 3 0x100 4 0x200\n"
  expect run_tool("", input).stdout.contains("uint32_t field_0;")
  small = run_tool("--pointer-size 4", input).stdout
  expect small.contains("struct type_2 *link_0;") and small.contains("sizeof(void *) == 4")
  expect run_tool("--pointer-size 2", input).exit_code == 2
}

test "a 32-bit program has no allocation above its address space" with scenarios {
  for place in ["0x7f0000000000 8", "0x100000000 0", "0xfffffff8 9"] {
    expect_refusal(
      "--pointer-size 4",
      "alloc 1 {place}\n",
      1,
      "the allocation runs past the end of the address space",
    )
  }

  for place in ["0xfffffff8 8", "0xffffffff 0"] {
    expect run_tool("--pointer-size 4", "alloc 1 {place}\n").exit_code == 0
  }
}

test "a copy is reported, but makes no boundary" with scenarios {
  input = """
    alloc 1 0x100 24
    alloc 2 0x200 16
    fill 3 0x100 24
    store 4 0x100 8
    copy 5 0x204 0x104 8
    copy 6 0x208 0x110 4
    """
  expected = """
    // 1 object of 24 bytes, allocated by 0x1
    // 1 fill within 0x0-0x17 by 0x3
    // 2 copies out within 0x4-0x13 by 0x5, 0x6
    struct type_1 \{
      uint64_t field_0;                 // 1 store by 0x4
      uint8_t unknown_8[16];
    };

    // 1 object of 16 bytes, allocated by 0x2
    // 2 copies in within 0x4-0xb by 0x5, 0x6
    struct type_2 \{
      uint8_t unknown_0[16];
    };
    """
  expect run_tool("", input).stdout.contains(expected)
}

test "one instruction's fills are counted, and their range takes in them all" with scenarios {
  input = "alloc 1 0x100 24\nfill 3 0x108 8\nfill 3 0x102 2\nfill 3 0x104 4\n"
  expect run_tool("", input).stdout.contains("// 3 fills within 0x2-0xf by 0x3\n")
}

test "a mistake is reported with its line, and nothing is declared" with scenarios {
  for (line, message) in mistakes {
    expect_refusal("", "alloc 1 100 8\n\n{line}\nload 1 100 4\n", 3, message)
  }
}

test "lines are counted whatever they hold, and however they end" with scenarios {
  for ending in ["\n", "\r\n"] {
    lines: List<Text> = [
      "# {"long ".repeat(20_000)}",
      "",
      " ",
      "alloc 1 100 8",
      "free 100",
      "load 1 100 4",
    ]
    expect_refusal("", lines.join(ending), 6, "the address isn't in a live allocation")
  }
}

test "a missing file, a wrong option and --help" with scenarios {
  expect run_tool("x", "")
    == CommandResult { exit_code: 2, stderr: "restruct: \"x\": no such file or folder\n" }
  expect run_tool("--fast", "").exit_code == 2
  expect run_tool("--help", "").stdout.contains("load INSTRUCTION ADDRESS WIDTH [VALUE]")
}

test "a reader that goes away ends the tool with 141" with scenarios {
  with_tool(() => {
    process = start_command("small")
    process.close_output()
    expect process.wait_for_exit(1m) == 141
  })
}

test "a bulk routine's lines come after the fills and copies, stores first" with scenarios {
  input = """
    alloc 0x90 0x100 16
    load 0x90 0x104 3
    store 0x91 0x108 8 7
    load 0x92 0x100 2
    copy 0x90 0x100 0x108 8
    fill 0x91 0x100 16
    """
  types = """
    // 1 object of 16 bytes, allocated by 0x90
    // 1 fill within 0x0-0xf by 0x91
    // 1 copy in within 0x0-0x7 by 0x90
    // 1 copy out within 0x8-0xf by 0x90
    // 1 bulk store within 0x8-0xf by 0x91
    // 2 bulk loads within 0x0-0x6 by 0x90, 0x92
    struct type_1 \{
      uint8_t unknown_0[16];
    };
    """
  arguments = each("--bulk 0x90-0x92", "--bulk 146 --bulk 144-0X91", "--bulk 0-0xffffffffffffffff")
  expect_types(arguments, input, types)
}

test "a named routine's mistakes are refused like any other" with scenarios {
  arguments = each("--bulk 0-0x90", "--helper 0-0x90")
  overrun = "alloc 1 0x1000 12\nload 0x90 0x1000 8\nload 0x90 0x1008 8\n"
  expect_refusal(arguments, overrun, 3, "the bytes run past the end of their allocation")

  for (line, message) in mistakes + [("store 1 100 1 256", "the value doesn't fit in the width")] {
    expect_refusal(arguments, "alloc 1 100 8\n{line}\n", 2, message)
  }
}

const bad_ranges: List<Text> = [
  "", "-", "x", "0x", "1-", "-1", "1--2", "1-2-3", "1,2", "+1", "0x24-0x20", "0x10000000000000000",
]

test "a malformed or backward range is refused, with its option's name" with scenarios {
  option = each("--bulk", "--helper", "--skip")
  for range in bad_ranges {
    refusal = run_tool("{option} 1 {option}={range}", "alloc 1 0x1000 8\n")
    expect refusal.exit_code == 2 and refusal.stdout == ""
    expect refusal.stderr.lines()[0].contains(option)
  }
}

test "a helper joins nothing, and is judged apart in each type" with scenarios {
  input = """
    alloc 1 0x1000 16
    alloc 2 0x2000 24
    store 0x10 0x1000 4 7
    store 0x14 0x2000 8 77
    store 0x20 0x1004 1 97
    store 0x20 0x1005 1 98
    store 0x20 0x1006 1 0
    store 0x20 0x2010 1 97
    store 0x20 0x2011 1 98
    store 0x20 0x2012 1 99
    store 0x20 0x2013 1 0
    store 0x24 0x1008 8 5
    store 0x24 0x2008 8 0x1000
    """
  types = """
    // 1 object of 16 bytes, allocated by 0x1
    struct type_1 \{
      uint32_t field_0;                 // 1 store by 0x10
      uint8_t array_4[3];               // 3 stores by 0x20
      uint8_t unknown_7[1];
      uint64_t field_8;                 // 1 store by 0x24
    };

    // 1 object of 24 bytes, allocated by 0x2
    struct type_2 \{
      uint64_t field_0;                 // 1 store by 0x14
      struct type_1 *link_8;            // 1 store by 0x24
                                        // values: 1 to type_1
      uint8_t array_10[4];              // 4 stores by 0x20
      uint8_t unknown_14[4];
    };
    """
  expect_types("--helper 0x20-0x24", input, types, link_width: 8)
}

test "a helper's access goes to a type that's settled later" with scenarios {
  input = """
    alloc 1 0x1000 12
    alloc 2 0x2000 12
    alloc 3 0x3000 12
    alloc 4 0x4000 12
    load 0x20 0x1000 4
    load 0x20 0x2004 4
    load 0x20 0x3008 4
    load 0x20 0x4000 4
    free 0x2000
    store 0x21 0x1008 2 1
    store 0x21 0x4008 2 1
    """
  types = """
    // 2 objects of 12 bytes, allocated by 0x1, 0x4
    struct type_1 \{
      uint32_t field_0;                 // 2 loads by 0x20
      uint8_t unknown_4[4];
      uint16_t field_8;                 // 2 stores by 0x21
      uint8_t unknown_a[2];
    };

    // 1 object of 12 bytes, allocated by 0x2
    struct type_2 \{
      uint8_t unknown_0[4];
      uint32_t field_4;                 // 1 load by 0x20
      uint8_t unknown_8[4];
    };

    // 1 object of 12 bytes, allocated by 0x3
    struct type_3 \{
      uint8_t unknown_0[8];
      uint32_t field_8;                 // 1 load by 0x20
    };
    """
  expect_types("--helper 32 --helper 0x500-0x600", input, types)
}

test "an object that only helpers touched goes where a never-accessed one does" with scenarios {
  input = """
    alloc 0x28 0x1000 8
    alloc 0x28 0x2000 8
    alloc 0x28 0x3000 3
    alloc 0x28 0x4000 5
    store 0x10 0x1000 4 1
    load 0x20 0x2000 2
    load 0x24 0x3000 1
    load 0x24 0x3001 1
    load 0x24 0x3002 1
    """
  types = """
    // 2 objects of 8 bytes, allocated by 0x28
    struct type_1 \{
      union \{
        uint32_t field_0_alt1;          // 1 store by 0x10
        uint16_t field_0_alt2;          // 1 load by 0x20
      } union_0;                        // 4 bytes
      uint8_t unknown_4[4];
    };

    // 2 objects of 3 to 5 bytes, allocated by 0x28
    struct type_2 \{
      uint8_t array_0[3];               // 3 loads by 0x24
      uint8_t unknown_3[2];
    };
    """
  expect_types("--helper 0x20-0x2f", input, types)
}

test "an instruction that's named both ways is bulk" with scenarios {
  input = """
    alloc 1 0x1000 24
    alloc 2 0x2000 16
    fill 0x92 0x1000 24
    store 0x10 0x1000 4 1
    store 0x80 0x1004 2 2
    load 0x90 0x1000 8 0x200000001
    load 0x90 0x1008 8 0
    load 0x90 0x1010 8 0
    store 0x94 0x1008 8 0x2000
    load 0x90 0x2008 8 0
    """
  types = """
    // 1 object of 24 bytes, allocated by 0x1
    // 1 fill within 0x0-0x17 by 0x92
    // 1 bulk store within 0x8-0xf by 0x94
    // 3 bulk loads within 0x0-0x17 by 0x90
    struct type_1 \{
      uint32_t field_0;                 // 1 store by 0x10
      uint16_t field_4;                 // 1 store by 0x80
      uint8_t unknown_6[18];
    };

    // 1 object of 16 bytes, allocated by 0x2
    // 1 bulk load within 0x8-0xf by 0x90
    struct type_2 \{
      uint8_t unknown_0[16];
    };
    """
  expect_types("--bulk 0x90-0x94 --helper 0x80-0xff", input, types)
}

test "a helper's steps in one type aren't interrupted by its visits to another" with scenarios {
  var input = "alloc 1 0 48\nalloc 2 100 48\n"
  for i in 0..12 {
    input.add("load 3 {16 * (i % 3) + 4 * (i / 3)} 4\nload 3 {100 + 4 * i} 4\n")
  }

  apart = run_tool("--helper 3", input).stdout
  expect apart.contains("type_1 \{\n  uint32_t array_0[3][4];")
  expect apart.contains("type_2 \{\n  uint32_t array_0[12];")

  // Once the two are joined, no access follows another to the same object.
  joined = input + "load 4 0 4\nload 4 100 4\n"
  expect run_tool("--helper 3", joined) == run_tool("", joined)
}

test "naming a helper doesn't reorder a union" with scenarios {
  for range in ["12", "13", "12-13", "9-15"] {
    expect run_tool("--helper {range}", linked_trace) == run_tool("", linked_trace)
  }
}

test "--joins lists the ordinary instructions that touched unlike objects" with scenarios {
  input = """
    alloc 2 0x1000 24
    alloc 1 0x2000 16
    alloc 2 0x3000 2048
    alloc 3 0x4000 1
    alloc 3 0x5000 9
    alloc 1 0x6000 16
    load 0x30 0x4000 1
    load 0x30 0x5000 1
    load 0x20 0x1000 4
    store 0x20 0x2000 8 5
    load 0x20 0x3000 4
    store 0x10 0x2008 4 1
    store 0x10 0x6008 4 1
    copy 0x40 0x1000 0x5000 8
    """
  (arguments, stdout) = each(
    (
      "--joins",
      """
        0x20 in type_1: 16 bytes from 0x1, 24 to 2,048 bytes from 0x2
        0x30 in type_2: 1 to 9 bytes from 0x3

        """,
    ),
    ("--joins --helper 0x20", "0x30 in type_3: 1 to 9 bytes from 0x3\n"),
    ("--joins --helper 0x20 --bulk 0x30", ""),
  )
  expect run_tool(arguments, input) == CommandResult { stdout }
}

test "a join's sites stop at six without --full, but no line is left out" with scenarios {
  var input = ""
  for site in reverse 1..=8 {
    input.add("alloc {site} {site} 1\n")
    for instruction in reverse 1..=8 { input.add("load {instruction} {site} 1\n") }
  }

  start = List.filled_by(6, i => "1 byte from 0x{i + 1}").join(", ")
  (arguments, end) =
    each(("--joins", " and 2 more"), ("--joins --full", ", 1 byte from 0x7, 1 byte from 0x8"))
  stdout = List.filled_by(8, i => "0x{i + 1} in type_1: {start}{end}\n").join("")
  expect run_tool(arguments, input) == CommandResult { stdout }
}

test "a bad trace gets no report" with scenarios {
  input = "alloc 1 100 8\nalloc 2 300 8\nload 3 100 1\nload 3 300 1\n"
  for (line, message) in mistakes { expect_refusal("--joins", input + line, 5, message) }
}

test "a skipped access isn't counted, and interrupts no steps" with scenarios {
  input = """
    store 0x10 0x7000 4 1
    alloc 1 0x1000 16
    store 0x10 0x1000 4 1
    store 0x14 0x1008 2 5
    store 0x14 0x7ffe 2 5
    store 0x14 0x100a 2 6
    load 0x18 0x7010 8 0x1000
    store 0x14 0x100c 2 7
    """
  types = """
    // 1 object of 16 bytes, allocated by 0x1
    struct type_1 \{
      uint32_t field_0;                 // 1 store by 0x10
      uint8_t unknown_4[4];
      uint16_t array_8[3];              // 3 stores by 0x14
      uint8_t unknown_e[2];
    };
    """
  expect_types("--skip 0x7000-0x7fff", input, types)
}

test "each side of a copy is skipped on its own" with scenarios {
  input = """
    alloc 1 0x1000 24
    fill 0x30 0x7000 4096
    copy 0x34 0x7100 0x400 16
    copy 0x34 0x1008 0x7100 16
    copy 0x38 0x7200 0x1000 4
    store 0x10 0x1000 4 9
    """
  types = """
    // 1 object of 24 bytes, allocated by 0x1
    // 1 copy in within 0x8-0x17 by 0x34
    // 1 copy out within 0x0-0x3 by 0x38
    struct type_1 \{
      uint32_t field_0;                 // 1 store by 0x10
      uint8_t unknown_4[20];
    };
    """
  expect_types("--skip 0x400-0x4ff --skip 0x7000-0x7fff", input, types)
}

test "a skipped access joins nothing, whichever instruction made it" with scenarios {
  input = """
    alloc 1 0x1000 16
    alloc 2 0x2000 24
    load 0x10 0x1000 4
    load 0x10 0x7000 4
    load 0x20 0x7004 1
    store 0x24 0x7008 8 0
    load 0x30 0x1008 4
    load 0x30 0x7008 4
    load 0x30 0x2008 4
    """
  stdout = """
    0x30 in type_1: 16 bytes from 0x1, 24 bytes from 0x2

    """
  expect run_tool("--joins --helper 0x20 --bulk 0x24 --skip 0x7000-0x7fff", input)
    == CommandResult { stdout }
}

test "bytes that no one range has all of are refused as before" with scenarios {
  arguments =
    "--skip 0x7000-0x7fff --skip 0x8000-0x8fff --skip 0xfffffffffffffff8-0xffffffffffffffff"
  (skipped, refused) = each(
    ("load 0x10 0x7ff8 8", "load 0x10 0x7ff9 8"),
    ("store 0x10 0x7000 2", "store 0x10 0x6fff 2"),
    ("fill 0x10 0x7000 0x1000", "fill 0x10 0x7000 0x1001"),
    ("copy 0x10 0x8ff8 0x1000 8", "copy 0x10 0x8ff9 0x1000 8"),
    ("copy 0x10 0x1000 0x8ff8 8", "copy 0x10 0x1000 0x8ff9 8"),
    ("copy 0x10 0x7000 0x8000 8", "copy 0x10 0x7000 0x2000 8"),
    ("copy 0x10 0x8000 0x7000 8", "copy 0x10 0x2000 0x7000 8"),
    ("load 0x10 0xfffffffffffffff8 8", "load 0x10 0xfffffffffffffff9 8"),
  )
  input = "alloc 1 0x1000 8\n{skipped}\n{refused}\n"
  expect_refusal(arguments, input, 3, "the address isn't in a live allocation")
}

test "a malformed line is refused, even in a skipped range" with scenarios {
  input = "store 0x10 0x7000 1 255\nstore 0x10 0x7000 1 256\n"
  expect_refusal("--skip 0x7000-0x7fff", input, 2, "the value doesn't fit in the width")
}

test "a range hides none of an object, whether it takes in all of it or a part" with scenarios {
  input = """
    alloc 1 0x1000 16
    store 0x10 0x1006 4
    store 0x14 0x100c 4
    alloc 2 0x1010 4
    store 0x14 0x1010 4
    free 0x1010
    """
  types = """
    // 2 objects of 4 to 16 bytes, allocated by 0x1, 0x2
    struct type_1 \{
      uint32_t field_0;                 // 1 store by 0x14
      uint8_t unknown_4[2];
      uint32_t field_6;                 // 1 store by 0x10
      uint8_t unknown_a[2];
      uint32_t field_c;                 // 1 store by 0x14
    };
    """
  expect_types("--skip 0x1008-0x1fff", input, types)
}

test "a pointer to a skipped sentinel doesn't spoil a link" with scenarios {
  input = """
    alloc 1 0x1000 16
    store 0x10 0x1000 8 0x440
    store 0x14 0x1008 8 0x480
    alloc 1 0x2000 16
    store 0x10 0x2000 8 0x440
    store 0x14 0x2008 8 0x490
    store 0x18 0x1000 8 0x2000
    load 0x20 0x1000 8 0x2000
    load 0x20 0x2000 8 0x440
    load 0x20 0x440 8 0x440
    """
  types = """
    // 2 objects of 16 bytes, allocated by 0x1
    struct type_1 \{
      struct type_1 *link_0;            // 3 stores by 0x10, 0x18; 2 loads by 0x20
                                        // values: 2 to type_1, 3 inconclusive
      uint64_t field_8;                 // 2 stores by 0x14
    };
    """
  expect_types("--skip 0x400-0x4ff", input, types, link_width: 8)
}

test "a value in a skipped range is inconclusive, but zero is still null" with scenarios {
  input = """
    alloc 1 0x1000 16
    alloc 2 0x2000 4
    store 0x10 0x1000 4 0x2000
    store 0x10 0x1000 4 0
    store 0x10 0x1000 4 0xff
    store 0x10 0x1000 4 0x500
    store 0x14 0x1008 4 0x2000
    store 0x14 0x1008 4 0x100
    """
  types = """
    // 1 object of 16 bytes, allocated by 0x1
    struct type_1 \{
      struct type_2 *link_0;            // 4 stores by 0x10
                                        // values: 1 to type_2, 1 null, 2 inconclusive
      uint8_t unknown_4[4];
      uint32_t field_8;                 // 2 stores by 0x14
                                        // values: 1 to type_2, 1 to no object
      uint8_t unknown_c[4];
    };

    // 1 object of 4 bytes, allocated by 0x2
    struct type_2 \{
      uint8_t unknown_0[4];
    };
    """
  expect_types("--pointer-size 4 --skip 0-0xff --skip 0x500", input, types, link_width: 4)
}

test "a pointer to an object in a skipped range counts, for a helper too" with scenarios {
  input = """
    alloc 1 0x1000 8
    alloc 2 0x2000 8
    alloc 3 0x440 8
    store 0x10 0x1000 8 0x2000
    store 0x10 0x1000 8 0x440
    """
  expected = """
    struct type_1 \{
      void *link_0;                     // 2 stores by 0x10
                                        // values: 1 to type_2, 1 to type_3
    """
  arguments = each("--skip 0x400-0x4ff", "--skip 0x440 --helper 0x10")
  expect run_tool(arguments, input).stdout.contains(expected)
}

test "an object in a skipped range is recorded while it's live" with scenarios {
  input = """
    alloc 1 0x440 16
    alloc 2 0x1000 8
    store 0x10 0x440 4 7
    store 0x10 0x43c 4 7
    store 0x10 0x450 4 7
    store 0x14 0x1000 8 0x440
    store 0x14 0x1000 8 0x480
    fill 0x18 0x448 8
    copy 0x1c 0x444 0x480 4
    free 0x440
    load 0x20 0x448 8 1
    load 0x24 0x1000 8 0x440
    """
  types = """
    // 1 object of 16 bytes, allocated by 0x1
    // 1 fill within 0x8-0xf by 0x18
    // 1 copy in within 0x4-0x7 by 0x1c
    struct type_1 \{
      uint32_t field_0;                 // 1 store by 0x10
      uint8_t unknown_4[12];
    };

    // 1 object of 8 bytes, allocated by 0x2
    struct type_2 \{
      struct type_1 *link_0;            // 2 stores by 0x14; 1 load by 0x24
                                        // values: 1 to type_1, 2 inconclusive
    };
    """
  expect_types("--skip 0x400-0x4ff", input, types, link_width: 8)
}

test "bytes that are partly in a live object are refused, even in a skipped range" with scenarios {
  overrun = "the bytes run past the end of their allocation"
  unallocated = "the address isn't in a live allocation"
  (input, line, message) = each(
    ("alloc 1 0x400 16\nstore 16 0x40c 8 7\n", 2, overrun),
    ("alloc 1 0x440 16\nfill 0x18 0x430 16\nfill 0x18 0x430 17\n", 3, unallocated),
    ("alloc 1 0x3f8 16\nload 2 0x408 8\nload 2 0x407 8\n", 3, overrun),
    ("alloc 1 0x440 0\nload 2 0x441 1\nload 2 0x440 1\n", 3, overrun),
    ("alloc 1 0x440 0\nalloc 1 0x448 8\nfree 0x448\ncopy 2 0x480 0x430 64\n", 4, unallocated),
  )
  expect_refusal("--skip 0x400-0x4ff", input, line, message)
}

// Fills `{ uint32_t id; char name[16]; uint32_t age; char city[8]; }` for each pair of lengths.
fn people_trace(lengths: [(Int, Int)]) -> Text {
  var input = "alloc 1 0 {32 * lengths.size}\n"
  for i, (name, city) in lengths {
    input.add("store 0x10 {32 * i} 4\n")
    for at in 0..name { input.add("store 0x30 {32 * i + 4 + at} 1\n") }
    input.add("store 0x20 {32 * i + 20} 4\n")
    for at in 0..city { input.add("store 0x30 {32 * i + 24 + at} 1\n") }
  }

  input
}

test "one instruction may fill two buffers of each record" with scenarios {
  types = """
    // 1 object of 128 bytes, allocated by 0x1
    struct type_1 \{
      struct \{
        uint32_t field_0;               // 4 stores by 0x10
        uint8_t array_4[16];            // 64 stores by 0x30
        uint32_t field_14;              // 4 stores by 0x20
        uint8_t array_18[8];            // 32 stores by 0x30
      } array_0[4];                     // 32 bytes each
    };
    """
  expect_types("", people_trace(List.filled(4, (16, 8))), types)
}

test "one instruction may write two strings of any lengths in each record" with scenarios {
  types = """
    // 1 object of 128 bytes, allocated by 0x1
    struct type_1 \{
      struct \{
        uint32_t field_0;               // 4 stores by 0x10
        uint8_t array_4[11];            // 26 stores by 0x30
                                        // unknown in 18 of 44 elements: [0][5] to [0][10], [2][3] to [2][10], [3][7] to [3][10]
        uint8_t unknown_f[5];
        uint32_t field_14;              // 4 stores by 0x20
        uint8_t array_18[6];            // 18 stores by 0x30
                                        // unknown in 6 of 24 elements: [0][4] to [0][5], [2][3] to [2][5], [3][5]
        uint8_t unknown_1e[2];
      } array_0[4];                     // 32 bytes each
    };
    """
  expect_types("", people_trace([(5, 4), (11, 6), (3, 3), (7, 5)]), types)
}

test "scattered reads of an inner array change only its comment" with scenarios {
  count = each(7, 0)
  var input = "alloc 1 1000 288\nalloc 2 2000 8\n"
  for record in 1000..1288 by 72 {
    input.add("store 0x10 {record} 8 2000\n")
    for offset in 8..72 by 8 { input.add("store 0x20 {record + offset} 8 {count}\n") }
  }

  for offset in [8, 32, 40, 88, 120, 152, 184, 240, 280] {
    input.add("load 0x30 {1000 + offset} 8 {count}\n")
  }

  types = """
    // 1 object of 288 bytes, allocated by 0x1
    struct type_1 \{
      struct \{
        struct type_2 *link_0;          // 4 stores by 0x10
                                        // values: 4 to type_2
        uint64_t array_8[8];            // 32 stores by 0x20; 9 loads by 0x30
      } array_0[4];                     // 72 bytes each
    };

    // 1 object of 8 bytes, allocated by 0x2
    struct type_2 \{
      uint8_t unknown_0[8];
    };
    """
  expect_types("", input, types, link_width: 8)
}

fn stored_by_columns(row_count: Int, length: Int, width: Int) -> Text {
  var input = "alloc 1 0 {row_count * length * width}\n"
  for column in 0..length {
    for row in 0..row_count {
      input.add("store 2 {(row * length + column) * width} {width}\n")
    }
  }

  input
}

test "an unrolled pass doesn't change a matrix's rows" with scenarios {
  var input = stored_by_columns(10, 10, 4)
  for i in 0..100 { input.add("load {3 + i % 4} {4 * i} 4\n") }
  expected = """
    struct type_1 \{
      uint32_t array_0[10][10];         // 100 stores by 0x2; 100 loads by 0x3, 0x4, 0x5, 0x6
    };
    """
  expect run_tool("", input).stdout.contains(expected)
}

test "reading a board's diagonals doesn't change its rows" with scenarios {
  var input = stored_by_columns(6, 7, 1)
  for row in 3..6 {
    for column in 0..4 {
      for i in 0..4 { input.add("load 3 {7 * (row - i) + column + i} 1\n") }
    }
  }

  expected = """
    struct type_1 \{
      uint8_t array_0[6][7];            // 42 stores by 0x2; 48 loads by 0x3
    };
    """
  expect run_tool("", input).stdout.contains(expected)
}
