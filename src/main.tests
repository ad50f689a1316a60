// Tests how the command reads its input and its options, and how it ends.
import server/scenarios { CommandResult, run_command, start_command }
import ./command { expect_refusal, mistakes, run_tool }
import ./printed { c_file }

const small_trace = """
  # Two objects from different sites, which one function reads.
  alloc 0x10 0x1000 32
  alloc 0x11 0x2000 32
  store 0x20 0x1000 4 7
  load  0x21 0x1000 4 7
  load  0x21 0x2000 4
  load  0x22 0x2008 8
  load  0x23 0x200c 2
  store 0x24 0x1010 10
  free  0x1000
  alloc 0x12 0x1000 0
  """

const small_output = """
  #include <stdint.h>
  #pragma pack(push, 1)
  typedef struct \{ uint8_t bytes[10]; } bytes10_t;

  // 2 objects of 32 bytes, allocated by 0x10, 0x11
  struct type_1 \{
    uint32_t field_0;                 // 1 store by 0x20; 2 loads by 0x21
    uint8_t unknown_4[4];
    union \{
      uint64_t field_8_alt1;          // 1 load by 0x22
      struct \{
        uint8_t unknown_8[4];
        uint16_t field_c;             // 1 load by 0x23
      } record_8_alt2;                // 6 bytes
    } union_8;                        // 8 bytes
    bytes10_t field_10;               // 1 store by 0x24
    uint8_t unknown_1a[6];
  };

  // 1 object of 0 bytes, allocated by 0x12
  struct type_2;

  #pragma pack(pop)

  """

fn with_file(name: Str, trace: Str, scene: fn()) {
  scenarios.run(main, autostart: false, files: [(name, trace)], scene)
}

test "a trace is read from a file or from standard input" with scenarios {
  with_file("small", small_trace, () => {
    expect run_command("small") == CommandResult { stdout: small_output }
    expect run_command("", input: small_trace) == CommandResult { stdout: small_output }
    expect run_command("-", input: small_trace) == CommandResult { stdout: small_output }
    expect run_command("", input: "") == CommandResult {
      stdout: "#include <stdint.h>\n#pragma pack(push, 1)\n\n#pragma pack(pop)\n",
    }
  })
}

test "a file may have comments, tabs, CR LF and no last line break" with scenarios {
  trace = "# One address, used twice\r\nalloc 1 0x1000 8\r\n"
    + "store 0x10 0x1000 2 -1  # a negative value\r\n\r\n"
    + "free 0x1000\r\nfree 0\r\nalloc 2 4096 8\r\n\tload 0x14 0x1004 4"
  types = """
    // 1 object of 8 bytes, allocated by 0x1
    struct type_1 \{
      uint16_t field_0;                 // 1 store by 0x10
      uint8_t unknown_2[6];
    };

    // 1 object of 8 bytes, allocated by 0x2
    struct type_2 \{
      uint8_t unknown_0[4];
      uint32_t field_4;                 // 1 load by 0x14
    };
    """
  with_file("run.trace", trace, () => {
    expect run_command("run.trace") == CommandResult { stdout: c_file(types) }
  })
}

test "a CR alone doesn't end a line" with scenarios {
  expect run_tool("", "# A comment\ralloc 1 100 8\r") == run_tool("", "")
  expect_refusal("", "alloc 1 100 8\rload 2 100 4\r", 1, "there are too many operands")
}

test "a mistake is reported with its line, and nothing is declared" with scenarios {
  for (line, message) in mistakes {
    expect_refusal("", "alloc 1 100 8\n\n{line}\nload 1 100 4\n", 3, message)
  }
}

test "a use after a free is refused" with scenarios {
  input = """
    # A use after a free
    alloc 1 0x1000 8
    store 0x10 0x1000 4 7

    free 0x1000
    load 0x14 0x1000 4 7
    """
  expect_refusal("", input, 6, "the address isn't in a live allocation")
}

test "lines are counted whatever they hold, and however they end" with scenarios {
  for ending in ["\n", "\r\n"] {
    lines: List<Text> = [
      "# {"long ".repeat(20_000)}",
      "",
      " ",
      "alloc 1 100 8",
      "free 100",
      "load 1 100 4",
    ]
    expect_refusal("", lines.join(ending), 6, "the address isn't in a live allocation")
  }
}

test "a 32-bit program has no allocation above its address space" with scenarios {
  for place in ["0x7f0000000000 8", "0x100000000 0", "0xfffffff8 9"] {
    expect_refusal(
      "--pointer-size 4",
      "alloc 1 {place}\n",
      1,
      "the allocation runs past the end of the address space",
    )
  }

  for place in ["0xfffffff8 8", "0xffffffff 0"] {
    expect run_tool("--pointer-size 4", "alloc 1 {place}\n").exit_code == 0
  }
}

test "a missing file, a wrong option and --help" with scenarios {
  expect run_tool("x", "")
    == CommandResult { exit_code: 2, stderr: "restruct: \"x\": no such file or folder\n" }
  expect run_tool("--fast", "").exit_code == 2
  expect run_tool("--help", "").stdout.contains("load INSTRUCTION ADDRESS WIDTH [VALUE]")
}

const bad_ranges: List<Text> = [
  "", "-", "x", "0x", "1-", "-1", "1--2", "1-2-3", "1,2", "+1", "0x24-0x20", "0x10000000000000000",
]

test "a malformed or backward range is refused, with its option's name" with scenarios {
  option = each("--bulk", "--helper", "--skip")
  for range in bad_ranges {
    refusal = run_tool("{option} 1 {option}={range}", "alloc 1 0x1000 8\n")
    expect refusal.exit_code == 2 and refusal.stdout == ""
    expect refusal.stderr.lines()[0].contains(option)
  }
}

test "a reader that goes away ends the tool with 141" with scenarios {
  with_file("small", small_trace, () => {
    process = start_command("small")
    process.close_output()
    expect process.wait_for_exit(1m) == 141
  })
}
