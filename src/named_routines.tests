// Tests --helper and --bulk.
import server/scenarios
import ./command { expect_refusal, expect_types, mistakes, run_tool }
import ./generated { Instruction, Plan, Run, Step, Use }
import ./links { linked_trace }
import ./printed { read_types }
import ./ranges { Range }
import ./replay { output_for }
import ./routines { Routines }

test "a bulk routine's lines come after the fills and copies, stores first" with scenarios {
  input = """
    alloc 0x90 0x100 16
    load 0x90 0x104 3
    store 0x91 0x108 8 7
    load 0x92 0x100 2
    copy 0x90 0x100 0x108 8
    fill 0x91 0x100 16
    """
  types = """
    // 1 object of 16 bytes, allocated by 0x90
    // 1 fill within 0x0-0xf by 0x91
    // 1 copy in within 0x0-0x7 by 0x90
    // 1 copy out within 0x8-0xf by 0x90
    // 1 bulk store within 0x8-0xf by 0x91
    // 2 bulk loads within 0x0-0x6 by 0x90, 0x92
    struct type_1 \{
      uint8_t unknown_0[16];
    };
    """
  arguments = each("--bulk 0x90-0x92", "--bulk 146 --bulk 144-0X91", "--bulk 0-0xffffffffffffffff")
  expect_types(arguments, input, types)
}

test "a named routine's mistakes are refused like any other" with scenarios {
  arguments = each("--bulk 0-0x90", "--helper 0-0x90")
  overrun = "alloc 1 0x1000 12\nload 0x90 0x1000 8\nload 0x90 0x1008 8\n"
  expect_refusal(arguments, overrun, 3, "the bytes run past the end of their allocation")

  for (line, message) in mistakes + [("store 1 100 1 256", "the value doesn't fit in the width")] {
    expect_refusal(arguments, "alloc 1 100 8\n{line}\n", 2, message)
  }
}

test "a helper joins nothing, and is judged apart in each type" with scenarios {
  input = """
    alloc 1 0x1000 16
    alloc 2 0x2000 24
    store 0x10 0x1000 4 7
    store 0x14 0x2000 8 77
    store 0x20 0x1004 1 97
    store 0x20 0x1005 1 98
    store 0x20 0x1006 1 0
    store 0x20 0x2010 1 97
    store 0x20 0x2011 1 98
    store 0x20 0x2012 1 99
    store 0x20 0x2013 1 0
    store 0x24 0x1008 8 5
    store 0x24 0x2008 8 0x1000
    """
  types = """
    // 1 object of 16 bytes, allocated by 0x1
    struct type_1 \{
      uint32_t field_0;                 // 1 store by 0x10
      uint8_t array_4[3];               // 3 stores by 0x20
      uint8_t unknown_7[1];
      uint64_t field_8;                 // 1 store by 0x24
    };

    // 1 object of 24 bytes, allocated by 0x2
    struct type_2 \{
      uint64_t field_0;                 // 1 store by 0x14
      struct type_1 *link_8;            // 1 store by 0x24
                                        // values: 1 to type_1
      uint8_t array_10[4];              // 4 stores by 0x20
      uint8_t unknown_14[4];
    };
    """
  expect_types("--helper 0x20-0x24", input, types, link_width: 8)
}

test "a helper's access goes to a type that's settled later" with scenarios {
  input = """
    alloc 1 0x1000 12
    alloc 2 0x2000 12
    alloc 3 0x3000 12
    alloc 4 0x4000 12
    load 0x20 0x1000 4
    load 0x20 0x2004 4
    load 0x20 0x3008 4
    load 0x20 0x4000 4
    free 0x2000
    store 0x21 0x1008 2 1
    store 0x21 0x4008 2 1
    """
  types = """
    // 2 objects of 12 bytes, allocated by 0x1, 0x4
    struct type_1 \{
      uint32_t field_0;                 // 2 loads by 0x20
      uint8_t unknown_4[4];
      uint16_t field_8;                 // 2 stores by 0x21
      uint8_t unknown_a[2];
    };

    // 1 object of 12 bytes, allocated by 0x2
    struct type_2 \{
      uint8_t unknown_0[4];
      uint32_t field_4;                 // 1 load by 0x20
      uint8_t unknown_8[4];
    };

    // 1 object of 12 bytes, allocated by 0x3
    struct type_3 \{
      uint8_t unknown_0[8];
      uint32_t field_8;                 // 1 load by 0x20
    };
    """
  expect_types("--helper 32 --helper 0x500-0x600", input, types)
}

test "an object that only helpers touched goes where a never-accessed one does" with scenarios {
  input = """
    alloc 0x28 0x1000 8
    alloc 0x28 0x2000 8
    alloc 0x28 0x3000 3
    alloc 0x28 0x4000 5
    store 0x10 0x1000 4 1
    load 0x20 0x2000 2
    load 0x24 0x3000 1
    load 0x24 0x3001 1
    load 0x24 0x3002 1
    """
  types = """
    // 2 objects of 8 bytes, allocated by 0x28
    struct type_1 \{
      union \{
        uint32_t field_0_alt1;          // 1 store by 0x10
        uint16_t field_0_alt2;          // 1 load by 0x20
      } union_0;                        // 4 bytes
      uint8_t unknown_4[4];
    };

    // 2 objects of 3 to 5 bytes, allocated by 0x28
    struct type_2 \{
      uint8_t array_0[3];               // 3 loads by 0x24
      uint8_t unknown_3[2];
    };
    """
  expect_types("--helper 0x20-0x2f", input, types)
}

test "an instruction that's named both ways is bulk" with scenarios {
  input = """
    alloc 1 0x1000 24
    alloc 2 0x2000 16
    fill 0x92 0x1000 24
    store 0x10 0x1000 4 1
    store 0x80 0x1004 2 2
    load 0x90 0x1000 8 0x200000001
    load 0x90 0x1008 8 0
    load 0x90 0x1010 8 0
    store 0x94 0x1008 8 0x2000
    load 0x90 0x2008 8 0
    """
  types = """
    // 1 object of 24 bytes, allocated by 0x1
    // 1 fill within 0x0-0x17 by 0x92
    // 1 bulk store within 0x8-0xf by 0x94
    // 3 bulk loads within 0x0-0x17 by 0x90
    struct type_1 \{
      uint32_t field_0;                 // 1 store by 0x10
      uint16_t field_4;                 // 1 store by 0x80
      uint8_t unknown_6[18];
    };

    // 1 object of 16 bytes, allocated by 0x2
    // 1 bulk load within 0x8-0xf by 0x90
    struct type_2 \{
      uint8_t unknown_0[16];
    };
    """
  expect_types("--bulk 0x90-0x94 --helper 0x80-0xff", input, types)
}

test "a helper's steps in one type aren't interrupted by its visits to another" with scenarios {
  var input = "alloc 1 0 48\nalloc 2 100 48\n"
  for i in 0..12 {
    input.add("load 3 {16 * (i % 3) + 4 * (i / 3)} 4\nload 3 {100 + 4 * i} 4\n")
  }

  apart = run_tool("--helper 3", input).stdout
  expect apart.contains("type_1 \{\n  uint32_t array_0[3][4];")
  expect apart.contains("type_2 \{\n  uint32_t array_0[12];")

  // Once the two are joined, no access follows another to the same object.
  joined = input + "load 4 0 4\nload 4 100 4\n"
  expect run_tool("--helper 3", joined) == run_tool("", joined)
}

test "naming a helper doesn't reorder a union" with scenarios {
  for range in ["12", "13", "12-13", "9-15"] {
    expect run_tool("--helper {range}", linked_trace) == run_tool("", linked_trace)
  }
}

// The remaining tests compare each generated trace with one that has been edited to need no names.

type Few = List<Instruction> where it.size <= 5

fn ranges_of(instructions: [Instruction]) -> List<Range> {
  instructions.map(each => Range { first: u64(each), last: u64(each) })
}

fn is_one_of(instruction: Str, instructions: [Instruction]) -> Bool {
  instructions.any(each => instruction == "0x{each}")
}

fn Run.output(self, helpers: [Instruction] = [], bulk: [Instruction] = []) -> Text {
  output_for(@lines(), @pointer_size, Routines(ranges_of(helpers), ranges_of(bulk)))
}

// Deletes these instructions' loads and stores.
fn Run.without(self, instructions: [Instruction]) -> Run {
  steps =
    @steps.filter(step => not (step is :use(use) and is_one_of(use.instruction, instructions)))
  Run { ..self, steps }
}

test "bulk routines change only their own comments" (plan: Plan, helpers: Few, bulk: Few) {
  run = each(plan.of_pointers(), plan).run()
  output = run.output(helpers, bulk)
  expect output.lines().filter(line => not (line.starts_with("// ") and line.contains(" bulk ")))
    == run.without(bulk).output(helpers).lines()

  for verb in ["load", "store"] {
    comments = output.lines().filter(line => line.contains(" bulk {verb}"))
    expect comments.sum(line => line.words().list()[1].to_int() else panic("expected a count"))
      == run.uses().count(use => use.verb == verb and is_one_of(use.instruction, bulk))
  }
}

test "the same objects share types without the helpers' accesses" (plan: Plan, helpers: Few) {
  run = plan.run()
  expect read_types(run.output(helpers)).map(printed => printed.header)
    == run.without(helpers).printed_types().map(printed => printed.header)
}

test "all but bulk accesses fit a field of their own type" (plan: Plan, helpers: Few, bulk: Few) {
  run = plan.run()
  types = read_types(run.output(helpers, bulk))
  for use in run.without(bulk).uses() {
    own = types.first_where(printed => printed.has_object(use.object)) else panic("no type")
    expect own.leaves.any(leaf => use.fits(own, leaf) and not own.is_unknown(leaf))
  }
}

// These sort as their instructions do, and look like nothing else in the output.
fn alias(instruction: Str, number: Int) -> Text { "{instruction.replace("0x", "0xabc")}{number}" }

test "a helper acts as a separate ordinary instruction in each type" (plan: Plan, few: Few) {
  run = each(plan.of_setters(), plan.of_pointers(), plan).run()
  helpers: List<Instruction> = if each(true, false) { few } else { [0, 1, 2, 3, 4, 5, 6] }
  types = run.without(helpers).printed_types()
  var steps = List<Step>()
  for step in run.steps {
    :use(use) = step else {
      steps.push(step)
      continue
    }

    own = types.find_where(printed => printed.has_object(use.object)) else panic("no type")
    number = if is_one_of(use.instruction, helpers) { own } else { 0 }
    steps.push(:use(Use { ..use, instruction: alias(use.instruction, number) }))
  }

  var expected = Run { ..run, steps }.output()
  for instruction in 0..8 {
    for number in 0..types.size {
      expected = expected.replace(alias("0x{instruction}", number), "0x{instruction}")
    }
  }

  expect run.output(helpers) == expected
}
