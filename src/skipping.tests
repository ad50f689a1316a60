// Tests --skip.
import server/scenarios { CommandResult }
import ./command { expect_refusal, expect_types, run_tool }
import ./generated { Object, Offset, Plan, Run, Slot, Use }
import ./ranges { Range, RangeSet }
import ./replay { output_for }
import ./routines { Routines }

test "a skipped access isn't counted, and interrupts no steps" with scenarios {
  input = """
    store 0x10 0x7000 4 1
    alloc 1 0x1000 16
    store 0x10 0x1000 4 1
    store 0x14 0x1008 2 5
    store 0x14 0x7ffe 2 5
    store 0x14 0x100a 2 6
    load 0x18 0x7010 8 0x1000
    store 0x14 0x100c 2 7
    """
  types = """
    // 1 object of 16 bytes, allocated by 0x1
    struct type_1 \{
      uint32_t field_0;                 // 1 store by 0x10
      uint8_t unknown_4[4];
      uint16_t array_8[3];              // 3 stores by 0x14
      uint8_t unknown_e[2];
    };
    """
  expect_types("--skip 0x7000-0x7fff", input, types)
}

test "each side of a copy is skipped on its own" with scenarios {
  input = """
    alloc 1 0x1000 24
    fill 0x30 0x7000 4096
    copy 0x34 0x7100 0x400 16
    copy 0x34 0x1008 0x7100 16
    copy 0x38 0x7200 0x1000 4
    store 0x10 0x1000 4 9
    """
  types = """
    // 1 object of 24 bytes, allocated by 0x1
    // 1 copy in within 0x8-0x17 by 0x34
    // 1 copy out within 0x0-0x3 by 0x38
    struct type_1 \{
      uint32_t field_0;                 // 1 store by 0x10
      uint8_t unknown_4[20];
    };
    """
  expect_types("--skip 0x400-0x4ff --skip 0x7000-0x7fff", input, types)
}

test "a skipped access joins nothing, whichever instruction made it" with scenarios {
  input = """
    alloc 1 0x1000 16
    alloc 2 0x2000 24
    load 0x10 0x1000 4
    load 0x10 0x7000 4
    load 0x20 0x7004 1
    store 0x24 0x7008 8 0
    load 0x30 0x1008 4
    load 0x30 0x7008 4
    load 0x30 0x2008 4
    """
  stdout = """
    0x30 in type_1: 16 bytes from 0x1, 24 bytes from 0x2

    """
  expect run_tool("--joins --helper 0x20 --bulk 0x24 --skip 0x7000-0x7fff", input)
    == CommandResult { stdout }
}

test "bytes that no one range has all of are refused" with scenarios {
  arguments =
    "--skip 0x7000-0x7fff --skip 0x8000-0x8fff --skip 0xfffffffffffffff8-0xffffffffffffffff"
  (skipped, refused) = each(
    ("load 0x10 0x7ff8 8", "load 0x10 0x7ff9 8"),
    ("store 0x10 0x7000 2", "store 0x10 0x6fff 2"),
    ("fill 0x10 0x7000 0x1000", "fill 0x10 0x7000 0x1001"),
    ("copy 0x10 0x8ff8 0x1000 8", "copy 0x10 0x8ff9 0x1000 8"),
    ("copy 0x10 0x1000 0x8ff8 8", "copy 0x10 0x1000 0x8ff9 8"),
    ("copy 0x10 0x7000 0x8000 8", "copy 0x10 0x7000 0x2000 8"),
    ("copy 0x10 0x8000 0x7000 8", "copy 0x10 0x2000 0x7000 8"),
    ("load 0x10 0xfffffffffffffff8 8", "load 0x10 0xfffffffffffffff9 8"),
  )
  input = "alloc 1 0x1000 8\n{skipped}\n{refused}\n"
  expect_refusal(arguments, input, 3, "the address isn't in a live allocation")
}

test "a malformed line is refused, even in a skipped range" with scenarios {
  input = "store 0x10 0x7000 1 255\nstore 0x10 0x7000 1 256\n"
  expect_refusal("--skip 0x7000-0x7fff", input, 2, "the value doesn't fit in the width")
}

test "a range hides none of an object, whether it takes in all of it or a part" with scenarios {
  input = """
    alloc 1 0x1000 16
    store 0x10 0x1006 4
    store 0x14 0x100c 4
    alloc 2 0x1010 4
    store 0x14 0x1010 4
    free 0x1010
    """
  types = """
    // 2 objects of 4 to 16 bytes, allocated by 0x1, 0x2
    struct type_1 \{
      uint32_t field_0;                 // 1 store by 0x14
      uint8_t unknown_4[2];
      uint32_t field_6;                 // 1 store by 0x10
      uint8_t unknown_a[2];
      uint32_t field_c;                 // 1 store by 0x14
    };
    """
  expect_types("--skip 0x1008-0x1fff", input, types)
}

test "a pointer to a skipped sentinel doesn't spoil a link" with scenarios {
  input = """
    alloc 1 0x1000 16
    store 0x10 0x1000 8 0x440
    store 0x14 0x1008 8 0x480
    alloc 1 0x2000 16
    store 0x10 0x2000 8 0x440
    store 0x14 0x2008 8 0x490
    store 0x18 0x1000 8 0x2000
    load 0x20 0x1000 8 0x2000
    load 0x20 0x2000 8 0x440
    load 0x20 0x440 8 0x440
    """
  types = """
    // 2 objects of 16 bytes, allocated by 0x1
    struct type_1 \{
      struct type_1 *link_0;            // 3 stores by 0x10, 0x18; 2 loads by 0x20
                                        // values: 2 to type_1, 3 inconclusive
      uint64_t field_8;                 // 2 stores by 0x14
    };
    """
  expect_types("--skip 0x400-0x4ff", input, types, link_width: 8)
}

test "a value in a skipped range is inconclusive, but zero is still null" with scenarios {
  input = """
    alloc 1 0x1000 16
    alloc 2 0x2000 4
    store 0x10 0x1000 4 0x2000
    store 0x10 0x1000 4 0
    store 0x10 0x1000 4 0xff
    store 0x10 0x1000 4 0x500
    store 0x14 0x1008 4 0x2000
    store 0x14 0x1008 4 0x100
    """
  types = """
    // 1 object of 16 bytes, allocated by 0x1
    struct type_1 \{
      struct type_2 *link_0;            // 4 stores by 0x10
                                        // values: 1 to type_2, 1 null, 2 inconclusive
      uint8_t unknown_4[4];
      uint32_t field_8;                 // 2 stores by 0x14
                                        // values: 1 to type_2, 1 to no object
      uint8_t unknown_c[4];
    };

    // 1 object of 4 bytes, allocated by 0x2
    struct type_2 \{
      uint8_t unknown_0[4];
    };
    """
  expect_types("--pointer-size 4 --skip 0-0xff --skip 0x500", input, types, link_width: 4)
}

test "a pointer to an object in a skipped range counts, for a helper too" with scenarios {
  input = """
    alloc 1 0x1000 8
    alloc 2 0x2000 8
    alloc 3 0x440 8
    store 0x10 0x1000 8 0x2000
    store 0x10 0x1000 8 0x440
    """
  expected = """
    struct type_1 \{
      void *link_0;                     // 2 stores by 0x10
                                        // values: 1 to type_2, 1 to type_3
    """
  arguments = each("--skip 0x400-0x4ff", "--skip 0x440 --helper 0x10")
  expect run_tool(arguments, input).stdout.contains(expected)
}

test "an object in a skipped range is recorded while it's live" with scenarios {
  input = """
    alloc 1 0x440 16
    alloc 2 0x1000 8
    store 0x10 0x440 4 7
    store 0x10 0x43c 4 7
    store 0x10 0x450 4 7
    store 0x14 0x1000 8 0x440
    store 0x14 0x1000 8 0x480
    fill 0x18 0x448 8
    copy 0x1c 0x444 0x480 4
    free 0x440
    load 0x20 0x448 8 1
    load 0x24 0x1000 8 0x440
    """
  types = """
    // 1 object of 16 bytes, allocated by 0x1
    // 1 fill within 0x8-0xf by 0x18
    // 1 copy in within 0x4-0x7 by 0x1c
    struct type_1 \{
      uint32_t field_0;                 // 1 store by 0x10
      uint8_t unknown_4[12];
    };

    // 1 object of 8 bytes, allocated by 0x2
    struct type_2 \{
      struct type_1 *link_0;            // 2 stores by 0x14; 1 load by 0x24
                                        // values: 1 to type_1, 2 inconclusive
    };
    """
  expect_types("--skip 0x400-0x4ff", input, types, link_width: 8)
}

test "bytes that are partly in a live object are refused, even in a skipped range" with scenarios {
  overrun = "the bytes run past the end of their allocation"
  unallocated = "the address isn't in a live allocation"
  (input, line, message) = each(
    ("alloc 1 0x400 16\nstore 16 0x40c 8 7\n", 2, overrun),
    ("alloc 1 0x440 16\nfill 0x18 0x430 16\nfill 0x18 0x430 17\n", 3, unallocated),
    ("alloc 1 0x3f8 16\nload 2 0x408 8\nload 2 0x407 8\n", 3, overrun),
    ("alloc 1 0x440 0\nload 2 0x441 1\nload 2 0x440 1\n", 3, overrun),
    ("alloc 1 0x440 0\nalloc 1 0x448 8\nfree 0x448\ncopy 2 0x480 0x430 64\n", 4, unallocated),
  )
  expect_refusal("--skip 0x400-0x4ff", input, line, message)
}

// The remaining tests compare each generated trace with an edited one.

// Some addresses in a slot, which may take in all of its object, a part or none.
data Area { slot: Slot, start: Offset, extra: u8 }

type Areas = List<Area> where it.size <= 4

fn Area.range(self) -> Range {
  first = u64(1000 * (@slot + 1) + @start - 16)
  Range { first, last: first + @extra }
}

fn are_skipped(address: Int, size: Int, ranges: [Range], live: [Object]) -> Bool {
  ranges.any(range => range.first <= address and address + size - 1 <= range.last)
    and live.all(object => address + size <= object.base or object.base + object.size <= address)
}

fn Run.address_of(self, use: Use) -> Int { @objects[use.object].base + use.offset }

// Instructions 5 and 6 are helpers, and 7 is bulk.
fn Run.output(self, lines: [Text], skipped: [Range]) -> Text {
  named = Routines([Range { first: 5, last: 6 }], [Range { first: 7, last: 7 }])
  output_for(lines, @pointer_size, named, RangeSet(skipped))
}

test "deleting the skipped loads, stores and fills changes nothing" (plan: Plan, areas: Areas) {
  run = each(plan.of_pointers(), plan).run()
  ranges = areas.map(area => area.range()) + [Range { first: 9000, last: 9999 }]
  var all = List<Text>(), kept = List<Text>(), live = List<Object>()
  for at, line in run.lines() {
    all.push(line)
    kept.push(line)
    match run.steps[at] {
      :alloc(object) => live.push(run.objects[object])
      :free(object) => live.retain(other => other != run.objects[object])
      :use(use) => {
        fill = "fill {use.instruction} {run.address_of(use)} {use.width}"
        all.push(fill)
        kept.push(fill)

        // In another slot, these bytes may have been freed, or may be allocated later.
        for base in [1000, 2000, 3000, 9000] {
          if not are_skipped(base + use.offset, use.width, ranges, live) { continue }
          operands = "{use.instruction} {base + use.offset} {use.width}"
          all.extend(["{use.verb} {operands}", "fill {operands}"])
        }
      }
    }
  }

  expect run.output(all, ranges) == run.output(kept, ranges)
}

test "ranges over live objects change nothing" (plan: Plan, areas: Areas) {
  run = each(plan.of_pointers(), plan).run()
  ranges = each(areas.map(area => area.range()), [Range { first: 100, last: 9999 }])
  var lines = List<Text>()
  for at, line in run.lines() {
    lines.push(line)
    :use(use) = run.steps[at] else continue
    (address, base) = (run.address_of(use), run.objects[use.object].base)
    lines.extend(["fill 8 {address} {use.width}", "copy 9 {base} {address} {use.width}"])
  }

  expect run.output(lines, ranges) == run.output(lines, [])
}

// The plain number in a generated trace is 42, which is below all its objects.
test "a value that points into a range acts as a dangling pointer does" (plan: Plan) {
  run = each(plan.of_setters(), plan.of_pointers(), plan).run()
  (first, last) = each((42, 42), (0, 42), (42, 99))
  freed_here: List<Text> = ["alloc 99 42 1", "free 42"]
  freed_elsewhere: List<Text> = ["alloc 99 500 1", "free 500"]
  expect run.output(freed_elsewhere + run.lines(), [Range { first: u64(first), last: u64(last) }])
    == run.output(freed_here + run.lines(), [])
}

test "ranges that match nothing change nothing" (plan: Plan) {
  run = each(plan.of_pointers(), plan).run()
  ranges = [Range { first: 0, last: 41 }, Range { first: 43, last: 999 }]
  expect run.output(run.lines(), ranges) == run.output(run.lines(), [])
}
