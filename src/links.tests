import server/scenarios
import ./command { expect_types, run_tool }

fn meaning_of(values: [Value]) -> Meaning {
  var meaning = Value.null.meaning().join(Value.inconclusive.meaning())
  for value in values { meaning = meaning.join(value.meaning()) }
  meaning
}

test "pointers make a link, and one number spoils it" {
  expect meaning_of([]) == :unclear
  expect meaning_of([:start_of(3), :start_of(3)]) == :link(3)
  expect meaning_of([:start_of(3), :middle_of(3)]) == :untyped_link
  expect meaning_of([:start_of(3), :start_of(4)]) == :untyped_link
  expect meaning_of([:start_of(3), :number, :start_of(3)]) == :number
}

test "targets that get one name are added together" {
  moved: List<(Value, Size)> = [
    (:null, 0),
    (:inconclusive, 0),
    (:middle_of(3), 8),
    (:middle_of(4), 24),
    (:middle_of(3), 16),
  ]
  var sum = Values {}
  for (value, offset) in moved { sum.add(value.in_groups([7; 5]), 1, Reach.at(offset)) }

  expect sum.targets
    == Map.of_pairs([(7, Pointers { count: 3, reach: Reach { lowest: 8, highest: 24 } })])
  expect sum.nulls == 1 and sum.inconclusive == 1
}

test reconcile {
  [:unclear]                          => [:unclear]
  [:unclear, :link(1)]                => [:link(1), :link(1)]
  [:link(1), :link(2)]                => [:link(1), :link(2)]
  [:link(1), :unclear, :number]       => [:link(1), :number, :number]
  [:unclear, :link(1), :untyped_link] => [:untyped_link, :untyped_link, :untyped_link]
}

pub const linked_trace = """
  alloc 1 0x100 48
  alloc 1 0x200 48
  alloc 2 0x300 16
  load 9 0x100 8 0x200
  load 9 0x200 8 0
  store 10 0x100 8 0x100  # An instruction that shows nothing goes along with the others.
  store 11 0x108 8 0x304
  store 11 0x208 8 0x30c
  store 12 0x110 8 0x300
  store 13 0x210 8 42
  store 14 0x118 8 0x300
  store 14 0x218 8 42
  store 15 0x120 8 0x300
  store 15 0x128 8 0x300
  """

test "values that consistently point into other objects become links" with scenarios {
  expected = """
    _Static_assert(sizeof(void *) == 8, "the trace's pointers have 8 bytes");

    // 2 objects of 48 bytes, allocated by 0x1
    struct type_1 \{
      struct type_1 *link_0;            // 1 store by 0xa; 2 loads by 0x9
                                        // values: 1 to type_1, 1 null, 1 inconclusive
      void *link_8;                     // 2 stores by 0xb
                                        // values: 2 to type_2 at 0x4-0xc
      union \{
        struct type_2 *link_10_alt1;    // 1 store by 0xc
                                        // values: 1 to type_2
        uint64_t field_10_alt2;         // 1 store by 0xd
      } union_10;                       // 8 bytes
      uint64_t field_18;                // 2 stores by 0xe
                                        // values: 1 to type_2, 1 to no object
      struct type_2 *array_20[2];       // 2 stores by 0xf
                                        // values: 2 to type_2
    };
    """
  expect run_tool("", linked_trace).stdout.contains(expected)
}

test "an instruction's loads and its stores are judged apart" with scenarios {
  input = "alloc 1 0x100 8\nalloc 2 0x200 8\nload 3 0x100 8 0x200\nstore 3 0x100 8 42\n"
  output = run_tool("", input).stdout
  expect output.contains("struct type_2 *link_0_alt1;     // 1 load by 0x3\n")
  expect output.contains("uint64_t field_0_alt2;          // 1 store by 0x3\n")
}

test "only a value of the pointer size can be a link" with scenarios {
  input = "alloc 1 0x100 4\nalloc 2 0x200 4\nstore 3 0x100 4 0x200\n"
  expect run_tool("", input).stdout.contains("uint32_t field_0;")
  small = run_tool("--pointer-size 4", input).stdout
  expect small.contains("struct type_2 *link_0;") and small.contains("sizeof(void *) == 4")
  expect run_tool("--pointer-size 2", input).exit_code == 2
}

test "links to two types are alternatives, unless a void * takes them in" with scenarios {
  input = """
    alloc 1 0x1000 16
    alloc 2 0x2000 8
    alloc 3 0x3000 4
    store 0x10 0x1000 8 0x2000
    store 0x14 0x1000 8 0x3000
    store 0x18 0x1008 8 0x2000
    store 0x1c 0x1008 8 0x3002
    store 0x18 0x1008 8 0x2008
    free 0x2000
    load 0x20 0x1008 8 0x2000
    """
  types = """
    // 1 object of 16 bytes, allocated by 0x1
    struct type_1 \{
      union \{
        struct type_2 *link_0_alt1;     // 1 store by 0x10
                                        // values: 1 to type_2
        struct type_3 *link_0_alt2;     // 1 store by 0x14
                                        // values: 1 to type_3
      } union_0;                        // 8 bytes
      void *link_8;                     // 3 stores by 0x18, 0x1c; 1 load by 0x20
                                        // values: 1 to type_2, 1 to type_3 at 0x2, 2 inconclusive
    };

    // 1 object of 8 bytes, allocated by 0x2
    struct type_2 \{
      uint8_t unknown_0[8];
    };

    // 1 object of 4 bytes, allocated by 0x3
    struct type_3 \{
      uint8_t unknown_0[4];
    };
    """
  expect_types("", input, types, link_width: 8)
}
