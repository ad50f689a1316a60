// Traces in which one instruction serves several fields, each of which has its own values.
import ./access_log { PointerSize }
import ./printed { c_file, read_types }
import ./replay { output_for }

fn output_of(trace: Str, pointer_size: PointerSize = 8) -> Text {
  output_for(trace.lines().map(line => copy line), pointer_size)
}

test "a number in another field doesn't spoil a link" {
  trace = """
    alloc 1 0x1000 48
    alloc 2 0x2000 8
    store 0x10 0x1000 8 0x2000
    store 0x10 0x1028 8 7
    load 0x11 0x1000 8 0x2000
    """
  types = """
    // 1 object of 48 bytes, allocated by 0x1
    struct type_1 \{
      struct type_2 *link_0;            // 1 store by 0x10; 1 load by 0x11
                                        // values: 2 to type_2
      uint8_t unknown_8[32];
      uint64_t field_28;                // 1 store by 0x10
    };

    // 1 object of 8 bytes, allocated by 0x2
    struct type_2 \{
      uint8_t unknown_0[8];
    };
    """
  expect output_of(trace) == c_file(types, link_width: 8)
}

test "a pointer in another field doesn't make a null a link" {
  trace = """
    alloc 1 0x1000 48
    alloc 2 0x2000 8
    store 0x10 0x1000 8 0x2000
    store 0x10 0x1028 8 0
    store 0x11 0x1028 8 7
    """
  types = """
    // 1 object of 48 bytes, allocated by 0x1
    struct type_1 \{
      struct type_2 *link_0;            // 1 store by 0x10
                                        // values: 1 to type_2
      uint8_t unknown_8[32];
      uint64_t field_28;                // 2 stores by 0x10, 0x11
    };

    // 1 object of 8 bytes, allocated by 0x2
    struct type_2 \{
      uint8_t unknown_0[8];
    };
    """
  expect output_of(trace) == c_file(types, link_width: 8)
}

test "one instruction's links to two types each keep their type" {
  trace = """
    alloc 1 0x1000 48
    alloc 2 0x2000 8
    alloc 3 0x3000 4
    store 0x10 0x1000 8 0x2000
    store 0x10 0x1028 8 0x3000
    store 0x10 0x1028 8 0
    """
  types = """
    // 1 object of 48 bytes, allocated by 0x1
    struct type_1 \{
      struct type_2 *link_0;            // 1 store by 0x10
                                        // values: 1 to type_2
      uint8_t unknown_8[32];
      struct type_3 *link_28;           // 2 stores by 0x10
                                        // values: 1 to type_3, 1 null
    };

    // 1 object of 8 bytes, allocated by 0x2
    struct type_2 \{
      uint8_t unknown_0[8];
    };

    // 1 object of 4 bytes, allocated by 0x3
    struct type_3 \{
      uint8_t unknown_0[4];
    };
    """
  expect output_of(trace) == c_file(types, link_width: 8)
}

test "a number spoils the link in its own field alone" {
  trace = """
    alloc 1 0x1000 48
    alloc 2 0x2000 8
    store 0x10 0x1000 8 0x2000
    store 0x10 0x1028 8 0x2000
    store 0x10 0x1028 8 7
    """
  types = """
    // 1 object of 48 bytes, allocated by 0x1
    struct type_1 \{
      struct type_2 *link_0;            // 1 store by 0x10
                                        // values: 1 to type_2
      uint8_t unknown_8[32];
      uint64_t field_28;                // 2 stores by 0x10
                                        // values: 1 to type_2, 1 to no object
    };

    // 1 object of 8 bytes, allocated by 0x2
    struct type_2 \{
      uint8_t unknown_0[8];
    };
    """
  expect output_of(trace) == c_file(types, link_width: 8)
}

test "two arrays that one instruction steps through are judged apart" {
  trace = """
    alloc 1 0x1000 96
    alloc 2 0x2000 8
    store 0x10 0x1000 8 0x2000
    store 0x10 0x1008 8 0
    store 0x10 0x1010 8 0x2000
    store 0x10 0x1040 8 5
    store 0x10 0x1048 8 6
    store 0x10 0x1050 8 7
    store 0x10 0x1058 8 8
    """
  types = """
    // 1 object of 96 bytes, allocated by 0x1
    struct type_1 \{
      struct type_2 *array_0[3];        // 3 stores by 0x10
                                        // values: 2 to type_2, 1 null
      uint8_t unknown_18[40];
      uint64_t array_40[4];             // 4 stores by 0x10
    };

    // 1 object of 8 bytes, allocated by 0x2
    struct type_2 \{
      uint8_t unknown_0[8];
    };
    """
  expect output_of(trace) == c_file(types, link_width: 8)
}

test "a record that's read word by word is an array of unions" {
  trace = """
    alloc 1 0x1000 32
    alloc 2 0x2000 8
    store 0x10 0x1000 8 0x2000
    load 0x20 0x1000 8 0x2000
    load 0x20 0x1008 8 7
    load 0x20 0x1010 8 8
    load 0x20 0x1018 8 9
    """
  types = """
    // 1 object of 32 bytes, allocated by 0x1
    struct type_1 \{
      union \{
        struct type_2 *link_0_alt1;     // 1 store by 0x10
                                        // values: 1 to type_2
                                        // unknown in 3 of 4 elements: [1] to [3]
        uint64_t field_0_alt2;          // 4 loads by 0x20
                                        // values: 1 to type_2, 3 to no object
      } array_0[4];                     // 8 bytes each
    };

    // 1 object of 8 bytes, allocated by 0x2
    struct type_2 \{
      uint8_t unknown_0[8];
    };
    """
  expect output_of(trace) == c_file(types, link_width: 8)
}

test "a pointer into the middle of an object takes only its own link's type" {
  trace = """
    alloc 1 0x1000 24
    alloc 2 0x2000 8
    load 0x10 0x1000 4 0x2000
    load 0x10 0x1014 4 0x2004
    load 0x10 0x1014 4 0x1000
    """
  types = """
    // 1 object of 24 bytes, allocated by 0x1
    struct type_1 \{
      struct type_2 *link_0;            // 1 load by 0x10
                                        // values: 1 to type_2
      uint8_t unknown_4[16];
      void *link_14;                    // 2 loads by 0x10
                                        // values: 1 to type_2 at 0x4, 1 inconclusive
    };

    // 1 object of 8 bytes, allocated by 0x2
    struct type_2 \{
      uint8_t unknown_0[8];
    };
    """
  expect output_of(trace, 4) == c_file(types, link_width: 4)
}

// Returns the code of the first type on one line. Each store is an instruction, an offset and a
// value, and 1000 is the address of another object.
fn code_for(size: Size, stores: [(Int, Int, Int)]) -> Text {
  lines: List<Text> = ["alloc 1 100 {size}", "alloc 2 1000 8"]
  accesses =
    stores.map(((instruction, offset, value)) => "store {instruction} {100 + offset} 8 {value}")
  code = read_types(output_for(lines + accesses, 8))[0].lines.map(line => line.code)
  code[1..code.size - 1].join(" ")
}

test "two fields of one element are judged apart, and each across all the elements" {
  stores = [(3, 0, 1000), (3, 24, 1000), (3, 56, 0), (3, 80, 7), (3, 112, 1000), (3, 136, 0)]
  expect code_for(168, stores)
    == "struct \{ struct type_2 *link_0; uint8_t unknown_8[16]; "
      + "uint64_t field_18; uint8_t unknown_20[24]; } array_0[3];"
}

// A loop over the second half of five elements, which could as well begin at 8 as at 0.
const partial_loop: List<(Int, Int, Int)> = List.filled_by(5, i => (3, 8 + 16 * i, 7))

test "an array's link isn't united with the number after it, if one helper stores both" {
  stores = partial_loop + [(4, 16, 1000), (4, 80, 7), (4, 216, 0), (5, 16, 1000)]
  expect code_for(224, stores).starts_with(
    "struct \{ struct type_2 *link_0; uint64_t field_8; } array_0[5]; uint64_t field_50;"
  )
}

test "an array is placed by what its field means across the elements" {
  stores = partial_loop + [(4, 16, 1000), (4, 48, 7), (4, 216, 0), (5, 80, 1000)]
  expect code_for(224, stores).starts_with(
    "struct \{ uint64_t field_0; uint64_t field_8; } array_0[5]; struct type_2 *link_50;"
  )
}

test "the pointer size is asserted for a link whose instruction moved a number elsewhere" {
  trace = "alloc 1 100 48\nalloc 2 1000 8\nstore 3 100 8 1000\nstore 3 140 8 7"
  expect output_of(trace).contains("_Static_assert(sizeof(void *) == 8")
}

test "a null in a nested array of links keeps the outer array off the number after it" {
  outer_loop: List<(Int, Int, Int)> = List.filled_by(4, i => (3, 16 + 24 * i, 7))
  var stores = outer_loop + [(4, 24, 0), (4, 32, 1000), (5, 96, 7)]
  has_distant_field = each(false, true)
  if has_distant_field { stores.push((4, 400, 7)) }
  expect code_for(408, stores).starts_with(
    "struct \{ struct type_2 *array_0[2]; uint64_t field_10; } array_0[4]; uint64_t field_60;"
  )
}
