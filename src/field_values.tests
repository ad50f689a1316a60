// Traces in which one instruction serves several fields, each of which has its own values.
import ./access_log { PointerSize }
import ./printed { output_for }

fn output_of(trace: Str, pointer_size: PointerSize = 8) -> Text {
  output_for(trace.lines().map(line => copy line), pointer_size)
}

// Returns the whole output for these types, which have a link among them.
fn header_with(types: Str, pointer_size: PointerSize = 8) -> Text {
  """
    #include <stdint.h>
    #pragma pack(push, 1)
    _Static_assert(sizeof(void *) == {pointer_size}, "the trace's pointers have {pointer_size} bytes");

    {types}

    #pragma pack(pop)

    """
}

test "a number in another field doesn't spoil a link" {
  trace = """
    alloc 1 0x1000 48
    alloc 2 0x2000 8
    store 0x10 0x1000 8 0x2000
    store 0x10 0x1028 8 7
    load 0x11 0x1000 8 0x2000
    """
  types = """
    // 1 object of 48 bytes, allocated by 0x1
    struct type_1 \{
      struct type_2 *link_0;            // 1 store by 0x10; 1 load by 0x11
                                        // values: 2 to type_2
      uint8_t unknown_8[32];
      uint64_t field_28;                // 1 store by 0x10
    };

    // 1 object of 8 bytes, allocated by 0x2
    struct type_2 \{
      uint8_t unknown_0[8];
    };
    """
  expect output_of(trace) == header_with(types)
}

test "a pointer in another field doesn't make a null a link" {
  trace = """
    alloc 1 0x1000 48
    alloc 2 0x2000 8
    store 0x10 0x1000 8 0x2000
    store 0x10 0x1028 8 0
    store 0x11 0x1028 8 7
    """
  types = """
    // 1 object of 48 bytes, allocated by 0x1
    struct type_1 \{
      struct type_2 *link_0;            // 1 store by 0x10
                                        // values: 1 to type_2
      uint8_t unknown_8[32];
      uint64_t field_28;                // 2 stores by 0x10, 0x11
    };

    // 1 object of 8 bytes, allocated by 0x2
    struct type_2 \{
      uint8_t unknown_0[8];
    };
    """
  expect output_of(trace) == header_with(types)
}

test "one instruction's links to two types each keep their type" {
  trace = """
    alloc 1 0x1000 48
    alloc 2 0x2000 8
    alloc 3 0x3000 4
    store 0x10 0x1000 8 0x2000
    store 0x10 0x1028 8 0x3000
    store 0x10 0x1028 8 0
    """
  types = """
    // 1 object of 48 bytes, allocated by 0x1
    struct type_1 \{
      struct type_2 *link_0;            // 1 store by 0x10
                                        // values: 1 to type_2
      uint8_t unknown_8[32];
      struct type_3 *link_28;           // 2 stores by 0x10
                                        // values: 1 to type_3, 1 null
    };

    // 1 object of 8 bytes, allocated by 0x2
    struct type_2 \{
      uint8_t unknown_0[8];
    };

    // 1 object of 4 bytes, allocated by 0x3
    struct type_3 \{
      uint8_t unknown_0[4];
    };
    """
  expect output_of(trace) == header_with(types)
}

test "a number spoils the link in its own field alone" {
  trace = """
    alloc 1 0x1000 48
    alloc 2 0x2000 8
    store 0x10 0x1000 8 0x2000
    store 0x10 0x1028 8 0x2000
    store 0x10 0x1028 8 7
    """
  types = """
    // 1 object of 48 bytes, allocated by 0x1
    struct type_1 \{
      struct type_2 *link_0;            // 1 store by 0x10
                                        // values: 1 to type_2
      uint8_t unknown_8[32];
      uint64_t field_28;                // 2 stores by 0x10
                                        // values: 1 to type_2, 1 to no object
    };

    // 1 object of 8 bytes, allocated by 0x2
    struct type_2 \{
      uint8_t unknown_0[8];
    };
    """
  expect output_of(trace) == header_with(types)
}

test "two arrays that one instruction steps through are judged apart" {
  trace = """
    alloc 1 0x1000 96
    alloc 2 0x2000 8
    store 0x10 0x1000 8 0x2000
    store 0x10 0x1008 8 0
    store 0x10 0x1010 8 0x2000
    store 0x10 0x1040 8 5
    store 0x10 0x1048 8 6
    store 0x10 0x1050 8 7
    store 0x10 0x1058 8 8
    """
  types = """
    // 1 object of 96 bytes, allocated by 0x1
    struct type_1 \{
      struct type_2 *array_0[3];        // 3 stores by 0x10
                                        // values: 2 to type_2, 1 null
      uint8_t unknown_18[40];
      uint64_t array_40[4];             // 4 stores by 0x10
    };

    // 1 object of 8 bytes, allocated by 0x2
    struct type_2 \{
      uint8_t unknown_0[8];
    };
    """
  expect output_of(trace) == header_with(types)
}

test "a record that's read word by word is an array of unions" {
  trace = """
    alloc 1 0x1000 32
    alloc 2 0x2000 8
    store 0x10 0x1000 8 0x2000
    load 0x20 0x1000 8 0x2000
    load 0x20 0x1008 8 7
    load 0x20 0x1010 8 8
    load 0x20 0x1018 8 9
    """
  types = """
    // 1 object of 32 bytes, allocated by 0x1
    struct type_1 \{
      union \{
        struct type_2 *link_0_alt1;     // 1 store by 0x10
                                        // values: 1 to type_2
                                        // unknown in 3 of 4 elements: [1] to [3]
        uint64_t field_0_alt2;          // 4 loads by 0x20
                                        // values: 1 to type_2, 3 to no object
      } array_0[4];                     // 8 bytes each
    };

    // 1 object of 8 bytes, allocated by 0x2
    struct type_2 \{
      uint8_t unknown_0[8];
    };
    """
  expect output_of(trace) == header_with(types)
}

test "a pointer into the middle of an object takes only its own link's type" {
  trace = """
    alloc 1 0x1000 24
    alloc 2 0x2000 8
    load 0x10 0x1000 4 0x2000
    load 0x10 0x1014 4 0x2004
    load 0x10 0x1014 4 0x1000
    """
  types = """
    // 1 object of 24 bytes, allocated by 0x1
    struct type_1 \{
      struct type_2 *link_0;            // 1 load by 0x10
                                        // values: 1 to type_2
      uint8_t unknown_4[16];
      void *link_14;                    // 2 loads by 0x10
                                        // values: 1 to type_2 at 0x4, 1 inconclusive
    };

    // 1 object of 8 bytes, allocated by 0x2
    struct type_2 \{
      uint8_t unknown_0[8];
    };
    """
  expect output_of(trace, 4) == header_with(types, 4)
}
