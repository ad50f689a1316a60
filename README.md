# restruct

Recovers C declarations from a trace of a program's allocations, loads and stores. It finds fields, nested arrays, links and unions, and prints the evidence beside each.

    stet build -o restruct
    ./restruct examples/shapes.trace

```c
#include <stdint.h>
#pragma pack(push, 1)
_Static_assert(sizeof(void *) == 8, "the trace's pointers have 8 bytes");

// 2 objects of 56 bytes, allocated by 0x100
// 1 fill within 0x0-0x37 by 0x104
// 1 copy in within 0x20-0x37 by 0x140
// 1 copy out within 0x20-0x37 by 0x140
struct type_1 {
  struct type_1 *link_0;            // 2 stores by 0x110; 2 loads by 0x200
                                    // values: 2 to type_1, 2 null
  struct type_2 *link_8;            // 1 store by 0x114
                                    // values: 1 to type_2
  uint8_t field_10;                 // 2 stores by 0x120
  uint8_t unknown_11[7];
  union {
    uint64_t field_18_alt1;         // 1 store by 0x124
    uint16_t field_18_alt2;         // 1 store by 0x128
  } union_18;                       // 8 bytes
  struct {
    uint32_t field_20;              // 3 stores by 0x130
    uint16_t field_24;              // 3 stores by 0x134
    uint8_t unknown_26[2];
  } array_20[3];                    // 8 bytes each
};

// 1 object of 4 bytes, allocated by 0x180
struct type_2 {
  uint8_t array_0[4];               // 4 loads by 0x210
};

#pragma pack(pop)
```

With no file, or `-`, it reads standard input. `--pointer-size 4` is for a 32-bit program, and `--full` lists all the evidence, where a list would otherwise stop at six items. It exits with 1 for a mistake in the trace, 2 for a wrong option or a file that can't be read, and 3 if output was lost.

## The trace
There's one event on each line, and `#` begins a comment.

    alloc INSTRUCTION ADDRESS SIZE
    free  ADDRESS
    load  INSTRUCTION ADDRESS WIDTH [VALUE]
    store INSTRUCTION ADDRESS WIDTH [VALUE]
    copy  INSTRUCTION TO FROM SIZE
    fill  INSTRUCTION TO SIZE

Numbers have 64 bits, and are decimal, or hex after `0x`. An instruction is any number that identifies it, such as its address. A width is 1 to 64 bytes, and a size is at most 2^56. A value has to fit its width, and may be negative. Each access, copy and fill has to lie inside one live allocation.

## Reading the output
- **Types.** Objects that one instruction loads from or stores to share a type. Copies and fills only show in its comment.
- **Names** end in the member's offset from the start of the object, in hex. In an array, that's its offset in the first element.
- **Arrays** are where an instruction's offsets go in regular steps. A dense array gets rows, as in `[3][4]`, if an instruction goes down its columns.
- **Links** are fields whose instructions moved a pointer into another live object, and never a plain number. A link is `void *` if it points into the middle of objects, or to several types. A value that points into its own object, just past an object or into freed memory is *inconclusive*. The `values` line counts all that the field's instructions moved, even at other offsets.
- **Unions** hold uses of the same bytes that differ in width, in position, or in what they point to.
- **Unknown bytes** are `unknown_` members. If a field was accessed in only some of an array's elements, its comment names the others.

Ten million lines take 2 to 6 seconds, and memory goes with the number of objects and of distinct offsets for each instruction. Time is quadratic in the number of uses that overlap, so tens of thousands of conflicting loops over one object take minutes.

## How far it's checked
Proved:
- No line can crash the parser.
- A copy or a fill changes nothing but the log of copies and fills.
- Given a summary of an instruction's values, it's taken for a link exactly when one pointed into another object and none was a plain number. The rule for instructions that share bytes never turns a number into a link, or a link into a number.

Checked on every run, which would stop and print no declarations if either failed:
- Each recorded load and store fits a field of its type, at its offset and with its width. It's proved that this check lets no misfit through.
- A record's members don't overlap or run past its end. It's proved that a layout which passes adds up as a packed C struct does, at every depth, to exactly its type's size.

Only tested:
- Tracking the heap, refusing bad traces, grouping objects and summarizing their accesses and values.
- Which arrays are found. Made-up types, with arrays up to four deep, come back exactly when every field is looped over.
- The printed text. On generated traces, a separate reader checks that every access fits, that untouched bytes are marked, that counts and links are right, and that copies change only comments. A C compiler confirms the types' sizes and their outermost offsets.
