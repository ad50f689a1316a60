# restruct

restruct works out a program's C structs from a trace of its allocations, loads and stores. It's for people who maintain a program whose source is lost, and need to understand its data. It finds fields, nested arrays, links and unions, and prints the evidence beside each. It doesn't record the trace, which has to come from your own simulator or tracer.

Here is examples/list.trace. Each line has an event, the instruction that caused it, an address and a number of bytes. A load or a store may end with its value.

    # Two nodes of a list. Each has a link, a count and a name of four bytes.
    alloc 0x100 0x1000 24
    alloc 0x100 0x2000 24
    store 0x110 0x1000 8 0x2000
    store 0x110 0x2000 8 0
    store 0x114 0x1008 4 7
    load  0x200 0x2010 1 98
    load  0x200 0x2011 1 111
    load  0x200 0x2012 1 98
    load  0x200 0x2013 1 0

Build the command, and give it the trace:

    $ stet build -o restruct
    $ ./restruct examples/list.trace

```c
#include <stdint.h>
#pragma pack(push, 1)
_Static_assert(sizeof(void *) == 8, "the trace's pointers have 8 bytes");

// 2 objects of 24 bytes, allocated by 0x100
struct type_1 {
  struct type_1 *link_0;            // 2 stores by 0x110
                                    // values: 1 to type_1, 1 null
  uint32_t field_8;                 // 1 store by 0x114
  uint8_t unknown_c[4];
  uint8_t array_10[4];              // 4 loads by 0x200
  uint8_t unknown_14[4];
};

#pragma pack(pop)
```

One instruction wrote to both objects, so they share a type. Their first field held a pointer to such an object, so it's a link, and the steps of instruction 0x200 show an array. Nothing touched the other bytes, so they stay unknown.

Arrays are guesses, so read the [limits](#limits) before you rely on one. [How far it's checked](#how-far-its-checked) says what's proved and what's only tested.

## Options
With no file, or with `-`, restruct reads standard input.
- `--pointer-size 4` is for a 32-bit program.
- `--full` lists all the evidence, where a list would otherwise stop at six items.
- `--skip` leaves out [the stack and the globals](#the-stack-and-the-globals).
- `--joins`, `--helper` and `--bulk` deal with [shared routines](#shared-routines).

It exits with 1 for a mistake in the trace, with 2 for a wrong option or a file that can't be read, and with 3 if output was lost.

## The trace
There's one event on each line, and `#` begins a comment.

    alloc INSTRUCTION ADDRESS SIZE
    free  ADDRESS
    load  INSTRUCTION ADDRESS WIDTH [VALUE]
    store INSTRUCTION ADDRESS WIDTH [VALUE]
    copy  INSTRUCTION TO FROM SIZE
    fill  INSTRUCTION TO SIZE

Numbers have 64 bits, and are decimal, or hex after `0x`. An instruction is any number that identifies it, such as its address. A width is 1 to 64 bytes, and a size is at most 2^56. A value has to fit its width, and may be negative. Each access, copy and fill has to lie inside one live allocation unless it's skipped, and with `--pointer-size 4`, each allocation has to lie in the first 4 GiB.

## Reading the output
This larger example has a union, an array of records, a fill and a copy. From here on, the examples leave out the output's opening and closing lines.

    $ ./restruct examples/shapes.trace

```c
// 2 objects of 56 bytes, allocated by 0x100
// 1 fill within 0x0-0x37 by 0x104
// 1 copy in within 0x20-0x37 by 0x140
// 1 copy out within 0x20-0x37 by 0x140
struct type_1 {
  struct type_1 *link_0;            // 2 stores by 0x110; 2 loads by 0x200
                                    // values: 2 to type_1, 2 null
  struct type_2 *link_8;            // 1 store by 0x114
                                    // values: 1 to type_2
  uint8_t field_10;                 // 2 stores by 0x120
  uint8_t unknown_11[7];
  union {
    uint64_t field_18_alt1;         // 1 store by 0x124
    uint16_t field_18_alt2;         // 1 store by 0x128
  } union_18;                       // 8 bytes
  struct {
    uint32_t field_20;              // 3 stores by 0x130
    uint16_t field_24;              // 3 stores by 0x134
    uint8_t unknown_26[2];
  } array_20[3];                    // 8 bytes each
};

// 1 object of 4 bytes, allocated by 0x180
struct type_2 {
  uint8_t array_0[4];               // 4 loads by 0x210
};
```

- **Types.** Objects that one ordinary instruction loads from or stores to share a type. Copies, fills and bulk routines only show in its comment.
- **Names** end in the member's offset from the start of the object, in hex. In an array, that's its offset in the first element.
- **Arrays** are where an instruction's offsets go in regular steps. A dense array gets rows, as in `[3][4]`, if an instruction goes down its columns. Of two row lengths where neither divides the other, the one whose instruction touched more elements wins, or in a tie the shorter. Where regular steps show three or more records, and every access there fits them without a union, they win over an array that needs one.
- **Links** are fields through which a pointer into another live object was moved, and never a plain number. A value counts only for the field that it went through, and a field of an array's element is one field across all the elements. A link is `void *` if it points into the middle of objects, or to several types. A value that points into its own object, just past an object, into freed memory or into a `--skip` range is *inconclusive*, unless another live object is there. The `values` line counts what was moved through its own field, and is left out if none of that pointed into another object.
- **Unions** hold uses of the same bytes that differ in width, in position, or in what they point to. Inside an array, those uses may have been in different elements, and each alternative's comment names the elements that didn't have it.
- **Unknown bytes** are `unknown_` members. If a field was accessed in only some of an array's elements, its comment names the others.

## Limits
Arrays are guesses, and links go by the values in the trace. Each of these can mislead you, with no warning.
- **A few lookups can give false rows.** A `uint32_t[64]` comes back as `[2][32]` if one instruction reads just items 4, 36 and 50. And a real matrix stays flat if its columns are walked from row 1.
- **A symmetric matrix gets the wrong shape.** A `[10][10]` that's filled by `a[i][j] = a[j][i]` comes back as `[9][11]` and a stray field.
- **A trace that's cut short is accepted** if its last line is still well formed. If a killed tracer leaves the value `0x20` for `0x2000`, that turns a link into a number. So delete a last line that has no line break.
- **A trace with only CR between its lines is read as one line.** So it looks empty if it begins with a comment. End each line with LF or CR LF.
- **A pointer that lands in an unrelated object counts as a link to it.** That happens to an end pointer if another object begins there, and to a dangling one if its address is allocated again. The link gets the wrong type, or becomes `void *`.
- **A wrong array can make false unions,** in which no byte had two uses. Three evenly spaced accesses by one instruction can be enough. An arena that holds many kinds of record gets many of those, so give each record an `alloc` line if you can.
- **Some shapes leave the same trace.** A single record that's read word by word comes back as an array of unions, like a table of tagged values, unless you name the reader with `--bulk`. Where a variant is used only in three or more evenly spaced entries of such a table, those may come back as larger records.
- **An instruction that steps from one member straight into the next makes them one array.** If it goes through nearly all of an array of records in that way, the records are lost. Two members of one length that share their instructions may come back as an array of two.

## The stack and the globals
examples/tree.trace has accesses to the stack and the globals, so it's refused. Deleting those lines isn't enough. The tree's leaves point to a static sentinel, whose address then looks like a plain number:

    $ grep -v -e ' 0x7ff0 ' -e ' 0x450 ' examples/tree.trace | ./restruct

```c
// 3 objects of 24 bytes, allocated by 0x100
struct type_1 {
  union {
    uint64_t field_0_alt1;          // 3 stores by 0x104; 2 loads by 0x304
                                    // values: 1 to type_1, 4 to no object
    struct type_1 *link_0_alt2;     // 1 store by 0x200
                                    // values: 1 to type_1
  } union_0;                        // 8 bytes
  union {
    uint64_t field_8_alt1;          // 3 stores by 0x108
    struct type_1 *link_8_alt2;     // 1 store by 0x204
                                    // values: 1 to type_1
  } union_8;                        // 8 bytes
  uint32_t field_10;                // 3 stores by 0x110; 2 loads by 0x300
  uint8_t unknown_14[4];
};
```

Say where the globals and the stack are, and the whole trace is read, with its links:

    $ ./restruct --skip 0x400-0x4ff --skip 0x7000-0x7fff examples/tree.trace

```c
// 3 objects of 24 bytes, allocated by 0x100
struct type_1 {
  struct type_1 *link_0;            // 4 stores by 0x104, 0x200; 2 loads by 0x304
                                    // values: 2 to type_1, 4 inconclusive
  struct type_1 *link_8;            // 4 stores by 0x108, 0x204
                                    // values: 1 to type_1, 3 inconclusive
  uint32_t field_10;                // 3 stores by 0x110; 2 loads by 0x300
  uint8_t unknown_14[4];
};
```

`--skip` may be repeated, and takes one address, or `FIRST-LAST` with both ends included, in the trace's notation. Ranges may overlap or match nothing, and work with all the other options.
- A load, store or fill is skipped if all its bytes lie in one range and none is in a live allocation, whichever instruction made it. It joins nothing, interrupts no steps, and shows in no count or comment. One that's only partly in a range is treated as any other, even if a second range has the rest.
- Each side of a copy is judged on its own. So a copy from the stack to a heap object shows just as a copy in, and the reverse just as a copy out.
- A value that points into a range, and into no live allocation, is inconclusive: a link may hold it, but it doesn't make a link. Zero is still null.
- A malformed line is still refused, wherever it points, and line numbers count the skipped lines.

**A live allocation wins.** A load, store, fill or side of a copy that touches any byte of one is treated as without `--skip`, so it's refused unless it lies inside. A value that points into one counts as usual. An allocation of no bytes takes up its one address. Before its `alloc` and after its `free`, an object's addresses are skipped like the rest of the range.

## Shared routines
A routine that serves several types joins them into one. In examples/scheduler.trace, a list insert and a string copy tangle two tasks, a timer and a queue, and a checksum makes an array of the result. This is the first type that it prints:

    $ ./restruct examples/scheduler.trace

```c
// 4 objects of 16 to 24 bytes, allocated by 0x100, 0x110, 0x120
struct type_1 {
  union {
    void *link_0_alt1;              // 4 stores by 0x104, 0x124, 0x408
                                    // values: 2 to type_1, 2 to type_2
    uint64_t field_0_alt2;          // 3 loads by 0x604
                                    // values: 1 to type_1, 1 null, 1 to no object
    uint8_t array_0_alt3[3];        // 6 stores by 0x508; 6 loads by 0x504
                                    // unknown in 3 of 9 elements: [2][0] to [2][2]
  } array_0[3];                     // 8 bytes each
};
```

**1. Find the routines.** In place of the C, `--joins` lists each ordinary instruction that touched objects of several allocation sites or sizes, with the sizes that it touched from each site.

    $ ./restruct --joins examples/scheduler.trace
    0x408 in type_1: 24 bytes from 0x100, 16 bytes from 0x110
    0x504 in type_1: 24 bytes from 0x100, 16 bytes from 0x120

These are only suspects, since one type may well have several sites or sizes. Look each up in a disassembly, and take the range of its whole routine. Here those are 0x400-0x41f and 0x500-0x51f. The checksum read just one object, so it isn't listed. It shows in the C above, where 0x604 loads every word, across the other uses.

**2. Name them.** Each option may be repeated, and takes one instruction, or `FIRST-LAST` with both ends included, in the trace's notation. Ranges may overlap or match nothing, and affect only loads and stores. An instruction that's named both ways is bulk, and one that isn't named is *ordinary*.
- `--helper` is for a routine that uses real fields. It joins no objects. In each type, it makes fields, arrays, links and unions from its accesses to that type's objects alone.
- `--bulk` is for a hand-written copy, fill or checksum. It joins no objects and makes no fields, and shows only in a comment above the type.

Add `--joins` again to see what's left. Here it prints nothing.

**3. Read the result.**

    $ ./restruct --helper 0x400-0x41f --helper 0x500-0x51f --bulk 0x604 examples/scheduler.trace

```c
// 2 objects of 24 bytes, allocated by 0x100
// 3 bulk loads within 0x0-0x17 by 0x604
struct type_1 {
  struct type_1 *link_0;            // 1 store by 0x408
                                    // values: 1 to type_1
  uint8_t array_8[3];               // 6 stores by 0x508; 3 loads by 0x504
  uint8_t unknown_b[5];
  struct type_2 *link_10;           // 1 store by 0x104
                                    // values: 1 to type_2
};

// 2 objects of 16 bytes, allocated by 0x110
struct type_2 {
  struct type_2 *link_0;            // 1 store by 0x408
                                    // values: 1 to type_2
  uint64_t field_8;                 // 1 store by 0x114
};

// 1 object of 16 bytes, allocated by 0x120
struct type_3 {
  uint8_t array_0[3];               // 3 loads by 0x504
  uint8_t unknown_3[5];
  struct type_1 *link_8;            // 1 store by 0x124
                                    // values: 1 to type_1
};
```

No ordinary instruction touched the second task or the second timer. Such an object joins the ones of its allocation site and size that ordinary instructions did touch, if there are some and they all have one type. The rest get one type for each site. **This can still mix objects from a wrapper around the allocator,** since they all have the wrapper's site.

## Speed
Ten million lines over small objects take 2 to 6 seconds, or about 20 if they're all allocations at random addresses. Memory goes with the number of objects, and with each instruction's distinct pairs of an offset and a target, where an object that hasn't yet been accessed is a target of its own. A table of a million links, filled once and read at random two million times, takes 3 to 5 seconds and about 320 MB.

Large output costs more. An arena of 500,000 records in one allocation, which is two million lines, takes about 11 seconds and 1.1 GB, with 25 kinds of record or with 1,000. Time is quadratic in the number of loops that have different strides and span the same bytes, and in the number of link types in one union. Three thousand such loops take over 20 seconds, and tens of thousands of either can take minutes.

Each of a helper's loads and stores also takes about 50 bytes until the trace ends, since only then are the types settled. Five million lines, half of them by a helper over 200,000 short strings, take about 2 seconds and 150 MB, or about 4 seconds and 420 MB if each string has a type of its own.

Skipped lines take no memory, and a live allocation that begins in a range takes a few more bytes. Five million lines, half of them skipped by a thousand ranges, take about 2 seconds.

## How far it's checked
It's proved that every load and store is recorded in its object's type, unless you skip it or name it as bulk, and that a well-formed event is refused exactly when it's impossible. It's also proved that links follow from the values that were moved, and that copies and fills change only comments.

On every run, restruct checks that each recorded access fits a field and that each union has a conflict. If not, it stops and declares nothing.

Which arrays it finds is only tested, and so is the text that it prints. No proof says that the arrays are the ones that the traced program had.

### Running the checks
Run these from the top of the project. The first proves the claims, which are the rules that the source states. The second runs the tests in src/ and the scripts in test/. Each takes a few minutes.

    stet prove --thorough
    stet test --thorough --scripts

The two scripts in slow/ compare running times, so run them one at a time on an idle machine. Each exits with 0 if it passes.

    stet build
    PROGRAM=tmp/main slow/arenas.sh
    PROGRAM=tmp/main slow/falling.sh

### Proved
The program works in stages, and each proof holds for any input to its own stage. Most of the handing on from one stage to the next is only tested, and so is reading the options and their ranges. The numbers in brackets are those of the rules in NOTES.md, and `stet prove --list-claims` prints the exact claims.

**Refusals (7)**
- No line can crash the parser.
- A well-formed event is refused exactly when it's impossible, given the pointer size, the `--skip` ranges and the allocations and frees before it.
- After a refusal, nothing is declared or reported, the exit code is 1, and the line number is the count of lines parsed.
- Nothing is declared after a failed read, and a run that reads a trace exits with 0 only if its output was written.
- Which lines are malformed, and the message for each mistake, are only tested.

**Recording (1, 2, 5)**
- Each load and store that isn't bulk or skipped is recorded at its offset, with its width, in the type of the live object that it touched. No other access is, and the rules below on fields, links and unions are about just these.
- Objects that one ordinary instruction touched have one type, which is exactly as large as its largest object.
- That unrelated objects stay apart is only tested.

**Skipping (10)**
- A load, store or fill whose bytes all lie in one `--skip` range, and clear of every live allocation, is accepted and changes nothing that's recorded. So is a copy whose sides each do.
- Any other load or store is recorded or refused as usual, and a pointer into a live object counts as usual.
- Any other value that points into a range is never taken for a pointer or for a plain number.
- That such a value is counted as inconclusive, that zero is still null, and that a live object's copies and fills show in its comment, are only tested.

**Copies and shared routines (4, 9)**
- An instruction is bulk exactly when a `--bulk` range has it, and ordinary exactly when no `--bulk` or `--helper` range does.
- Leaving out a helper's access changes neither which later events are refused nor which objects share a type.
- A copy, a fill or a bulk routine's access changes only a log of its own, which no later event or inference reads. That log shows in the output only as whole lines of comment. That none of those has a line break in it is checked as it's made.

**Links (6)**
- A field is a link, and gets a pointer type, exactly when a pointer into another live object was moved through it, and never a plain number.
- It's a typed link exactly when all those pointers were to the starts of that type's objects.
- A value counts only if its access is exactly as wide as a pointer. It counts for each of its instruction's fields that has just those bytes, so it may count for two alternatives of a union.
- Telling a plain number from a pointer that's dangling or just past an object is only tested.

**Sharing a field (2)**
- An instruction that uses some bytes as a number never shares a field with one that uses them as a link, and links to different types share only a `void *`. Each instruction goes by just the values that it moved at that offset, or in an array, at that offset of all the elements.
- Members go in one union only if they overlap, directly or through one another.
- Working out an access's offset in an element is only tested, but the first check below covers the result.

### Checked on every run
If one of these checks failed, the program would stop and print no declarations. What each guarantees when it passes is proved. That they always pass is only tested.
- **Each access fits a field (1),** at its offset and with its width. The field belongs to its instruction, and isn't marked unknown there.
- **A field's instructions agree (2, 6),** going by the accesses that fit it in the finished layout. So one instruction's link is never lost to a number that only others moved.
- **Each field is declared once (3).** It follows that a field is marked unknown in every array element where no access had just its bytes. The comment that lists those elements is only tested, and so is the rule that untouched bytes outside an array get no field.
- **A record's members don't overlap or run past its end (2, 3).** It follows that the layout adds up as a packed C struct does, at every depth, to exactly its type's size. So each byte is in a field or in an `unknown_` member.
- **Each union has two uses that conflict (2),** in position, in width or in what they point to. Inside an array, uses are compared by their offsets in an element. So a wrongly guessed array can make a union that passes this check, though no byte had two uses. A union may also hold uses that conflict with nothing, such as an array's other elements.

### Only tested
- **The printed text.** On generated traces, which free objects, reuse addresses and have either size of pointer, a separate reader checks that every access fits, that just the untouched bytes are marked, that counts, values and links are right, that each union has a conflict, and that copies change only their comments. A C compiler confirms sizes and offsets at every depth, and for 32 bits too if it has that target.
- **The parser.** It's compared with a plain reading of the format, on words at each side of its limits.
- **Which arrays are found.** Made-up types, with arrays up to four deep, come back exactly when every field is looped over. One array of records among fields and plain arrays comes back with its count and stride, with no union and with no loop split, even if only one of its fields is looped over. Where its elements begin is then a guess. Partly looped arrays of records that are nested or side by side can still come back wrong.
- **Records that other instructions wander over (11).** A made-up array of 3 to 100 records, among fields and plain arrays and with every field looped over, keeps its count and stride and gains no union if two members share their instruction, even as strings of varying lengths, or if another instruction reads some inner items. Members inside a record may still be joined, and if they all are, the records show as rows. Rarely, an instruction whose regular steps go on from one array of records into another still spoils both.
- **Rows.** Tests go down the columns of matrices, and check which of two row lengths wins.
- **Where an array is placed.** Values that are moved through a distant field don't move it. What the uses around it mean is taken from an earlier pass over the layout, whose fields may differ from the final ones.
- **A helper's steps and counts.** On generated traces, the output is just what a separate ordinary instruction in each type would give.
- **The output with `--skip`.** On generated traces, deleting the skipped lines changes nothing, a value in a range prints as a dangling pointer does, and ranges that match nothing, or only live objects, have no effect.
- **The `--joins` report.** It's compared with a plain search of generated traces, and with the type names in their declarations.
- **Untouched objects and counts (8).** Only tests check where an object that no ordinary instruction touched goes, and the counts in the comments, including those of a `values` line.
