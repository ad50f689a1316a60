# Reviews

## 2027-01-08, at 4f4e435
I found two bugs, both in which arrays are declared. I found none in `--skip`, and no crash.

### Bug 1: random reads of an inner array destroy the array of records around it
This trace is of `struct { struct owner *owner; uint64_t counts[8]; } items[4]`. Two loops store every field of every element, and then a third instruction reads nine of the counts.

```sh
awk 'BEGIN {
  print "alloc 1 1000 288"; print "alloc 2 2000 8"
  for (i = 0; i < 4; i++) {
    print "store 0x10", 1000 + 72*i, 8, 2000
    for (j = 0; j < 8; j++) print "store 0x20", 1008 + 72*i + 8*j, 8, 7
  }
  n = split("8 32 40 88 120 152 184 240 280", at)
  for (k = 1; k <= n; k++) print "load 0x30", 1000 + at[k], 8, 7
}' | tmp/main
```

**The right answer** is the one that it gives without the nine loads, since each of them fits a field of that type. SPEC.md has nested arrays found by their regular steps, and unions made of conflicting uses of the same bytes. No byte here has two kinds of use.

```c
struct { struct type_2 *link_0; uint64_t array_8[8]; } array_0[4];
```

**What it did:** it lost the records, made up a union, and exited with 0. `--joins` lists nothing.

```c
struct type_2 *link_0;
union { struct type_2 *link_8_alt1; uint64_t field_8_alt2; } array_8[35];
```

If the counts are 0 and not 7, it declares them all as links: `struct type_2 *array_8[35]`.

This isn't the limit on partly looped arrays that the owner accepted, since every field is looped over. README.md says that a false union then comes "rarely", but for a table that's read at random it's the usual result. I looped over every field of `struct { uint32_t; uint16_t; uint64_t[8]; }[N]`, and had one more instruction read the inner arrays at random. Of 100 traces each, this many got a false union:

| Random reads for each inner item | 0.1 | 0.5 | 1 | 2 | 3 | 10 |
|-|-|-|-|-|-|-|
| N = 4 | 0 | 81 | 86 | 20 | 2 | 0 |
| N = 16 | 17 | 92 | 100 | 100 | 100 | 0 |
| N = 100 | 18 | 91 | 100 | 100 | 100 | 2 |

### Bug 2 (minor): a few lookups give a flat array rows
One loop fills a `uint32_t[64]`, and another instruction reads items 4, 36 and 50.

```sh
awk 'BEGIN { print "alloc 1 0 256"; for (i = 0; i < 64; i++) print "store 2", 4*i, 4
  print "load 3 16 4\nload 3 144 4\nload 3 200 4" }' | tmp/main
```

**The right answer** is `uint32_t array_0[64]`. README.md gives an array rows if an instruction goes down its columns, and steps of 32 and then 14 items are neither that nor regular.

**What it did:** it declared `uint32_t array_0[2][32]`. Tables of 8 records, with 3 or 5 random ones in use, got false rows in 19 of 200 traces.

### Gaps for the owner to decide
README.md or NOTES.md allows each of these, and none gives a warning. I tried them all.
- **`--skip` wins over an `alloc`** (the open question in NOTES.md). A range that takes in an object by mistake leaves it all unknown, and a link to it becomes a `uint64_t`. A warning for an `alloc` in a range would catch that.
- **A field that only held inconclusive values looks like a number.** A link that only ever pointed to the sentinel, or a list whose nodes share one allocation, is a plain `uint64_t` with no `values` line. Where a link and a number make a union, an instruction that only stores the sentinel is listed under the number.
- **An end pointer becomes a link to whatever is next.** If 16 bytes at 0x2000 are followed by an unrelated object at 0x2010, the buffer's end pointer is declared as a link to that object's type.
- **Only an access as wide as a pointer can show one.** A 16-byte store makes no link, and nor does anything in a 32-bit trace if `--pointer-size 4` is forgotten.
- **A routine that's given three evenly spaced fields makes an array of the record,** with unions of the unrelated fields between them. So does a string routine that reads three evenly spaced buffers.
- **An access can be counted twice.** If one instruction loads 16 bytes at offsets 0 and 24, and another stores 16 at 0, 16 and 24, the union's two alternatives show 2 stores each.
- **Many link types in one union take quadratic time:** 3 s for 20,000, and 12 s for 40,000.

### What I tried and found right
- The 23 given cases. Malformed, adjacent and whole-memory ranges, copies with one skipped side, the last address, an object of 2^56 bytes, CR LF, a byte-order mark, a link, a pipe, a full disk and the program's own output.
- 100,000 random layouts, with a separate reader of the C that checked sizes, fits, counts, links and unknown elements.
- 10,000 random traces with `--skip`, all the other options and reused addresses. Deleting the skipped lines changed nothing, and refusals had the right line.
- 32,000 made-up nested types with every field looped over: aligned, packed, with constant indexes, or with extra loops over fewer elements. All came back exactly. Another 24,000, whose extra accesses were ragged, random or ended in mid-row, led to the bugs above.
- Hash tables, packet streams, arenas, a sieve and a dozen other shapes, of up to three million lines, and 20,000 ranges. None took over 3 s.

## 2027-01-08, a second review, at 6c9dfef
I found four more bugs, three in which arrays are declared and one in speed. I found no crash. The code hasn't changed since the review above, so its two bugs are still open, and these are numbered after them.

### Bug 3: a routine that fills two buffers of each record destroys the array of records
This trace is of `struct { uint32_t id; char name[16]; uint32_t age; char city[8]; } people[4]`. Every byte is stored once, and one instruction writes both strings, as `strncpy` would.

```sh
awk 'BEGIN {
  print "alloc 1 0 128"
  for (p = 0; p < 128; p += 32) {
    print "store 0x10", p, 4;      for (j = 0; j < 16; j++) print "store 0x30", p + 4 + j, 1
    print "store 0x20", p + 20, 4; for (j = 0; j < 8; j++)  print "store 0x30", p + 24 + j, 1
  }
}' | tmp/main
```

**The right answer** is the one that it gives if each string has an instruction of its own. All the steps repeat every 32 bytes, and no byte has two uses. README.md says that types "come back exactly when every field is looped over".

```c
struct { uint32_t field_0; uint8_t array_4[16]; uint32_t field_14; uint8_t array_18[8]; } array_0[4];
```

**What it did:** it lost the records and both strings, made up a union, and exited with 0. `--helper 0x30` changes nothing, and `--joins` lists nothing.

```c
uint32_t field_0;
union { uint32_t field_4_alt1; uint8_t array_4_alt2[4]; } array_4[31];
```

Unlike bug 1, this needs no random access. With strings of random lengths, and 4, 16 or 100 records, all 300 traces got a false union. So did 1,276 of 6,000 made-up, fully looped arrays of records, in which two members of a record shared their instructions.

### Bug 4: an arena with many kinds of record takes minutes
This is one allocation, in which 500,000 aligned records of 1,000 kinds are laid end to end. That's two million lines, and no byte is accessed twice.

```sh
awk -v kinds=1000 'BEGIN {
  print "alloc 1 0 32000000"; x = 1; p = 0
  for (n = 0; n < 500000; n++) {
    x = x * 16807 % 2147483647; t = x % kinds
    print "store", 4*t, p, 16;         print "store", 4*t + 1, p + 16, 4
    print "store", 4*t + 2, p + 20, 4; print "store", 4*t + 3, p + 24, 8
    p += 32 + 8 * (t % 3)
  }
}' | tmp/main > /dev/null
```

**It should take seconds.** README.md gives 2 to 6 for ten million lines. It allows minutes for tens of thousands of uses that overlap, but this has 4,000 instructions, and none of their accesses overlap.

**What it did:** it took 247 s. With 250 kinds it took 72 s, and with 25 it took 13 s, though all three print about 2.6 million lines. With an `alloc` for each record, the same stores take 0.4 s.

### Bug 5: a second loop replaces a matrix's rows with wrong ones
One instruction goes down every column of a `uint32_t[10][10]`. Then a loop that's unrolled four times reads it from end to end.

```sh
awk 'BEGIN { print "alloc 1 0 400"
  for (j = 0; j < 10; j++) for (i = 0; i < 10; i++) print "store 2", 40*i + 4*j, 4
  for (k = 0; k < 100; k++) print "load", 3 + k % 4, 4*k, 4 }' | tmp/main
```

**The right answer** is `uint32_t array_0[10][10]`, as it is without the loads. README.md gives an array its rows if an instruction goes down its columns, and the loads are just one pass in address order.

**What it did:** it declared `uint32_t array_0[25][4]`, in which the stores follow no column. In the same way, a Connect Four board of `[6][7]` that's filled by columns becomes `[7][6]` once another instruction checks its rising diagonals.

### Bug 6 (minor): a symmetric matrix gets the wrong shape and a stray field
This is `a[i][j] = a[j][i] = x`, for each `j >= i`, which stores every item of a `uint32_t[10][10]`.

```sh
awk 'BEGIN { print "alloc 1 0 400"
  for (i = 0; i < 10; i++) for (j = i; j < 10; j++) {
    print "store 2", 40*i + 4*j, 4; print "store 3", 40*j + 4*i, 4 } }' | tmp/main
```

**The right answer** is `uint32_t array_0[10][10]`, since one instruction goes along the rows, and the other down the columns by 40 bytes. Neither ever steps by 44.

**What it did:** it declared `uint32_t array_0[9][11]; uint32_t field_18c;`. Sides of 5 and 100 went the same way.

### More gaps for the owner to decide
I tried them all. Only the last gives a warning.
- **A trace that's cut short inside its last value is accepted.** If a killed tracer leaves `store 3 0x1000 8 0x20` for `0x2000`, with no line break, that one value turns the instruction's link into a `uint64_t`.
- **A trace with only CR between its lines is read as empty** if it begins with a comment, and the exit code is 0.
- **Going down columns doesn't always give rows.** An `[8][8]` comes back as `[64]` if the columns are walked from row 1, or if one instruction walks the rows and then the columns.
- **A dangling pointer whose address is used again counts as a link to the new object.** One load of it turned a typed link into `void *`.
- **A 16-byte store is refused if its value needs more than 64 bits,** though the value would count for nothing.

### What I tried and found right
- 3.4 million random layouts, with nested, ragged, scattered and overlapping steps and mixed values. None failed a check or hung. For 10,000 more, gcc compiled the C and confirmed each type's size.
- 5,000 random traces with `--helper` and `--bulk`, against a separate model of which objects share a type, of the headings and of `--joins`.
- Flexible array members, tagged unions in arrays, empty strings, a stencil, unrolled loops over records, and a vector loop with a tail.
- Odd numbers and options, a comment of 300 MB, a file name that isn't UTF-8, a folder, and closed input and output.
