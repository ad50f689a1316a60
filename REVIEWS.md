# Reviews

## 2027-01-08, at 4f4e435
I found two bugs, both in which arrays are declared. I found none in `--skip`, and no crash.

### Bug 1: random reads of an inner array destroy the array of records around it
This trace is of `struct { struct owner *owner; uint64_t counts[8]; } items[4]`. Two loops store every field of every element, and then a third instruction reads nine of the counts.

```sh
awk 'BEGIN {
  print "alloc 1 1000 288"; print "alloc 2 2000 8"
  for (i = 0; i < 4; i++) {
    print "store 0x10", 1000 + 72*i, 8, 2000
    for (j = 0; j < 8; j++) print "store 0x20", 1008 + 72*i + 8*j, 8, 7
  }
  n = split("8 32 40 88 120 152 184 240 280", at)
  for (k = 1; k <= n; k++) print "load 0x30", 1000 + at[k], 8, 7
}' | tmp/main
```

**The right answer** is the one that it gives without the nine loads, since each of them fits a field of that type. SPEC.md has nested arrays found by their regular steps, and unions made of conflicting uses of the same bytes. No byte here has two kinds of use.

```c
struct { struct type_2 *link_0; uint64_t array_8[8]; } array_0[4];
```

**What it did:** it lost the records, made up a union, and exited with 0. `--joins` lists nothing.

```c
struct type_2 *link_0;
union { struct type_2 *link_8_alt1; uint64_t field_8_alt2; } array_8[35];
```

If the counts are 0 and not 7, it declares them all as links: `struct type_2 *array_8[35]`.

This isn't the limit on partly looped arrays that the owner accepted, since every field is looped over. README.md says that a false union then comes "rarely", but for a table that's read at random it's the usual result. I looped over every field of `struct { uint32_t; uint16_t; uint64_t[8]; }[N]`, and had one more instruction read the inner arrays at random. Of 100 traces each, this many got a false union:

| Random reads for each inner item | 0.1 | 0.5 | 1 | 2 | 3 | 10 |
|-|-|-|-|-|-|-|
| N = 4 | 0 | 81 | 86 | 20 | 2 | 0 |
| N = 16 | 17 | 92 | 100 | 100 | 100 | 0 |
| N = 100 | 18 | 91 | 100 | 100 | 100 | 2 |

### Bug 2 (minor): a few lookups give a flat array rows
One loop fills a `uint32_t[64]`, and another instruction reads items 4, 36 and 50.

```sh
awk 'BEGIN { print "alloc 1 0 256"; for (i = 0; i < 64; i++) print "store 2", 4*i, 4
  print "load 3 16 4\nload 3 144 4\nload 3 200 4" }' | tmp/main
```

**The right answer** is `uint32_t array_0[64]`. README.md gives an array rows if an instruction goes down its columns, and steps of 32 and then 14 items are neither that nor regular.

**What it did:** it declared `uint32_t array_0[2][32]`. Tables of 8 records, with 3 or 5 random ones in use, got false rows in 19 of 200 traces.

### Gaps for the owner to decide
README.md or NOTES.md allows each of these, and none gives a warning. I tried them all.
- **`--skip` wins over an `alloc`** (the open question in NOTES.md). A range that takes in an object by mistake leaves it all unknown, and a link to it becomes a `uint64_t`. A warning for an `alloc` in a range would catch that.
- **A field that only held inconclusive values looks like a number.** A link that only ever pointed to the sentinel, or a list whose nodes share one allocation, is a plain `uint64_t` with no `values` line. Where a link and a number make a union, an instruction that only stores the sentinel is listed under the number.
- **An end pointer becomes a link to whatever is next.** If 16 bytes at 0x2000 are followed by an unrelated object at 0x2010, the buffer's end pointer is declared as a link to that object's type.
- **Only an access as wide as a pointer can show one.** A 16-byte store makes no link, and nor does anything in a 32-bit trace if `--pointer-size 4` is forgotten.
- **A routine that's given three evenly spaced fields makes an array of the record,** with unions of the unrelated fields between them. So does a string routine that reads three evenly spaced buffers.
- **An access can be counted twice.** If one instruction loads 16 bytes at offsets 0 and 24, and another stores 16 at 0, 16 and 24, the union's two alternatives show 2 stores each.
- **Many link types in one union take quadratic time:** 3 s for 20,000, and 12 s for 40,000.

### What I tried and found right
- The 23 given cases. Malformed, adjacent and whole-memory ranges, copies with one skipped side, the last address, an object of 2^56 bytes, CR LF, a byte-order mark, a link, a pipe, a full disk and the program's own output.
- 100,000 random layouts, with a separate reader of the C that checked sizes, fits, counts, links and unknown elements.
- 10,000 random traces with `--skip`, all the other options and reused addresses. Deleting the skipped lines changed nothing, and refusals had the right line.
- 32,000 made-up nested types with every field looped over: aligned, packed, with constant indexes, or with extra loops over fewer elements. All came back exactly. Another 24,000, whose extra accesses were ragged, random or ended in mid-row, led to the bugs above.
- Hash tables, packet streams, arenas, a sieve and a dozen other shapes, of up to three million lines, and 20,000 ranges. None took over 3 s.
