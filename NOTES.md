# Notes

## Rules that must always hold
Rules 1 to 6 are about the loads and stores in live objects, whatever `--skip` names.

1. Every load and store in my trace that isn't bulk, a helper's too, fits a field of its own object's type, at the same offset and with the same width.
2. Conflicting uses of the same bytes are alternatives of a union. Nothing else overlaps, and a type is exactly as large as its largest object.
3. Bytes that nothing loaded or stored, or only bulk routines did, are marked as unknown.
4. A copy, a fill or a bulk routine never changes a declaration. If I delete the copies and fills from my trace, or the bulk routines' loads and stores, only comments change.
5. Objects that one ordinary instruction loads from or stores to have one type.
6. A field is a link only if a pointer into another object was moved through that field, and never a plain number. If only such pointers and nulls were, with at least one pointer, it is a link. A value that points into a `--skip` range, and into no live object, is neither such a pointer nor a plain number.
7. A trace that's malformed or impossible is refused with its line number, and neither declarations nor a report are printed. An access that overruns a live object is refused, whatever `--skip` names. Skipped bytes aren't allocated, but a skipped line still has to be well formed, and is counted.
8. Each count on a `values` line is of accesses to that field.
9. If I delete the helpers' loads and stores from my trace, the same objects share types.
10. If I delete the skipped loads, stores and fills from my trace, the same command prints the same declarations and comments.
11. An array of three or more records whose every field is looped over keeps its records, and gains no union, if two members share their instructions, or another instruction reads some inner items at their own width and kind. There are two exceptions:
    - It doesn't apply where a simpler type would leave the same trace. An instruction that goes through nearly all of the records without a gap makes them a plain array, and so do shared instructions if a record has no other member.
    - Rarely, an instruction whose regular steps go on from one array of records into another spoils both.

## Other rules
README.md gives the rest.

### The trace and its types
- `free 0` does nothing unless a live allocation starts at 0, and a copy or fill of no bytes does nothing. An allocation of no bytes still keeps others from its address.
- A value just past the end of a `--skip` range doesn't point into it, and bytes that run past the last address are never skipped.
- A helper's instruction keeps its place in the trace for each type. So a visit to another type's object doesn't interrupt its steps, and being a helper's doesn't move an alternative in a union.
- Types are numbered in the order of their first allocations. One of no bytes is only named, since C has no empty struct.

### Arrays
- An array needs one instruction that steps through it, even where neighboring fields have one width. It may span elements that nothing touched, but a hole in those steps splits it in two, unless there are eight or more scattered runs on one grid.
- An array of just two elements needs its instructions to cover half of an element, counting alignment padding.
- An access at a constant index is a use of an element. In an array of three or more, it may add a field to the element.
- Records that need no union win over an array that needs one, or that would make one field of members that their loops keep apart. Two fields with a loop each are such members, so a record of two alike halves stays one record, but three or more are taken for an unrolled loop. The instruction that shows the records has to keep to regular steps in all of that array, or in most of it if no instruction went through all that array's elements. So a few evenly spaced uses of a variant don't break up a table of tagged values, unless they're its only uses.
- Arrays are placed one at a time, longest first. Where the steps leave an array's start open, it's placed, if it can be, so that it makes no union with a neighbor and splits no other instruction's steps. Each use around it goes by the values of its own field.
- Where more than 32 instructions' steps share a stride and make no array together, as in an arena, one that made under a 32nd of the accesses in its span gets arrays only from its runs of equal steps.
- A shortened list of a field's unknown elements has the first six runs of them, but its count is of them all.

### Unions
- An instruction's loads and its stores are two uses, and so are its accesses of different widths. One that loads a pointer from a field and stores a number there makes a union.
- In an array of records, a conflict of widths is a union inside the element if its instruction keeps to the array's stride. Any other conflict of widths is a union around the array.
- Of the uses of the same bytes, one whose values are all absent, null or inconclusive shares the others' field, and prefers a number to a link. A `void *` link takes in the typed links, which are otherwise an alternative for each type.
