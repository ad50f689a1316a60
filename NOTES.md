# Notes

## Open questions
- Should rule 11 hold where a simpler type would leave the same trace? Today an instruction that goes through nearly all of the records without a gap makes them a plain array, and so do shared instructions if a record has no other member. But a record of two alike halves, with a loop for some field of each, stays one record, though it could be two and a loop that was unrolled twice.

## Rules that must always hold
Rules 1 to 6 are about the loads and stores in live objects, whatever `--skip` names.

1. Every load and store in my trace that isn't bulk, a helper's too, fits a field of its own object's type, at the same offset and with the same width.
2. Conflicting uses of the same bytes are alternatives of a union. Nothing else overlaps, and a type is exactly as large as its largest object.
3. Bytes that nothing loaded or stored, or only bulk routines did, are marked as unknown.
4. A copy, a fill or a bulk routine never changes a declaration. If I delete the copies and fills from my trace, or the bulk routines' loads and stores, only comments change.
5. Objects that one ordinary instruction loads from or stores to have one type.
6. A field is a link only if a pointer into another object was moved through that field, and never a plain number. If only such pointers and nulls were, with at least one pointer, it is a link. A value that points into a `--skip` range, and into no live object, is neither such a pointer nor a plain number.
7. A trace that's malformed or impossible is refused with its line number, and neither declarations nor a report are printed. An access that overruns a live object is refused, whatever `--skip` names. Skipped bytes aren't allocated, but a skipped line still has to be well formed, and is counted.
8. Each count on a `values` line is of accesses to that field.
9. If I delete the helpers' loads and stores from my trace, the same objects share types.
10. If I delete the skipped loads, stores and fills from my trace, the same command prints the same declarations and comments.
11. An array of three or more records whose every field is looped over keeps its records, and gains no union, if two members share their instructions, or another instruction reads some inner items at their own width and kind.

## Other rules
- A routine that serves several types, such as `strlen`, joins them, and their differences become unions, unless it's named by `--helper` or `--bulk`.
- In each type, a helper's instruction acts as an ordinary one would that made just the accesses to that type, at the same points in the trace. So a visit to another type's object doesn't interrupt its steps, and being a helper's doesn't move an alternative in a union.
- An allocation site, a copy or a fill in a `--helper` or `--bulk` range is treated as any other.
- An access outside every live allocation is refused, unless it's skipped.
- `--skip` ranges are never joined. Bytes that lie across two of them, and wholly in neither, aren't skipped, and nor are bytes that run past the last address.
- A value just past the end of a `--skip` range doesn't point into it.
- An array may span elements that nothing touched. Each of its fields then marks the indexes at which it's unknown.
- Uses of different elements of an array conflict if they would in one element. A link in `a[0]` and another instruction's number in `a[3]` make a union.
- An instruction's loads and its stores are two uses, and so are its accesses of different widths. One that loads a pointer from a field and stores a number there makes a union.
- An object that no ordinary instruction touched joins those of its allocation site and size that one did, if there are some and they all have one type. The rest get one type for each site.
- Types are numbered in the order of their first allocations. One of no bytes is only named, since C has no empty struct.
- `free 0` does nothing unless a live allocation starts at 0, and a copy or fill of no bytes does nothing. An allocation of no bytes still takes up its address.
- Neighboring fields of one width aren't an array unless one instruction steps through them.
- A hole in an instruction's steps splits an array in two, unless there are eight or more scattered runs on one grid.
- For records to win over an array, the instruction that shows them has to keep to regular steps in all of that array, or in most of it if no instruction went through all that array's elements. So a few evenly spaced uses of a variant don't break up a table of tagged values, unless they're its only uses.
- Three or more fields that have a loop each, and that another instruction's array would make one field of, are taken for an unrolled loop. Two are taken for members of a larger record.
- Where more than 32 instructions' steps share a stride and make no array together, as in an arena, one that made under a 32nd of the accesses in its span gets arrays only from its runs of equal steps.
- An array of just two elements needs its instructions to cover half of an element, counting alignment padding.
- Where the steps leave an array's start open, it's placed, if it can be, so that it makes no union with a neighbor and splits no other instruction's steps. Arrays are placed one at a time, longest first. Each use around one goes by the values of its own field, in a draft of the layout.
- An access at a constant index is a use of an element. In an array of three or more, it may add a field to the element.
- In an array of records, a conflict of widths is a union inside the element if its instruction keeps to the array's stride. Any other conflict of widths is a union around the array.
- An instruction whose values are all absent, null or inconclusive shares a field with the others that use the same bytes, and prefers a number to a link.
- Without `--full`, a field's comment names only the first six runs of elements in which it's unknown, but it counts them all.
- A `void *` link takes in the typed links on the same bytes. Otherwise, links to different types are alternatives.
