import ./sketch { offsets_of }

// Proposes an array at offset 16, on the evidence of four-byte accesses.
fn proposed(stride: Size, count: Size, offsets: Str) -> Proposal? {
  own = offsets_of(offsets).map(start => Span { start, end: start + 4 })
  of(Frame { start: 16, stride, count }, own)
}

// The array has 16-byte elements, and the third of them was skipped.
fn verdict(offset: Size, width: Size, common_step: Size) -> Verdict? {
  proposed(16, 4, "16,32,64")?.judge(offset, width, common_step)
}

test verdict {
  12, 4, 0  => :apart
  80, 4, 0  => :apart
  48, 4, 0  => :member  // the same field
  40, 8, 0  => :member  // another field
  56, 8, 32 => :member
  32, 2, 32 => :member  // another use of the field, in several elements
  32, 2, 0  => :conflict
  32, 1, 1  => :conflict
  28, 8, 0  => :conflict
  12, 8, 0  => :conflict
  56, 8, 0  => :obstacle
  44, 8, 0  => :obstacle
}

test "a conflict with an array of scalars stays outside it" {
  expect proposed(4, 4, "16..32/4")?.judge(24, 2, 8) == :conflict
}

test "a single step needs half of each element, and takes in no new field" {
  expect proposed(9, 2, "16,25") is none
  expect proposed(8, 2, "16,24")?.judge(20, 4, 0) == :obstacle
}

test "an array's own accesses can't cross its elements" {
  expect proposed(8, 4, "16,22,24,32") is none
}
