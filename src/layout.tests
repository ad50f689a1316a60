import ./sketch { accessors_of, inferred }

test "widths make fields, and the rest is unknown" {
  expect inferred(16, "8@8 4@0 1@4") == "4 1 ?3 8"
  expect inferred(16, "2@3") == "?3 2 ?11"
  expect inferred(16, "") == "?16"
  expect inferred(0, "") == ""
}

test "instructions that agree share a field" {
  found = infer(8, accessors_of("4@0 4@4 4@0"))
  expect found.fields == [Field { accessors: [0, 2] }, Field { accessors: [1] }]
}

test "conflicting widths make a union of just the bytes in conflict" {
  expect inferred(16, "4@0 8@4 4@4 4@12") == "4 <8|4> 4"
  expect inferred(4, "1@0 1@1 1@2 1@3 2@0 2@2 4@0") == "<4|(2 2)|(1 1 1 1)>"
  expect inferred(8, "8@0 1@5") == "<8|(?5 1)>"
}

test "a chain of partial overlaps is one union" {
  expect inferred(10, "4@1 4@3 4@5") == "?1 <(4 4)|(?2 4)> ?1"
}
