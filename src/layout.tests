import ./sketch { accessors_of, inferred }

test "widths make fields, and the rest is unknown" {
  expect inferred(16, "8@8 4@0 1@4") == "4 1 ?3 8"
  expect inferred(16, "2@3") == "?3 2 ?11"
  expect inferred(16, "") == "?16"
  expect inferred(0, "") == ""
}

test "instructions that agree share a field" {
  found = infer(8, accessors_of("4@0 4@4 4@0"))
  expect found.fields == [Field { accessors: [0, 2] }, Field { accessors: [1] }]
}

test "conflicting widths make a union of just the bytes in conflict" {
  expect inferred(16, "4@0 8@4 4@4 4@12") == "4 <8|4> 4"
  expect inferred(4, "1@0 1@1 1@2 1@3 2@0 2@2 4@0") == "<4|(2 2)|(1 1 1 1)>"
  expect inferred(8, "8@0 1@5") == "<8|(?5 1)>"
}

test "a chain of partial overlaps is one union" {
  expect inferred(10, "4@1 4@3 4@5") == "?1 <(4 4)|(?2 4)> ?1"
}

test "regular steps make an array, and only as far as they go" {
  expect inferred(64, "4@0 4@4..24/4") == "4 5*4 ?40"
  expect inferred(8, "4@0,4") == "2*4"
  expect inferred(48, "4@0..48/16 8@8..48/16") == "3*(4 ?4 8)"
  expect inferred(48, "4@12..48/16") == "3*(?12 4)"
  expect inferred(60, "8@0 4@8..60/16") == "8 3*(4 ?12) 4"
}

test "neighbors that no instruction steps through aren't an array" {
  expect inferred(16, "4@0 4@4 4@8 4@12") == "4 4 4 4"
  expect inferred(400, "4@8,200") == "?8 4 ?188 4 ?196"
  expect inferred(24, "4@0..12/4 4@12..24/4") == "3*4 3*4"
}

test "padding doesn't count against an array of two" {
  expect inferred(48, "1@0,24 8@8,32 2@16,40") == "2*(1 ?7 8 2 ?6)"
}

test "a hole splits an array, unless the table is used at random" {
  expect inferred(32, "4@0,4,8,16,20,24,28") == "3*4 ?4 4*4"
  expect inferred(512, "8@0,8,32,56,96,120,200,224,400 8@40") == "51*8 ?104"
}

test "a helper that's given many fields doesn't swallow those between" {
  expect inferred(152, "4@0,8,24,48,64,88,104,128,144 8@32")
    == "4 ?4 4 ?12 4 ?4 8 ?8 4 ?12 4 ?20 4 ?12 4 ?20 4 ?12 4 ?4"
}

test "arrays nest" {
  expect inferred(48, "4@0..48/16 4@4..16/4,20..32/4,36..48/4") == "3*(4 3*4)"
  expect inferred(48, "4@0..48/16 2@20..28/2") == "3*(4 4*2 ?4)"
  expect inferred(48, "1@0..5/1,16..25/1,32..34/1") == "3*(9*1 ?7)"
  expect inferred(40, "2@0,2,8,10,20,22,28,30 4@4,12,24,32 4@16,36") == "2*(2*(2*2 4) 4)"
}

test "a constant index is a use of an element" {
  expect inferred(16, "4@0..16/4 4@8") == "4*4"
  expect inferred(64, "8@0..64/16 8@8..48/16 8@56") == "4*(8 8)"
  expect inferred(32, "4@0..32/8 4@28") == "4*(4 4)"
}

test "the field after an array isn't made an alternative of an element's field" {
  expect inferred(88, "8@8..88/16 2@0 2@64 4@80") == "5*(2 ?6 8) 4 ?4"
}

test "an array keeps its last element, even if nothing around it shows where it begins" {
  expect inferred(258, "1@12 4@40..280/40 8@88 8@96") == "?12 1 ?3 6*(8 ?16 4 ?4 8) ?2"
}

test "an array doesn't take the first elements of the next one" {
  expect inferred(40, "4@0 1@4..28/8 2@24..40/2") == "3*(4 1 ?3) 8*2"
}

test "conflicts with an array are unions, inside or around it" {
  expect inferred(16, "4@0..16/4 1@0..16/1") == "<16*1|4*4>"
  expect inferred(16, "4@0..16/4 8@0") == "<4*4|8>"
  expect inferred(32, "4@0..32/8 1@4..32/8 4@0..32/4") == "<8*4|4*(4 1 ?3)>"
  expect inferred(80, "1@0..80/16 8@8,40,72 4@24,56") == "5*(1 ?7 <8|4>)"
  expect inferred(48, "1@0..48/16 8@8..48/16 4@8,40") == "3*(1 ?7 <8|4>)"
}

test "an array of tagged unions doesn't slide off a variant that its other elements have" {
  expect inferred(128, "1@8..120/16 8@16,48,96,112 4@32,64,80") == "?8 7*(1 ?7 <8|4>) ?8"
}

test "the largest object costs no more than its accesses" {
  size = 1 << 56
  expect inferred(size, "8@0..{size}/{size / 4} 1@{size - 1}") == "4*(8 ?{size / 4 - 9} 1)"
}
