const twelve = Frame { start: 8, stride: 4, count: 12 }

fn whole(step: Size) -> Sweep { Sweep { step, first: 8, last: 52, count: 12 } }

test "a step of several elements is a row, if rows fill the array" {
  expect lengths(twelve, [whole(16)]) == [4, 3]
  expect lengths(twelve, [whole(each(4, 10, 20, 48))]) == [12]
}

test "rows nest where one divides another" {
  expect lengths(twelve, [whole(24), whole(8), whole(24)]) == [2, 3, 2]
  expect lengths(twelve, [whole(16), whole(12)]) == [3, 4]
}

test "one column is enough if it's in every row, and isn't just every second element" {
  expect lengths(twelve, [Sweep { step: 16, first: 12, last: 44, count: 3 }]) == [4, 3]
  expect lengths(twelve, [Sweep { step: 12, first: 8, last: 32, count: 3 }]) == [12]
  expect lengths(twelve, [Sweep { step: 24, first: 8, last: 32, count: 2 }]) == [12]
  expect lengths(twelve, [Sweep { step: 8, first: 8, last: 48, count: 6 }]) == [12]
}
