// Four bytes were touched at 20, 36 and 52.
fn best(clear: (Int, Int), room: (Int, Int)) -> (Int, Int)? {
  touched = Span { start: 20, end: 56 }
  frames =
    choices(16, touched, Span { start: clear.0, end: clear.1 }, Span { start: room.0, end: room.1 })
  frames.first().map(frame => (frame.start, frame.count))
}

test "elements begin at the first touched byte if there's room" {
  expect best((0, 100), (0, 100)) == (20, 3)
}

test "they move down to stay clear of what follows" {
  expect best((0, 60), (0, 100)) == (12, 3)
  expect best((0, 64), (0, 64)) == (16, 3)
}

test "they take in a neighbor, or lose the last element, only if they must" {
  expect best((20, 60), (0, 100)) == (20, 3)
  expect best((20, 60), (20, 60)) == (20, 2)
}

test "an access folds only if it's inside one element" {
  frame = Frame { start: 8, stride: 8, count: 2 }
  expect frame.fold(8, 8) == 0 and frame.fold(20, 4) == 4
  expect frame.fold(each(4, 7, 13, 21, 24), 4) is none
}

test "a part of an array has the elements that a span overlaps" {
  frame = Frame { start: 8, stride: 8, count: 4 }
  expect frame.part_over(Span { start: 23, end: 25 }) == Frame { start: 16, stride: 8, count: 2 }
  expect frame.part_over(Span { start: 0, end: 99 }) == frame
  expect frame.part_over(each(Span { start: 0, end: 8 }, Span { start: 40, end: 99 })).count == 0
}

test "a span is a pair until it needs a third element" {
  expect Span { start: 8, end: each(20, 24) }.is_pair(8)
  expect not Span { start: 8, end: 25 }.is_pair(8)
}
