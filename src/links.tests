fn pointing_to(places: [(Size, Size)]) -> Values {
  var values = Values { nulls: 1, inconclusive: 1 }
  for (target, offset) in places {
    values.add_target(target, Reach { count: 1, lowest: offset, highest: offset })
  }

  values
}

test "pointers make a link, and one number spoils it" {
  expect pointing_to([]).meaning() == :unclear
  expect pointing_to([(3, 0), (3, 0)]).meaning() == :link(3)
  expect pointing_to([(3, 0), (3, 8)]).meaning() == :untyped_link
  expect pointing_to([(3, 0), (4, 0)]).meaning() == :untyped_link
  expect Values { ..pointing_to([(3, 0), (3, 0)]), numbers: 1 }.meaning() == :number
}

test "targets that get one name are added together" {
  var sum = Values {}
  sum.add_all(pointing_to([(3, 8), (4, 24), (3, 16)]), _ => 7)
  expect sum.targets == Map.of_pairs([(7, Reach { count: 3, lowest: 8, highest: 24 })])
  expect sum.nulls == 1 and sum.inconclusive == 1
}

test reconcile {
  [:unclear]                          => [:unclear]
  [:unclear, :link(1)]                => [:link(1), :link(1)]
  [:link(1), :link(2)]                => [:link(1), :link(2)]
  [:link(1), :unclear, :number]       => [:link(1), :number, :number]
  [:unclear, :link(1), :untyped_link] => [:untyped_link, :untyped_link, :untyped_link]
}
