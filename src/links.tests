fn meaning_of(values: [Value]) -> Meaning {
  var meaning = Value.null.meaning().join(Value.inconclusive.meaning())
  for value in values { meaning = meaning.join(value.meaning()) }
  meaning
}

test "pointers make a link, and one number spoils it" {
  expect meaning_of([]) == :unclear
  expect meaning_of([:start_of(3), :start_of(3)]) == :link(3)
  expect meaning_of([:start_of(3), :middle_of(3)]) == :untyped_link
  expect meaning_of([:start_of(3), :start_of(4)]) == :untyped_link
  expect meaning_of([:start_of(3), :number, :start_of(3)]) == :number
}

test "targets that get one name are added together" {
  moved: List<(Value, Size)> = [
    (:null, 0),
    (:inconclusive, 0),
    (:middle_of(3), 8),
    (:middle_of(4), 24),
    (:middle_of(3), 16),
  ]
  var sum = Values {}
  for (value, offset) in moved {
    sum.add(value.in_groups([7; 5]), Reach { count: 1, lowest: offset, highest: offset })
  }

  expect sum.targets == Map.of_pairs([(7, Reach { count: 3, lowest: 8, highest: 24 })])
  expect sum.nulls == 1 and sum.inconclusive == 1
}

test reconcile {
  [:unclear]                          => [:unclear]
  [:unclear, :link(1)]                => [:link(1), :link(1)]
  [:link(1), :link(2)]                => [:link(1), :link(2)]
  [:link(1), :unclear, :number]       => [:link(1), :number, :number]
  [:unclear, :link(1), :untyped_link] => [:untyped_link, :untyped_link, :untyped_link]
}
