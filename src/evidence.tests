import sim
import tasks
import ./sketch { accessors_of }

test "each access is credited to the field that it fits" {
  var accessors = accessors_of("8@0 4@4 4@4")
  accessors[2].hits[0].count = 5
  [wide, narrow] = gather(layout.infer(8, accessors), accessors) else panic("expected two fields")
  expect wide.credits == [Credit { accessor: 0, count: 1 }]
  expect narrow.credits == [Credit { accessor: 1, count: 1 }, Credit { accessor: 2, count: 5 }]
}

test "an access that fits no field is caught" {
  sim.allow_panics(1)
  found = layout.infer(16, accessors_of("4@4"))
  others = accessors_of(each("4@0", "4@3", "4@5", "2@4", "2@6", "8@4", "4@8", "4@16"))
  expect tasks.isolated(() => gather(found, others).size) fails tasks.StopReport { .. }
}

test "the elements in which a field wasn't accessed are known" {
  accessors = accessors_of("4@0..48/8 4@12 4@20 4@36")
  [always, sometimes] =
    gather(layout.infer(48, accessors), accessors) else panic("expected two fields")
  expect always.unseen == []
  expect sometimes.instance_count == 6
  expect sometimes.unseen.map(span => (span.start, span.end)) == [(0, 1), (3, 4), (5, 6)]
}

test "a field that's declared twice is caught" {
  sim.allow_panics(1)
  accessors = accessors_of("4@0")
  var found = layout.infer(8, accessors)
  found.members[1].shape = :field(0)
  expect tasks.isolated(() => gather(found, accessors).size) fails tasks.StopReport { .. }
}

test "a field that a number shares with a link is caught" {
  sim.allow_panics(1)
  var accessors = accessors_of("8@0 8@0")
  found = layout.infer(8, accessors)
  accessors[0].hits[0].value = :number
  accessors[1].hits[0].value = :start_of(0)
  expect tasks.isolated(() => gather(found, accessors).size) fails tasks.StopReport { .. }
}
