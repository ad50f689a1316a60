import ./access_log { Accessor }
import ./links { Reach }
import ./ranges { Range }
import ./replay { recording_of }
import ./tally { Hit }

// The lines are separated by semicolons.
fn recorded(lines: Str) -> Recording { recording_of(lines.split(';').map(line => copy line)) }

fn groups_of(lines: Str) -> List<Group> { recorded(lines).groups }

fn group_sizes(lines: Str) -> List<Int> { groups_of(lines).map(group => group.object_count) }

test "an instruction joins objects, whatever their sites and sizes" {
  [group] = groups_of("alloc 1 100 8; alloc 2 200 16; load 7 204 4; load 7 100 4; load 7 104 4")
    else panic("expected one group")
  expect group.object_count == 2 and group.min_size == 8 and group.size == 16
  expect group.sites == Set.of([1, 2])

  hits: List<Hit> = [Hit { offset: 0, count: 1 }, Hit { offset: 4, count: 2 }]
  expect group.accessors
    == [Accessor { instruction: 7, is_store: false, width: 4, hits, usual_step: 4 }]
}

test "a shared site, a reused address and a copy don't join objects" {
  expect group_sizes("alloc 1 100 8; alloc 1 200 8; load 7 100 4; load 8 200 4") == [1, 1]
  expect group_sizes("alloc 1 100 8; load 7 100 4; free 100; alloc 2 100 8; load 8 100 4") == [1, 1]
  expect group_sizes("alloc 1 100 8; alloc 2 200 8; copy 7 100 200 8; fill 7 100 8") == [1, 1]
}

test "an object that's never accessed joins its like, unless that's ambiguous" {
  expect group_sizes("alloc 1 100 8; alloc 1 200 8; load 7 200 4") == [2]
  expect group_sizes("alloc 1 100 9; alloc 1 200 8; alloc 1 300 7; load 7 200 4") == [2, 1]
  expect group_sizes("alloc 1 100 8; alloc 1 200 8; alloc 1 300 8; load 7 100 4; load 8 200 4")
    == [1, 1, 1]
}

test "a copy has to stay inside live objects, unless it's empty" {
  expect groups_of("alloc 1 100 8; alloc 1 200 16; copy 7 200 100 9") fails heap.MemoryError.overrun
  expect groups_of("alloc 1 100 8; alloc 1 200 16; copy 7 100 200 9") fails heap.MemoryError.overrun
  expect groups_of("fill 7 100 1") fails heap.MemoryError.unallocated
  expect groups_of("copy 7 0 0 0") == []
}

test "copies are added up for each group" {
  recording = recorded(
    "alloc 1 100 16; alloc 1 200 16; fill 7 104 2; load 9 100 1; load 9 200 1; fill 7 208 4"
  )
  expect recording.bulk_uses
    == [[BulkUse { instruction: 7, role: :fill, count: 2, start: 4, end: 12 }]]
}

test "a value is judged by what's at its address when it's moved" {
  groups = groups_of(
    "alloc 1 100 8; store 7 100 8 204; alloc 2 200 8; store 7 100 8 204; store 7 100 8 0;"
      + "store 7 100 8 100; store 7 100 8 208; free 200; store 7 100 8 200; store 7 100 8;"
      + "store 8 100 4 100"
  )

  expect groups[0].accessors[0].hits == [
    Hit { offset: 0, count: 1, value: :absent },
    Hit { offset: 0, count: 1, value: :null },
    Hit { offset: 0, count: 1, value: :number },
    Hit { offset: 0, count: 3, value: :inconclusive },
    Hit { offset: 0, count: 1, value: :middle_of(1), reach: Reach.at(4) },
  ]
  expect groups[0].accessors[1].hits == [Hit { offset: 0, count: 1, value: :absent }]
}

type Few = Int where 0 <= it < 6

test "groups are the objects that chains of instructions connect" (accesses: [(Few, Few, Bool)]) {
  // Each object has its own site, which identifies it in the result.
  var lines = ""
  for object in 0..6 { lines.add("alloc {object} {100 + 8 * object} 8;") }
  for (instruction, object, is_store) in accesses {
    verb = if is_store { "store" } else { "load" }
    lines.add("{verb} {instruction} {100 + 8 * object} {1 + object % 2};")
  }

  var labels: List<Int> = [0, 1, 2, 3, 4, 5]
  for (first_instruction, first, _) in accesses {
    for (second_instruction, second, _) in accesses {
      if first_instruction != second_instruction { continue }
      (from, to) = (labels[first], labels[second])
      labels = labels.map(label => if label == from { to } else { label })
    }
  }

  groups = groups_of(lines)
  expect groups.sum(group => group.object_count) == 6
  for a in 0..6 {
    for b in 0..6 {
      are_together = groups.any(group => group.sites.has(u64(a)) and group.sites.has(u64(b)))
      expect are_together == (labels[a] == labels[b])
    }
  }
}

type Address = Int where 1 <= it <= 24
type Length = Int where 0 <= it <= 8

// Each change frees the allocations in its way, or else makes one.
test "just the bytes in a range and clear of live objects are skipped" (
  changes: [(Address, Length)],
) {
  var recorder = Recorder(8, Routines(), RangeSet([Range { first: 6, last: 26 }]))
  var live = List<(Address, Length)>()
  for (base, length) in changes {
    in_the_way =
      live.filter(((at, size)) => at < base + max(length, 1) and base < at + max(size, 1))
    for (at, _) in in_the_way { recorder.add(:free(u64(at))) }
    live.retain(each => not in_the_way.has(each))
    if in_the_way.is_empty() {
      recorder.add(:alloc(1, u64(base), length))
      live.push((base, length))
    }
  }

  for start in 0..32 {
    for end in start + 1..=32 {
      is_held = live.any(((at, size)) => at <= start and end <= at + size)
      is_clear = live.all(((at, size)) => end <= at or at + max(size, 1) <= start)
      fill = Event.bulk_fill(2, u64(start), end - start)
      if is_held or (is_clear and 6 <= start and end <= 27) {
        expect recorder.add(fill) succeeds
      } else {
        expect recorder.add(fill) fails
      }
    }
  }
}
