// Counts an instruction's accesses by offset and value. It appends to a list and now and then sorts
// that, which misses the cache far less than a hash table does when an array is large.
import ./links { Reach, Value }

// `reach` only matters if the value is a pointer.
pub data Hit { offset: Size, count: Int, value: Value = :absent, reach: Reach = Reach {} }

// Adds the other hit to this one if it has the same offset and value, and says whether it did.
fn Hit.absorb(edit self, other: Hit) -> Bool {
  if @offset != other.offset or @value != other.value { return false }
  @count += other.count
  @reach = @reach.join(other.reach)
  true
}

// `merged` is how many hits there were after the last merge.
pub type Tally { hits: List<Hit> = [], merged: Size = 0 }

pub spec fn has_offset(hits: [Hit], offset: Int) -> Bool {
  any hit in hits { hit.offset == offset }
}

pub spec fn has_hit(hits: [Hit], offset: Int, value: Value) -> Bool {
  any hit in hits { hit.offset == offset and hit.value == value }
}

pub spec fn Tally.has(self, offset: Int, value: Value) -> Bool { has_hit(@hits, offset, value) }

// So few hits aren't worth sorting.
const min_unmerged = 32

pub fn Tally.new() -> Tally {
  claim every offset: Size {
    every value: Value { not result.has(offset, value) }
  }

  Tally {}
}

pub fn Tally.add(edit self, hit: Hit) {
  claim every offset: Size {
    every value: Value {
      @has(offset, value)
        == ((offset == hit.offset and value == hit.value) or (old self).has(offset, value))
    }
  }

  if edit @hits.last() is some(last) and last.absorb(hit) { return }
  @hits.push(hit)
  if @hits.size >= 2 * @merged + min_unmerged { @merge() }
}

// Returns one hit for each offset and value, in order of offset. Their targets are groups.
pub fn Tally.finish(take self, group_of: [Size]) -> List<Hit> {
  claim is_tally_of(result, old self, group_of)

  for edit hit in @hits { hit.value = hit.value.in_groups(group_of) }
  @merge()
  take @hits
}

// Says whether the hits have just the tally's offsets and values, with groups for their targets.
pub spec fn is_tally_of(hits: [Hit], tally: Tally, group_of: [Size]) -> Bool {
  (every offset: Size {
    every value: Value {
      if tally.has(offset, value) {
        any hit in hits { hit.offset == offset and value.becomes(hit.value, group_of) }
      }
    }
  })
    and every hit in hits {
      any value: Value {
        tally.has(hit.offset, value) and value.becomes(hit.value, group_of)
      }
    }
}

fn Tally.merge(edit self) {
  claim every offset: Size {
    every value: Value { @has(offset, value) == (old self).has(offset, value) }
  }

  sort(edit @hits)
  spec sorted = @hits
  var kept: Size = 0
  for i in 0..@hits.size {
    invariant every j in i..sorted.size { @hits[j] == sorted[j] }
    invariant every offset: Size {
      every value: Value {
        has_hit(@hits[..kept], offset, value) == has_hit(sorted[..i], offset, value)
      }
    }

    hit = @hits[i]
    if kept == 0 or not @hits[kept - 1].absorb(hit) {
      @hits[kept] = hit
      kept += 1
    }
  }

  @hits.truncate(kept)
  @merged = kept
}

// Sorts by offset and then by value. That's much faster than one sort by the pair.
fn sort(edit hits: List<Hit>) {
  claim is_permutation(hits, old hits)

  hits.sort_by_int(hit => hit.offset)
  var start = 0
  while start < hits.size {
    var end = start + 1, is_mixed = false
    while end < hits.size and hits[end].offset == hits[start].offset {
      if hits[end].value != hits[start].value { is_mixed = true }
      end += 1
    }

    if is_mixed { hits[start..end].sort_by_int(hit => hit.value.rank()) }
    start = end
  }
}

test "a tally agrees with plain counting" (accesses: List<(u8, u8)>, rounds: u8) {
  values: List<Value> = [
    :absent,
    :null,
    :number,
    :inconclusive,
    :start_of(0),
    :middle_of(0),
    :start_of(1),
  ]
  var tally = Tally(), hits = List<Hit>()
  for offset in 0..256 {
    for value in values { hits.push(Hit { offset, count: 0, value }) }
  }

  for round in 0..rounds {
    for (offset, step) in accesses {
      choice = Int(round) * step % values.size
      tally.add(Hit { offset, count: 1, value: values[choice] })
      hits[offset * values.size + choice].count += 1
    }
  }

  expect tally.finish([0, 1]) == hits.filter(hit => hit.count > 0)
}
