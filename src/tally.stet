// Counts an instruction's accesses at each offset. It appends to a list and now and then sorts
// that, which misses the cache far less than a hash table does when an array is large.

pub data Hit { offset: Size, count: Int }

// `merged` is how many hits there were after the last merge.
pub type Tally { hits: List<Hit> = [], merged: Size = 0 }

pub spec fn has_offset(hits: [Hit], offset: Int) -> Bool {
  any hit in hits { hit.offset == offset }
}

pub spec fn Tally.has(self, offset: Int) -> Bool { has_offset(@hits, offset) }

// So few hits aren't worth sorting.
const min_unmerged = 32

pub fn Tally.new() -> Tally {
  claim every offset: Size { not result.has(offset) }

  Tally {}
}

pub fn Tally.add(edit self, offset: Size) {
  claim every other: Size { @has(other) == (other == offset or (old self).has(other)) }

  if edit @hits.last() is some(last) and last.offset == offset {
    last.count += 1
    return
  }

  @hits.push(Hit { offset, count: 1 })
  if @hits.size >= 2 * @merged + min_unmerged { @merge() }
}

// Returns one hit for each offset, in order.
pub fn Tally.finish(take self) -> List<Hit> {
  claim every offset: Size { has_offset(result, offset) == @has(offset) }

  @merge()
  take @hits
}

fn Tally.merge(edit self) {
  claim every offset: Size { @has(offset) == (old self).has(offset) }

  @hits.sort_by_int(hit => hit.offset)
  spec sorted = @hits
  var kept: Size = 0
  for i in 0..@hits.size {
    invariant every j in i..sorted.size { @hits[j] == sorted[j] }
    invariant every offset: Size {
      has_offset(@hits[..kept], offset) == has_offset(sorted[..i], offset)
    }

    if kept > 0 and @hits[kept - 1].offset == @hits[i].offset {
      @hits[kept - 1].count += @hits[i].count
    } else {
      @hits[kept] = @hits[i]
      kept += 1
    }
  }

  @hits.truncate(kept)
  @merged = kept
}

test "a tally agrees with plain counting" (offsets: List<u8>, rounds: u8) {
  var tally = Tally(), counts = [0; 256]
  for _ in 0..rounds {
    for offset in offsets {
      tally.add(offset)
      counts[offset] += 1
    }
  }

  hits = List.filled_by(256, offset => Hit { offset, count: counts[offset] })
  expect tally.finish() == hits.filter(hit => hit.count > 0)
}
