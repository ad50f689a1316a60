// Counts an instruction's accesses at each offset. It appends to a list and now and then sorts
// that, which misses the cache far less than a hash table does when an array is large.

pub data Hit { offset: Size, count: Int }

// The first `merged` hits are sorted, and have different offsets.
pub type Tally { hits: List<Hit> = [], merged: Size = 0 }

// So few hits aren't worth sorting.
const min_unmerged = 32

pub fn Tally.new() -> Tally { Tally {} }

pub fn Tally.add(edit self, offset: Size) {
  if edit @hits.last() is some(last) and last.offset == offset {
    last.count += 1
    return
  }

  @hits.push(Hit { offset, count: 1 })
  if @hits.size >= 2 * @merged + min_unmerged { @merge() }
}

// Returns one hit for each offset, in order.
pub fn Tally.finish(take self) -> List<Hit> {
  @merge()
  take @hits
}

fn Tally.merge(edit self) {
  @hits.sort_by_int(hit => hit.offset)
  var kept: Size = 0
  for i in 0..@hits.size {
    if kept > 0 and @hits[kept - 1].offset == @hits[i].offset {
      @hits[kept - 1].count += @hits[i].count
    } else {
      @hits[kept] = @hits[i]
      kept += 1
    }
  }

  @hits.truncate(kept)
  @merged = kept
}

test "a tally agrees with plain counting" (offsets: List<u8>, rounds: u8) {
  var tally = Tally(), counts = [0; 256]
  for _ in 0..rounds {
    for offset in offsets {
      tally.add(offset)
      counts[offset] += 1
    }
  }

  hits = List.filled_by(256, offset => Hit { offset, count: counts[offset] })
  expect tally.finish() == hits.filter(hit => hit.count > 0)
}
