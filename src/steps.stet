// Finds the regular steps among the offsets that one instruction used. Offsets are always in
// increasing order here, and at least `width` apart.
import ./frame { Span }

// The offsets at the positions `from..to` look like an array whose elements have this stride.
pub data Walk { from: Size, to: Size, stride: Size }

// So many separate runs on one grid aren't there by chance.
const min_scattered_runs = 8

// Regular steps through so many records aren't there by chance either.
pub const min_records = 3

// Returns one walk for all the offsets if there is one, and otherwise their plain runs.
pub fn walks(offsets: [Size], width: Size) -> List<Walk> {
  stride = stride_of_all(offsets, width) else return runs(offsets, width)
  [Walk { from: 0, to: offsets.size, stride }]
}

// Returns the runs of equal steps. A run has two steps or more, or one that leaves no gap.
pub fn runs(offsets: [Size], width: Size) -> List<Walk> {
  var found = List<Walk>(), from = 0
  while from + 1 < offsets.size {
    stride = offsets[from + 1] - offsets[from]
    var to = from + 2
    while to < offsets.size and offsets[to] - offsets[to - 1] == stride { to += 1 }
    if to - from > 2 or stride == width {
      found.push(Walk { from, to, stride })
      from = to
    } else {
      from += 1
    }
  }

  found
}

// Returns the walks that go through enough records in a row, and skip none. Two are enough if there
// are more inside them, and then the walks inside follow.
pub fn record_walks(offsets: [Size], width: Size) -> List<Walk> {
  stride = gapless_stride(offsets, width)
    else return runs(offsets, width).filter(run => run.stride > width)

  if stride == width { return [] }
  whole = Walk { from: 0, to: offsets.size, stride }
  if not is_pair(offsets, stride) { return [whole] }
  inner = in_each_half(offsets, stride, half => record_walks(half, width))
  if inner.is_empty() { inner } else { [whole] + inner }
}

// Says whether the offsets go through the same several items in each of enough records.
pub fn is_nested_loop(offsets: [Size], width: Size) -> Bool {
  walk = record_walks(offsets, width).first() else return false
  items = offsets.partition_point(at => at < offsets[0] + walk.stride)
  for i in items..offsets.size {
    if offsets[i] - offsets[i - items] != walk.stride { return false }
  }

  items > 1 and offsets.size % items == 0
}

// Returns what's left of a walk that makes no array: its plain runs, or a pair's arrays of records.
pub fn parts(offsets: [Size], width: Size) -> List<Walk> {
  if gapless_stride(offsets, width) is some(stride)
      and is_pair(offsets, stride)
      and not record_walks(offsets, width).is_empty() {
    in_each_half(offsets, stride, half => walks(half, width))
  } else {
    runs(offsets, width)
  }
}

fn gapless_stride(offsets: [Size], width: Size) -> Size? {
  stride = try stride_of_all(offsets, width)
  for i in 1..offsets.size {
    if offsets[i] - offsets[i - 1] > stride { return none }
  }

  stride
}

// This goes by where the accesses begin, as `in_each_half` does. So unlike a candidate's, a last
// access that runs past the second element doesn't make a third.
fn is_pair(offsets: [Size], stride: Size) -> Bool {
  Span { start: offsets[0], end: offsets[offsets.size - 1] + 1 }.is_pair(stride)
}

fn in_each_half(offsets: [Size], stride: Size, find: fn([Size]) -> List<Walk>) -> List<Walk> {
  half = offsets.partition_point(at => at < offsets[0] + stride)
  second =
    find(offsets[half..]).map(walk => Walk { ..walk, from: half + walk.from, to: half + walk.to })
  find(offsets[..half]) + second
}

// Returns the largest number that divides every step, or 0 if there are no steps.
pub fn common_step(offsets: [Size]) -> Size {
  var step = 0
  for i in 1..offsets.size {
    gap = offsets[i] - offsets[i - 1]
    if gap != step { step = step.gcd(gap) }
  }

  step
}

// If the offsets make nested arrays, this is the outermost one's stride.
fn stride_of_all(offsets: [Size], width: Size) -> Size? {
  if offsets.size < 2 { return none }
  clusters = split_into_clusters(offsets)
  if clusters.starts.size == 1 { return clusters.step }
  nested_stride(clusters.starts, offsets) else scattered_stride(clusters, width)
}

// A cluster's steps are all the smallest step that there is. It may be an inner array, or one item.
type Clusters { step: Size, starts: List<Size> }

fn split_into_clusters(offsets: [Size]) -> Clusters {
  require offsets.size >= 2

  var step = offsets[1] - offsets[0]
  for i in 2..offsets.size { step = min(step, offsets[i] - offsets[i - 1]) }

  var starts: List<Size> = [offsets[0]]
  for i in 1..offsets.size {
    if offsets[i] - offsets[i - 1] != step { starts.push(offsets[i]) }
  }

  Clusters { step, starts }
}

// Clusters may have different lengths, as strings do, so this goes by where they start.
fn nested_stride(starts: [Size], offsets: [Size]) -> Size? {
  outer = split_into_clusters(starts)
  if outer.starts.size == 1 {
    // Any two clusters are evenly spaced, so two have to be of one length as well.
    is_lopsided =
      starts.size == 2 and 2 * offsets.partition_point(at => at < starts[1]) != offsets.size
    return if is_lopsided { none } else { outer.step }
  }

  // Real clusters have at least two items each.
  if 2 * outer.starts.size > starts.size { none } else { nested_stride(outer.starts, offsets) }
}

// A table that's indexed at random leaves holes, but stays on its grid.
fn scattered_stride(clusters: Clusters, width: Size) -> Size? {
  if clusters.starts.size < min_scattered_runs { return none }
  grid = common_step(clusters.starts)
  stride = if grid > clusters.step { grid } else { grid.gcd(clusters.step) }
  if stride >= width { stride } else { none }
}
