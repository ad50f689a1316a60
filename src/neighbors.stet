// Keeps an array off its neighbors. Unless its steps touch both ends of an element, it can slide a
// little either way, and that decides which of the accesses around it are taken for its own.
import ./conflicts { Use, is_conflict }
import ./frame { Frame, Span }
import ./trace { max_width }

// `touched` spans the array's own steps, and it has to stay in `room`. `uses` has the accesses that
// it could take in, in order of offset. `others` spans the would-be arrays on each side of it.
pub data Surroundings {
  stride: Size,
  touched: Span,
  room: Span,
  uses: List<Use>,
  others: Set<Span>,
}

// Returns the highest frame that has all the steps, runs over no neighbor, and splits no access or
// other array. Returns none if there isn't one, or if the frame that was found first is as good.
pub fn Surroundings.better_frame(self, first: Frame?) -> Frame? {
  free = @between_neighbors()
  if first is some(found)
      and found.end() >= @touched.end
      and found.is_inside(free)
      and not @others.any(other => splits(found.start, other) or splits(found.end(), other)) {
    return none
  }

  count = @touched.element_count(@stride)
  size = @stride * count
  lowest = max(free.start, @touched.end - size)
  highest = min(@touched.start, free.end - size)

  var uncut = Set<Span>()
  for use in @uses {
    if use.offset + use.width <= lowest or use.offset >= highest + size { continue }
    start = highest - (highest - use.offset).floor_mod(@stride)
    _ = uncut.add(Span { start, end: start + use.width })
  }

  // A frame that starts in the second span ends in the first.
  for other in @others {
    uncut.extend([other, Span { start: other.start - size, end: other.end - size }])
  }

  start = highest_cut(highest, uncut.keys())
  if start >= lowest { Frame { start, stride: @stride, count } } else { none }
}

// Extends the steps' span to the nearest accesses that would be in conflict with the other
// elements, and that none of those has too.
fn Surroundings.between_neighbors(self) -> Span {
  var inner = Set<Use>(), outer = List<Use>()
  for use in @uses {
    if use.offset + use.width <= @touched.start or use.offset >= @touched.end {
      outer.push(use)
    } else {
      _ = inner.add(@fold(use))
    }
  }

  element = inner.keys().sorted_by(use => use.offset)
  var free = @room
  for use in outer {
    folded = @fold(use)
    if inner.has(folded) or not conflicts_with_any(folded, element) { continue }
    if use.offset < @touched.start {
      free.start = max(free.start, use.offset + use.width)
    } else {
      free.end = min(free.end, use.offset)
    }
  }

  free
}

// Gives uses that are whole strides apart the same offset.
fn Surroundings.fold(self, use: Use) -> Use {
  Use { ..use, offset: (use.offset - @touched.start).floor_mod(@stride) }
}

// The others are in order of offset.
fn conflicts_with_any(use: Use, others: [Use]) -> Bool {
  from = others.partition_point(other => other.offset + max_width <= use.offset)
  to = others.partition_point(other => other.offset < use.offset + use.width)
  others[from..to].any(other => is_conflict(use, other))
}

fn splits(cut: Int, span: Span) -> Bool { span.start < cut < span.end }

// Returns the highest offset up to `limit` that doesn't split one of these spans.
fn highest_cut(limit: Int, take spans: List<Span>) -> Int {
  spans.sort_by_int(span => span.start)
  var cut = limit
  for span in reverse spans {
    if splits(cut, span) { cut = span.start }
  }

  cut
}
