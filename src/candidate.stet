// Regular steps that suggest an array. They give its stride, but not where its elements begin.
import ./frame { Span }
import ./steps
import ./track { Track }

// A track's offsets at the positions `from..to`.
pub data TrackWalk { track: Size, from: Size, to: Size, stride: Size, span: Span }

// Returns the walks that `find` sees among one track's offsets at the positions `from..to`.
pub fn walks_in(
  tracks: [Track],
  track: Size,
  from: Size,
  to: Size,
  find: fn([Size], Size) -> List<steps.Walk>,
) -> List<TrackWalk> {
  Track { offsets, width, .. } = tracks[track]
  find(offsets[from..to], width).map(walk => TrackWalk {
    track,
    from: from + walk.from,
    to: from + walk.to,
    stride: walk.stride,
    span: Span { start: offsets[from + walk.from], end: offsets[from + walk.to - 1] + width },
  })
}

pub fn TrackWalk.size(self) -> Int { @to - @from }

// Walks that have one stride and overlap.
pub data Candidate { stride: Size, span: Span, walks: List<TrackWalk> }

pub fn candidates_of(take walks: List<TrackWalk>) -> List<Candidate> {
  walks.sort_by(walk => (walk.stride, walk.span.start))

  var candidates = List<Candidate>()
  for walk in walks {
    TrackWalk { stride, span, .. } = walk
    if edit candidates.last() is some(last)
        and stride == last.stride
        and span.start < last.span.end {
      last.span.end = max(last.span.end, span.end)
      last.walks.push(walk)
    } else {
      candidates.push(Candidate { stride, span, walks: [walk] })
    }
  }

  candidates
}

pub fn Candidate.count(self) -> Int { @span.element_count(@stride) }

// A key to sort by. The longest candidate goes first, so that an outer array comes before those
// nested in it. In a tie, the finer steps do, since the others may only be skipping elements.
pub fn Candidate.turn(self) -> (Int, Size, Int) {
  first_to_last = (@count() - 1) * @stride
  (-first_to_last, @stride, @span.start)
}
