// Lets arrays of records challenge a longer array before it's accepted. An instruction that wanders
// over the records reaches further than one that steps through them, so its array is tried first.
part of array_search

// Each challenger reads all the cells in its span. Those that lose may read them this many times.
const max_wasted_passes = 2

const sample_size = 8

// Accepts this array, or else the records that win over it. Their stride has to be above
// `min_stride`.
fn Search.accept_best(edit self, draft: Draft, min_stride: Size = 0) {
  challengers = @challengers(draft, min_stride)
  if challengers.is_empty() { return @accept(draft, is_winner: min_stride > 0) }

  (disputed, has_union) = (draft.frame, draft.needs_union())
  var allowance = max_wasted_passes * @board.cell_count(@window_around(disputed.span()))
  var has_lost = false
  for challenger in challengers {
    if allowance < 0 { break }
    if @board.has_taken_from(challenger) { continue }
    if @sample_of(challenger) is some(sample)
        and (sample.needs_union() or not (has_union or sample.is_looped())) {
      allowance -= @board.cell_count(sample.frame.span())
      continue
    }

    if placement.draft_for(@board, challenger) is some(records)
        and records.frame.count >= min(challenger.count(), steps.min_records)
        and @takes_every_cell(records)
        and records.beats(disputed) {
      @accept_best(records, challenger.stride)
      has_lost = true
    } else {
      allowance -= @board.cell_count(challenger.span)
    }
  }

  if not has_lost { @accept(draft, is_winner: min_stride > 0) }
}

// Returns a long challenger's first few records, which are usually enough to show that it can't
// win.
fn Search.sample_of(self, challenger: Candidate) -> Draft? {
  sample = Frame { start: challenger.span.start, stride: challenger.stride, count: sample_size }
  if challenger.count() <= 2 * sample.count { return none }

  @board.draft(sample, cell => sample.fold(cell.offset, @board.width_of(cell)) is not none)
}

// Records may stick out of the array that they challenge, but longer ones have had their turn.
fn Search.window_around(self, span: Span) -> Span {
  (room, size) = (@board.room_around(span), span.end - span.start)
  Span { start: max(room.start, span.start - size), end: min(room.end, span.end + size) }
}

// Returns them in the order to try them.
fn Search.challengers(self, draft: Draft, min_stride: Size) -> List<Candidate> {
  disputed = draft.frame
  window = @window_around(disputed.span())
  is_regular = draft.has_loop()

  var walks = List<TrackWalk>()
  for at in draft.doubters() {
    track = draft.sources[at]
    (from, to) = positions_in(window, @board.tracks[track].offsets)
    found = walks_in(@board.tracks, track, from, to, steps.record_walks).filter(walk => {
      walk.stride > min_stride
        and walk.stride != disputed.stride
        and disputed.part_over(walk.span).count > 1
    })

    // A few of a scattered instruction's steps are regular by chance.
    taken = draft.taken[at].offsets
    strays = count_outside(found.map(walk => walk.span), taken)
    if strays == 0 or (2 * strays < taken.size and not is_regular) { walks.extend(found) }
  }

  var candidates = candidates_of(walks)
  candidates.sort_by(candidate => candidate.turn())
  candidates
}

// The spans are in order of their starts.
fn count_outside(spans: [Span], offsets: [Size]) -> Int {
  var rest = offsets, count = 0
  for span in spans {
    (from, to) = positions_in(span, rest)
    count += from
    rest = rest[to..]
  }

  count + rest.size
}

fn positions_in(span: Span, offsets: [Size]) -> (Size, Size) {
  (offsets.partition_point(at => at < span.start), offsets.partition_point(at => at < span.end))
}

fn Search.takes_every_cell(self, draft: Draft) -> Bool {
  span = draft.frame.span()
  before = @board.cells_in(span.start - max_width, span.start)
  draft.cell_count() == @board.cell_count(span)
    and before.all(cell => cell.offset + @board.width_of(cell) <= span.start)
}
