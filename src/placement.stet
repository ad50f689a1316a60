// Finds a frame for one candidate, and drafts the array that it would make there.
import ./board { Board, CandidateId, Cell }
import ./candidate { Candidate }
import ./conflicts { Use }
import ./draft { Draft }
import ./frame { Frame, Span }
import ./neighbors { Surroundings }
import ./proposal { Proposal, Verdict }
import ./steps
import ./trace { max_width }
import ./track { Track }

// Returns none if there's no place for the array. `id` is the candidate's, if it was queued.
pub fn draft_for(board: Board, candidate: Candidate, id: CandidateId? = none) -> Draft? {
  // Cells in an array are in nobody's way, since longer candidates have already been judged against
  // them. But a challenge's winner was accepted ahead of its turn, so a longer candidate that's
  // still queued could be laid across it, and make a union with no conflict.
  if board.has_winner_in(candidate.span) { return none }

  placer = Placer { board, candidate, own_id: id }
  var proposed = try placer.best_over(candidate.span)
  widened = placer.widened_span()
  if widened != candidate.span
      and placer.best_over(widened) is some(wider)
      and wider.frame.end() >= widened.end {
    proposed = wider
  }

  board.draft(proposed.frame, cell => placer.is_member(proposed, cell))
}

type Placer { board: read Board, candidate: read Candidate, own_id: CandidateId? }

// Other instructions that keep to the candidate's stride may show more of its first and last
// elements. This takes those cells in, as far as it can without adding an element.
fn Placer.widened_span(self) -> Span {
  Candidate { span, stride, .. } = @candidate
  size = (span.end - span.start).round_up(stride)
  room = @board.room_around(span)
  before = @board.cells_in(span.end - size, span.start)
  after = @board.cells_in(span.end, span.start + size)

  var widened = span, last: Cell? = none
  for cell in before + after {
    width = @board.width_of(cell)
    wider = Span {
      start: min(widened.start, cell.offset),
      end: max(widened.end, cell.offset + width),
    }

    // The last element's string may be longer than the others.
    runs_on = last?.track == cell.track and last?.offset == cell.offset - width
    if (runs_on or @is_in_step(cell))
        and wider.end - wider.start <= size
        and room.start <= wider.start
        and wider.end <= room.end {
      (widened, last) = (wider, cell)
    }
  }

  widened
}

// Says whether a cell's instruction keeps to the candidate's stride, from there into its span.
fn Placer.is_in_step(self, cell: Cell) -> Bool {
  Candidate { span, stride, .. } = @candidate
  offsets = @board.tracks[cell.track].offsets
  inward = (span.start - cell.offset).sign()
  if @board.common_steps[cell.track] % stride == 0 {
    return offsets.get(Int(cell.index) + inward) is some(next) and span.start <= next < span.end
  }

  // One that serves two members comes to this place in every element, and to another in between.
  var at = Int(cell.index)
  for _ in 1..@candidate.count() {
    target = offsets[at] + inward * stride
    next = offsets.partition_point(offset => offset < target)
    if offsets.get(next) != target or next == at + inward { return false }
    at = next
  }

  @candidate.count() >= steps.min_records
}

// Looks for an array over this span, which has all of the candidate's.
fn Placer.best_over(self, span: Span) -> Proposal? {
  stride = @candidate.stride
  own = @own_accesses()
  room = @board.room_around(span)
  clear = @board.clear_around(span, room)

  var first: Proposal? = none
  for choice in frame.choices(stride, span, clear, room) {
    first = @try_frame(choice, own)
    if first is none { continue }
    if choice.is_inside(clear) and choice.end() >= span.end { return first }
    break
  }

  // Another search reads every cell in the span. That isn't worth it for a single step, or where
  // many candidates may be competing for the same bytes.
  if first is none and (@candidate.span.is_pair(stride) or @has_overlaps_in(span)) { return none }

  around = @surroundings(span, room, first?.rivals else Set())
  better = around.better_frame(first?.frame) else return first
  @try_frame(better, own) else first
}

// Returns them in order of their starts.
fn Placer.own_accesses(self) -> List<Span> {
  var own = List<Span>()
  for walk in @candidate.walks {
    Track { offsets, width, .. } = @board.tracks[walk.track]
    for offset in offsets[walk.from..walk.to] {
      own.push(Span { start: offset, end: offset + width })
    }
  }

  if @candidate.walks.size > 1 { own.sort_by_int(span => span.start) }
  own
}

// Says whether two cells that begin in this span share some of their bytes, but not all.
fn Placer.has_overlaps_in(self, span: Span) -> Bool {
  cells = @board.cells_in(span.start, span.end)
  for i in 1..cells.size {
    (a, b) = (@board.use_at(cells[i - 1]), @board.use_at(cells[i]))
    if b.offset < a.offset + a.width and (a.offset, a.width) != (b.offset, b.width) { return true }
  }

  false
}

fn Placer.surroundings(self, span: Span, room: Span, rivals: Set<CandidateId>) -> Surroundings {
  stride = @candidate.stride
  var uses = List<Use>(), others = Set<Span>()
  for cell in @board.cells_in(span.start - stride, span.end + stride) {
    match @board.holder_of(cell) {
      :array => continue
      :candidate(id) if rivals.has(id) => continue
      :candidate(id) if @board.spans[id].end <= span.start or @board.spans[id].start >= span.end =>
        _ = others.add(@board.spans[id])
      else => {}
    }

    uses.push(@board.use_at(cell))
  }

  Surroundings { stride, touched: span, room, uses, others }
}

// Returns none if the candidate's own accesses don't support this frame, or if anything but a rival
// is in its way.
fn Placer.try_frame(self, choice: Frame, own: [Span]) -> Proposal? {
  var proposed = try proposal.of(choice, own), in_the_way = Set<CandidateId>()
  for cell in @board.cells_in(choice.start - max_width + 1, choice.end()) {
    match @board.holder_of(cell) {
      :nobody => if @verdict(proposed, cell) is :obstacle { return none }
      :candidate(id) if @own_id != id => match @verdict(proposed, cell) {
        :conflict => _ = proposed.rivals.add(id)
        :obstacle => _ = in_the_way.add(id)
        :apart | :member => {}
      }
      else => {}
    }
  }

  if proposed.rivals.has_all(in_the_way) { proposed } else { none }
}

fn Placer.is_member(self, proposed: Proposal, cell: Cell) -> Bool {
  match @board.holder_of(cell) {
    :array => false
    :candidate(id) if @own_id == id => true
    :candidate(id) if proposed.rivals.has(id) => false
    else => @verdict(proposed, cell) is :member
  }
}

fn Placer.verdict(self, proposed: Proposal, cell: Cell) -> Verdict {
  verdict = proposed.judge(cell.offset, @board.width_of(cell), @board.common_steps[cell.track])
  if verdict is :member and @board.has_known_fields and proposed.skips(cell.offset) {
    :obstacle
  } else {
    verdict
  }
}
