// Finds the outermost arrays in a record.
//
// Walks that have one stride and overlap make a candidate. The longest candidate is tried first, so
// that an outer array comes before those nested in it. One that's accepted takes in the other
// accesses that agree with it. One that's refused is broken into smaller candidates. Before
// it's accepted, shorter arrays of records may challenge it.
part challenge

import ./board { Board, CandidateId, Cell }
import ./candidate { Candidate, TrackWalk, candidates_of, walks_in }
import ./conflicts { Use }
import ./draft { Draft }
import ./frame { Frame, Span }
import ./neighbors { Surroundings }
import ./proposal
import ./rows
import ./steps
import ./trace { max_width }
import ./track { Region, Track }

// The lengths are innermost first.
pub data FoundArray { frame: Frame, lengths: List<Size>, element: Region }

// Each offset of each track ends up in one array, or in `loose`.
pub data Found { arrays: List<FoundArray>, loose: List<Track> }

pub fn find(region: Region) -> Found {
  var search = Search { board: Board(region) }
  var walks = List<TrackWalk>()
  for id, each in search.board.tracks {
    if each.is_lookup { continue }
    walks.extend(walks_in(search.board.tracks, id, 0, each.offsets.size, steps.walks))
  }

  search.propose(walks)
  while search.queue.pop(is_tried_before) is some(next) { search.settle(next) }

  loose = search.board.loose_tracks()
  Found { arrays: take search.arrays, loose }
}

// A candidate that's waiting for its turn. It holds its walks' cells under this id.
type Queued { id: CandidateId, candidate: Candidate }

fn is_tried_before(a: Queued, b: Queued) -> Bool {
  (a.candidate.turn(), a.id) < (b.candidate.turn(), b.id)
}

type Search { board: Board, queue: Heap<Queued> = Heap(), arrays: List<FoundArray> = [] }

fn Search.propose(edit self, take walks: List<TrackWalk>) {
  for candidate in take candidates_of(walks) {
    id = @board.give_to_candidate(candidate)
    @queue.push(Queued { id, candidate }, is_tried_before)
  }
}

fn Search.settle(edit self, queued: Queued) {
  Queued { id, candidate } = queued
  if @board.has_taken_from(candidate) or @try_array(candidate, id) {
    @propose_remainder(candidate)
  } else {
    @break_up(candidate)
  }
}

// Looks afresh at the candidate's cells that no array has taken.
fn Search.propose_remainder(edit self, candidate: Candidate) {
  var walks = List<TrackWalk>()
  for walk in candidate.walks {
    @board.release(walk)
    var from = walk.from
    for stretch in @board.holders_along(walk).chunks_by(holder => holder) {
      to = from + stretch.size
      if stretch[0] != :array {
        walks.extend(walks_in(@board.tracks, walk.track, from, to, steps.walks))
      }

      from = to
    }
  }

  @propose(walks)
}

// Trying a walk reads every cell in its span. If a candidate has more walks than this, one is tried
// alone only if it has at least one in this many of those cells.
const max_passes = 32

// Several walks go on one by one, a walk goes on as its parts, and a run is given up.
fn Search.break_up(edit self, candidate: Candidate) {
  is_crowded = candidate.walks.size > max_passes
  for walk in candidate.walks {
    is_drowned = is_crowded and @board.cell_count(walk.span) > max_passes * walk.size()
    if candidate.walks.size == 1 or is_drowned { @propose_parts(walk) } else { @propose([walk]) }
  }
}

fn Search.propose_parts(edit self, whole: TrackWalk) {
  @board.release(whole)
  parts = walks_in(@board.tracks, whole.track, whole.from, whole.to, steps.parts)
  @propose(parts.filter(walk => walk.size() < whole.size()))
}

fn Search.try_array(edit self, candidate: Candidate, id: CandidateId) -> Bool {
  draft = @draft_for(candidate, id) else return false
  if @board.has_known_fields and draft.needs_union() { return false }
  @accept_best(draft)
  true
}

// `own_id` is the candidate's, if it was queued.
fn Search.draft_for(self, candidate: Candidate, own_id: CandidateId?) -> Draft? {
  if @board.has_winner_in(candidate.span) { return none }

  var fit = try @best_fit(candidate, own_id, candidate.span)
  widened = @widened_span(candidate)
  if widened != candidate.span
      and @best_fit(candidate, own_id, widened) is some(wider)
      and wider.proposed.frame.end() >= widened.end {
    fit = wider
  }

  @board.draft(fit.proposed.frame, cell => match @board.holder_of(cell) {
    :array => false
    :candidate(id) if own_id == id => true
    :candidate(id) if fit.rivals.has(id) => false
    else => @verdict(fit.proposed, cell) is :member
  })
}

// Other instructions that keep to the candidate's stride may show more of its first and last
// elements. This takes those cells in, as far as it can without adding an element.
fn Search.widened_span(self, candidate: Candidate) -> Span {
  Candidate { span, stride, .. } = candidate
  size = (span.end - span.start).round_up(stride)
  room = @board.room_around(span)
  before = @board.cells_in(span.end - size, span.start)
  after = @board.cells_in(span.end, span.start + size)

  var widened = span, last: Cell? = none
  for cell in before + after {
    width = @board.width_of(cell)
    wider = Span {
      start: min(widened.start, cell.offset),
      end: max(widened.end, cell.offset + width),
    }

    // The last element's string may be longer than the others.
    runs_on = last?.track == cell.track and last?.offset == cell.offset - width
    if (runs_on or @is_in_step(cell, candidate))
        and wider.end - wider.start <= size
        and room.start <= wider.start
        and wider.end <= room.end {
      (widened, last) = (wider, cell)
    }
  }

  widened
}

// Says whether a cell's instruction keeps to a candidate's stride, from there into its span.
fn Search.is_in_step(self, cell: Cell, candidate: Candidate) -> Bool {
  Candidate { span, stride, .. } = candidate
  offsets = @board.tracks[cell.track].offsets
  inward = (span.start - cell.offset).sign()
  if @board.common_steps[cell.track] % stride == 0 {
    return offsets.get(Int(cell.index) + inward) is some(next) and span.start <= next < span.end
  }

  // One that serves two members comes to this place in every element, and to another in between.
  var at = Int(cell.index)
  for _ in 1..candidate.count() {
    target = offsets[at] + inward * stride
    next = offsets.partition_point(offset => offset < target)
    if offsets.get(next) != target or next == at + inward { return false }
    at = next
  }

  candidate.count() >= steps.min_records
}

// An array that fits, and the candidates that will be its alternatives.
type Fit { proposed: proposal.Proposal, rivals: Set<CandidateId> }

// Looks for an array over this span, which has all of the candidate's.
fn Search.best_fit(self, candidate: Candidate, own_id: CandidateId?, span: Span) -> Fit? {
  stride = candidate.stride
  own = @own_accesses(candidate)
  room = @board.room_around(span)
  clear = @board.clear_around(span, room)

  var first: Fit? = none
  for choice in frame.choices(stride, span, clear, room) {
    first = @fit(own_id, own, choice)
    if first is none { continue }
    if choice.is_inside(clear) and choice.end() >= span.end { return first }
    break
  }

  // Another search reads every cell in the span. That isn't worth it for a single step, or where
  // many candidates may be competing for the same bytes.
  if first is none and (candidate.span.is_pair(stride) or @has_overlaps_in(span)) { return none }

  around = @surroundings(stride, span, room, first?.rivals else Set())
  better = around.better_frame(first?.proposed.frame) else return first
  @fit(own_id, own, better) else first
}

// Says whether two cells that begin in this span share some of their bytes, but not all.
fn Search.has_overlaps_in(self, span: Span) -> Bool {
  cells = @board.cells_in(span.start, span.end)
  for i in 1..cells.size {
    (a, b) = (@board.use_at(cells[i - 1]), @board.use_at(cells[i]))
    if b.offset < a.offset + a.width and (a.offset, a.width) != (b.offset, b.width) { return true }
  }

  false
}

// Returns them in order of their starts.
fn Search.own_accesses(self, candidate: Candidate) -> List<Span> {
  var own = List<Span>()
  for walk in candidate.walks {
    Track { offsets, width, .. } = @board.tracks[walk.track]
    for offset in offsets[walk.from..walk.to] {
      own.push(Span { start: offset, end: offset + width })
    }
  }

  if candidate.walks.size > 1 { own.sort_by_int(span => span.start) }
  own
}

fn Search.fit(self, own_id: CandidateId?, own: [Span], choice: Frame) -> Fit? {
  proposed = try proposal.of(choice, own)
  rivals = try @rivals(own_id, proposed)
  Fit { proposed, rivals }
}

fn Search.surroundings(
  self,
  stride: Size,
  span: Span,
  room: Span,
  rivals: Set<CandidateId>,
) -> Surroundings {
  var uses = List<Use>(), others = Set<Span>()
  for cell in @board.cells_in(span.start - stride, span.end + stride) {
    match @board.holder_of(cell) {
      :array => continue
      :candidate(id) if rivals.has(id) => continue
      :candidate(id) if @board.spans[id].end <= span.start or @board.spans[id].start >= span.end =>
        _ = others.add(@board.spans[id])
      else => {}
    }

    uses.push(@board.use_at(cell))
  }

  Surroundings { stride, touched: span, room, uses, others }
}

fn Search.verdict(self, proposed: proposal.Proposal, cell: Cell) -> proposal.Verdict {
  verdict = proposed.judge(cell.offset, @board.width_of(cell), @board.common_steps[cell.track])
  if verdict is :member and @board.has_known_fields and proposed.skips(cell.offset) {
    :obstacle
  } else {
    verdict
  }
}

// Returns the other candidates that conflict with this array, which will be left whole to become
// its alternatives. Returns none if anything else is in its way.
fn Search.rivals(self, own_id: CandidateId?, proposed: proposal.Proposal) -> Set<CandidateId>? {
  var rivals = Set<CandidateId>(), in_the_way = Set<CandidateId>()
  for cell in @board.cells_in(proposed.frame.start - max_width + 1, proposed.frame.end()) {
    match @board.holder_of(cell) {
      :nobody => if @verdict(proposed, cell) is :obstacle { return none }
      :candidate(id) if own_id != id => match @verdict(proposed, cell) {
        :conflict => _ = rivals.add(id)
        :obstacle => _ = in_the_way.add(id)
        :apart | :member => {}
      }
      else => {}
    }
  }

  if rivals.has_all(in_the_way) { rivals } else { none }
}

fn Search.accept(edit self, draft: Draft, is_winner: Bool) {
  @board.give_to_array(draft, is_winner)
  chosen = draft.frame
  sweeps = draft.taken.filter_map(each => rows.sweep_of(chosen, each))
  @arrays.push(FoundArray {
    frame: chosen,
    lengths: rows.lengths(chosen, sweeps),
    element: Region {
      size: chosen.stride,
      tracks: draft.folded,
      has_known_fields: @board.has_known_fields or draft.shows_all_fields(),
    },
  })
}
