// Finds the outermost arrays in a record.
//
// Walks that have one stride and overlap make a candidate. The longest candidate is tried first, so
// that an outer array comes before those nested in it. One that's accepted takes in the other
// accesses that agree with it. One that's refused is broken into smaller candidates. Before
// it's accepted, shorter arrays of records may challenge it.
part challenge

import sorted { SortedSet }
import ./candidate { Candidate, TrackWalk, candidates_of, walks_in }
import ./conflicts { Use }
import ./draft { Draft }
import ./frame { Frame, Span }
import ./lookups
import ./neighbors { Surroundings }
import ./proposal
import ./rows
import ./steps
import ./trace { max_width }
import ./track { Region, Track }

// The lengths are innermost first.
pub data FoundArray { frame: Frame, lengths: List<Size>, element: Region }

// Each offset of each track ends up in one array, or in `loose`.
pub data Found { arrays: List<FoundArray>, loose: List<Track> }

pub fn find(region: Region) -> Found {
  var search = Search(region)
  var walks = List<TrackWalk>()
  for id, each in search.tracks {
    if each.is_lookup { continue }
    walks.extend(walks_in(search.tracks, id, 0, each.offsets.size, steps.walks))
  }

  search.propose(walks)
  while search.queue.pop(is_tried_before) is some(next) { search.settle(next) }

  loose = search.loose_tracks()
  Found { arrays: take search.arrays, loose }
}

// One offset of one track. `index` is its position there.
type Cell { offset: Size, track: u32, index: u32 }

type Holder = nobody | candidate(u32) | array

// A candidate that's waiting for its turn. It holds its walks' cells under this id.
type Queued { id: u32, candidate: Candidate }

fn is_tried_before(a: Queued, b: Queued) -> Bool {
  (a.candidate.turn(), a.id) < (b.candidate.turn(), b.id)
}

type Search {
  size: Size,
  tracks: List<Track>,
  has_known_fields: Bool,
  common_steps: List<Size>,     // by track
  holders: List<List<Holder>>,  // by track, and then by index
  cells: List<Cell>,            // in order of offset
  queue: Heap<Queued> = Heap(),
  spans: List<Span> = [],  // by candidate
  arrays: List<FoundArray> = [],
  array_starts: SortedSet<Int>,
  array_ends: SortedSet<Int>,
  winner_starts: SortedSet<Int>,  // of the arrays that were accepted ahead of their turn
}

fn Search.new(region: Region) -> Search {
  var tracks = track.without_overlaps(region.tracks)
  lookups.mark(edit tracks)

  var cells = List<Cell>()
  for id, each in tracks {
    for index, offset in each.offsets {
      cells.push(Cell { offset, track: u32(id), index: u32(index) })
    }
  }

  cells.sort_by_int(cell => cell.offset)
  common_steps = tracks.map(each => steps.common_step(each.offsets))
  holders = tracks.map(each => List.filled(each.offsets.size, Holder.nobody))
  Search {
    size: region.size,
    tracks,
    has_known_fields: region.has_known_fields,
    common_steps,
    holders,
    cells,
    array_starts: SortedSet(),
    array_ends: SortedSet(),
    winner_starts: SortedSet(),
  }
}

fn Search.propose(edit self, take walks: List<TrackWalk>) {
  for candidate in take candidates_of(walks) {
    id = u32(@spans.size)
    for walk in candidate.walks {
      @holders[walk.track][walk.from..walk.to].fill(:candidate(id))
    }

    @spans.push(candidate.span)
    @queue.push(Queued { id, candidate }, is_tried_before)
  }
}

fn Search.has_lost_cells(self, candidate: Candidate) -> Bool {
  candidate.walks.any(walk => @holders[walk.track][walk.from..walk.to].has(:array))
}

fn Search.settle(edit self, queued: Queued) {
  Queued { id, candidate } = queued
  if @has_lost_cells(candidate) or @try_array(candidate, id) {
    @propose_remainder(candidate)
  } else {
    @break_up(candidate)
  }
}

// Looks afresh at the candidate's cells that no array has taken.
fn Search.propose_remainder(edit self, candidate: Candidate) {
  var walks = List<TrackWalk>()
  for TrackWalk { track, from, to, .. } in candidate.walks {
    var start = from
    for index in from..=to {
      if index < to and @holders[track][index] != :array {
        @holders[track][index] = :nobody
      } else {
        if index > start {
          walks.extend(walks_in(@tracks, track, start, index, steps.walks))
        }

        start = index + 1
      }
    }
  }

  @propose(walks)
}

// Trying a walk reads every cell in its span. If a candidate has more walks than this, one is tried
// alone only if it has at least one in this many of those cells.
const max_passes = 32

// Several walks go on one by one, a walk goes on as its parts, and a run is given up.
fn Search.break_up(edit self, candidate: Candidate) {
  is_crowded = candidate.walks.size > max_passes
  for walk in candidate.walks {
    is_drowned = is_crowded and @cell_count(walk.span) > max_passes * walk.size()
    if candidate.walks.size == 1 or is_drowned { @propose_parts(walk) } else { @propose([walk]) }
  }
}

fn Search.propose_parts(edit self, whole: TrackWalk) {
  TrackWalk { track, from, to, .. } = whole
  @holders[track][from..to].fill(:nobody)
  @propose(
    walks_in(@tracks, track, from, to, steps.parts).filter(part => part.size() < whole.size())
  )
}

fn Search.try_array(edit self, candidate: Candidate, id: u32) -> Bool {
  draft = @draft_for(candidate, id) else return false
  if @has_known_fields and draft.needs_union() { return false }
  @accept_best(draft)
  true
}

// `own_id` is the candidate's, if it was queued.
fn Search.draft_for(self, candidate: Candidate, own_id: u32?) -> Draft? {
  next_winner = @winner_starts.iter().at_least(candidate.span.start).first() else @size
  if next_winner < candidate.span.end { return none }

  var fit = try @best_fit(candidate, own_id, candidate.span)
  widened = @widened_span(candidate)
  if widened != candidate.span
      and @best_fit(candidate, own_id, widened) is some(wider)
      and wider.proposed.frame.end() >= widened.end {
    fit = wider
  }

  @draft(fit.proposed.frame, cell => match @holders[cell.track][cell.index] {
    :array => false
    :candidate(id) if own_id == id => true
    :candidate(id) if fit.rivals.has(id) => false
    else => @verdict(fit.proposed, cell) is :member
  })
}

// Other instructions that keep to the candidate's stride may show more of its first and last
// elements. This takes those cells in, as far as it can without adding an element.
fn Search.widened_span(self, candidate: Candidate) -> Span {
  Candidate { span, stride, .. } = candidate
  size = (span.end - span.start).round_up(stride)
  room = @room_around(span)
  before = @cells[@first_cell_from(span.end - size)..@first_cell_from(span.start)]
  after = @cells[@first_cell_from(span.end)..@first_cell_from(span.start + size)]

  var widened = span, last: Cell? = none
  for cell in before + after {
    width = @tracks[cell.track].width
    wider = Span {
      start: min(widened.start, cell.offset),
      end: max(widened.end, cell.offset + width),
    }

    // The last element's string may be longer than the others.
    runs_on = last?.track == cell.track and last?.offset == cell.offset - width
    if (runs_on or @is_in_step(cell, candidate))
        and wider.end - wider.start <= size
        and room.start <= wider.start
        and wider.end <= room.end {
      (widened, last) = (wider, cell)
    }
  }

  widened
}

// Says whether a cell's instruction keeps to a candidate's stride, from there into its span.
fn Search.is_in_step(self, cell: Cell, candidate: Candidate) -> Bool {
  Candidate { span, stride, .. } = candidate
  offsets = @tracks[cell.track].offsets
  inward = (span.start - cell.offset).sign()
  if @common_steps[cell.track] % stride == 0 {
    return offsets.get(Int(cell.index) + inward) is some(next) and span.start <= next < span.end
  }

  // One that serves two members comes to this place in every element, and to another in between.
  var at = Int(cell.index)
  for _ in 1..candidate.count() {
    target = offsets[at] + inward * stride
    next = offsets.partition_point(offset => offset < target)
    if offsets.get(next) != target or next == at + inward { return false }
    at = next
  }

  candidate.count() >= steps.min_records
}

// An array that fits, and the candidates that will be its alternatives.
type Fit { proposed: proposal.Proposal, rivals: Set<u32> }

// Looks for an array over this span, which has all of the candidate's.
fn Search.best_fit(self, candidate: Candidate, own_id: u32?, span: Span) -> Fit? {
  stride = candidate.stride
  own = @own_accesses(candidate)
  room = @room_around(span)
  clear = @clear_around(span, room)

  var first: Fit? = none
  for choice in frame.choices(stride, span, clear, room) {
    first = @fit(own_id, own, choice)
    if first is none { continue }
    if choice.is_inside(clear) and choice.end() >= span.end { return first }
    break
  }

  // Another search reads every cell in the span. That isn't worth it for a single step, or where
  // many candidates may be competing for the same bytes.
  if first is none and (candidate.span.is_pair(stride) or @has_overlaps_in(span)) { return none }

  around = @surroundings(stride, span, room, first?.rivals else Set())
  better = around.better_frame(first?.proposed.frame) else return first
  @fit(own_id, own, better) else first
}

// Says whether two cells that begin in this span share some of their bytes, but not all.
fn Search.has_overlaps_in(self, span: Span) -> Bool {
  for at in @first_cell_from(span.start) + 1..@first_cell_from(span.end) {
    (a, b) = (@use_at(@cells[at - 1]), @use_at(@cells[at]))
    if b.offset < a.offset + a.width and (a.offset, a.width) != (b.offset, b.width) { return true }
  }

  false
}

fn Search.use_at(self, cell: Cell) -> Use {
  Track { guess, width, .. } = @tracks[cell.track]
  Use { offset: cell.offset, width, meaning: guess.at(cell.offset) }
}

// Returns them in order of their starts.
fn Search.own_accesses(self, candidate: Candidate) -> List<Span> {
  var own = List<Span>()
  for walk in candidate.walks {
    Track { offsets, width, .. } = @tracks[walk.track]
    for offset in offsets[walk.from..walk.to] {
      own.push(Span { start: offset, end: offset + width })
    }
  }

  if candidate.walks.size > 1 { own.sort_by_int(span => span.start) }
  own
}

fn Search.fit(self, own_id: u32?, own: [Span], choice: Frame) -> Fit? {
  proposed = try proposal.of(choice, own)
  rivals = try @rivals(own_id, proposed)
  Fit { proposed, rivals }
}

fn Search.surroundings(
  self,
  stride: Size,
  span: Span,
  room: Span,
  rivals: Set<u32>,
) -> Surroundings {
  var uses = List<Use>(), others = Set<Span>()
  for cell in @cells[@first_cell_from(span.start - stride)..@first_cell_from(span.end + stride)] {
    match @holders[cell.track][cell.index] {
      :array => continue
      :candidate(id) if rivals.has(id) => continue
      :candidate(id) if @spans[id].end <= span.start or @spans[id].start >= span.end =>
        _ = others.add(@spans[id])
      else => {}
    }

    uses.push(@use_at(cell))
  }

  Surroundings { stride, touched: span, room, uses, others }
}

// Reaches out to the nearest arrays, or the ends of the record.
fn Search.room_around(self, span: Span) -> Span {
  Span {
    start: @array_ends.iter().at_most(span.start).descending().first() else 0,
    end: @array_starts.iter().at_least(span.end).first() else @size,
  }
}

// Reaches out to the nearest cells.
fn Search.clear_around(self, span: Span, room: Span) -> Span {
  var clear = room
  if @cells.get(@first_cell_from(span.end)) is some(cell) {
    clear.end = min(clear.end, cell.offset)
  }

  for cell in reverse @cells[..@first_cell_from(span.start)] {
    if cell.offset + max_width <= clear.start { break }
    end = cell.offset + @tracks[cell.track].width
    if end <= span.start { clear.start = max(clear.start, end) }
  }

  clear
}

fn Search.first_cell_from(self, offset: Int) -> Size {
  @cells.partition_point(cell => cell.offset < offset)
}

fn Search.cell_count(self, span: Span) -> Int {
  @first_cell_from(span.end) - @first_cell_from(span.start)
}

fn Search.verdict(self, proposed: proposal.Proposal, cell: Cell) -> proposal.Verdict {
  verdict = proposed.judge(cell.offset, @tracks[cell.track].width, @common_steps[cell.track])
  if verdict is :member and @has_known_fields and proposed.skips(cell.offset) {
    :obstacle
  } else {
    verdict
  }
}

// Returns the other candidates that conflict with this array, which will be left whole to become
// its alternatives. Returns none if anything else is in its way.
fn Search.rivals(self, own_id: u32?, proposed: proposal.Proposal) -> Set<u32>? {
  var rivals = Set<u32>(), in_the_way = Set<u32>()
  first = @first_cell_from(proposed.frame.start - max_width + 1)
  for cell in @cells[first..@first_cell_from(proposed.frame.end())] {
    match @holders[cell.track][cell.index] {
      :nobody => if @verdict(proposed, cell) is :obstacle { return none }
      :candidate(id) if own_id != id => match @verdict(proposed, cell) {
        :conflict => _ = rivals.add(id)
        :obstacle => _ = in_the_way.add(id)
        :apart | :member => {}
      }
      else => {}
    }
  }

  if rivals.has_all(in_the_way) { rivals } else { none }
}

// Drafts an array of the cells in this frame that are its members.
fn Search.draft(self, array: Frame, is_member: fn(Cell) -> Bool) -> Draft {
  var picked = Map<Size, List<Size>>()
  for cell in @cells[@first_cell_from(array.start)..@first_cell_from(array.end())] {
    if is_member(cell) { picked.get_or_insert(cell.track, []).push(cell.offset) }
  }

  Draft(array, @tracks, picked)
}

fn Search.accept(edit self, draft: Draft) {
  for i, source in draft.sources {
    (offsets, taken) = (@tracks[source].offsets[..], draft.taken[i].offsets[..])
    var index = offsets.partition_point(offset => offset < taken[0])
    for offset in taken {
      while offsets[index] != offset { index += 1 }
      @holders[source][index] = :array
    }
  }

  chosen = draft.frame
  sweeps = draft.taken.filter_map(each => rows.sweep_of(chosen, each))
  @arrays.push(FoundArray {
    frame: chosen,
    lengths: rows.lengths(chosen, sweeps),
    element: Region {
      size: chosen.stride,
      tracks: draft.folded,
      has_known_fields: @has_known_fields or draft.shows_all_fields(),
    },
  })

  _ = @array_starts.add(chosen.start)
  _ = @array_ends.add(chosen.end())
}

fn Search.loose_tracks(self) -> List<Track> {
  var loose = List<Track>()
  for id, each in @tracks {
    var offsets = List<Size>()
    for index, offset in each.offsets {
      if @holders[id][index] != :array { offsets.push(offset) }
    }

    if not offsets.is_empty() { loose.push(each.at(offsets)) }
  }

  loose
}
