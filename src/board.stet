// The state of one search: each access in its region, and which candidate or array holds it.
import sorted { SortedSet }
import ./candidate { Candidate, TrackWalk }
import ./conflicts { Use }
import ./draft { Draft }
import ./frame { Frame, Span }
import ./lookups
import ./steps
import ./trace { max_width }
import ./track { Region, Track }

// One offset of one track. `index` is its position there.
pub data Cell { offset: Size, track: u32, index: u32 }

// Only a queued candidate has an id, and holds cells.
pub type CandidateId = u32

pub type Holder = nobody | candidate(CandidateId) | array

pub type Board {
  pub readonly tracks: List<Track>,
  pub readonly common_steps: List<Size>,  // by track
  pub readonly spans: List<Span> = [],    // by candidate
  pub readonly has_known_fields: Bool,    // as in the region
  size: Size,
  holders: List<List<Holder>>,  // by track, and then by index
  cells: List<Cell>,            // in order of offset
  array_starts: SortedSet<Int>,
  array_ends: SortedSet<Int>,
  winner_starts: SortedSet<Int>,  // of the arrays that won a challenge
}

pub fn Board.new(region: Region) -> Board {
  var tracks = track.without_overlaps(region.tracks)
  lookups.mark(edit tracks)

  var cells = List<Cell>()
  for id, each in tracks {
    for index, offset in each.offsets {
      cells.push(Cell { offset, track: u32(id), index: u32(index) })
    }
  }

  cells.sort_by_int(cell => cell.offset)
  common_steps = tracks.map(each => steps.common_step(each.offsets))
  holders = tracks.map(each => List.filled(each.offsets.size, Holder.nobody))
  Board {
    tracks,
    common_steps,
    has_known_fields: region.has_known_fields,
    size: region.size,
    holders,
    cells,
    array_starts: SortedSet(),
    array_ends: SortedSet(),
    winner_starts: SortedSet(),
  }
}

fn Board.first_cell_from(self, offset: Int) -> Size {
  @cells.partition_point(cell => cell.offset < offset)
}

// Returns the cells that begin in `start..end`.
pub fn Board.cells_in(self, start: Int, end: Int) -> [Cell] {
  @cells[@first_cell_from(start)..@first_cell_from(end)]
}

pub fn Board.cell_count(self, span: Span) -> Int { @cells_in(span.start, span.end).size }

pub fn Board.width_of(self, cell: Cell) -> Size { @tracks[cell.track].width }

pub fn Board.holder_of(self, cell: Cell) -> Holder { @holders[cell.track][cell.index] }

pub fn Board.holders_along(self, walk: TrackWalk) -> [Holder] {
  @holders[walk.track][walk.from..walk.to]
}

pub fn Board.use_at(self, cell: Cell) -> Use {
  Track { guess, width, .. } = @tracks[cell.track]
  Use { offset: cell.offset, width, meaning: guess.at(cell.offset) }
}

// Says whether an array has taken any of a candidate's cells.
pub fn Board.has_taken_from(self, candidate: Candidate) -> Bool {
  candidate.walks.any(walk => @holders_along(walk).has(:array))
}

pub fn Board.has_winner_in(self, span: Span) -> Bool {
  @winner_starts.iter().at_least(span.start).first() is some(start) and start < span.end
}

// Extends a span to the nearest arrays, or the ends of the region.
pub fn Board.room_around(self, span: Span) -> Span {
  Span {
    start: @array_ends.iter().at_most(span.start).descending().first() else 0,
    end: @array_starts.iter().at_least(span.end).first() else @size,
  }
}

// Extends a span to the nearest cells, within its room.
pub fn Board.clear_around(self, span: Span, room: Span) -> Span {
  var clear = room
  if @cells.get(@first_cell_from(span.end)) is some(cell) {
    clear.end = min(clear.end, cell.offset)
  }

  for cell in reverse @cells[..@first_cell_from(span.start)] {
    if cell.offset + max_width <= clear.start { break }
    end = cell.offset + @width_of(cell)
    if end <= span.start { clear.start = max(clear.start, end) }
  }

  clear
}

// Drafts an array from the cells in its frame that are members.
pub fn Board.draft(self, array: Frame, is_member: fn(Cell) -> Bool) -> Draft {
  var picked = Map<Size, List<Size>>()
  for cell in @cells_in(array.start, array.end()) {
    if is_member(cell) { picked.get_or_insert(cell.track, []).push(cell.offset) }
  }

  Draft(array, @tracks, picked)
}

pub fn Board.give_to_candidate(edit self, candidate: Candidate) -> CandidateId {
  id = u32(@spans.size)
  @spans.push(candidate.span)
  for walk in candidate.walks {
    @holders[walk.track][walk.from..walk.to].fill(:candidate(id))
  }

  id
}

// Frees the cells of a walk that no array has taken.
pub fn Board.release(edit self, walk: TrackWalk) {
  for edit holder in @holders[walk.track][walk.from..walk.to] {
    if holder != :array { holder = :nobody }
  }
}

pub fn Board.give_to_array(edit self, array: Draft, is_winner: Bool) {
  for i, source in array.sources {
    (offsets, taken) = (@tracks[source].offsets[..], array.taken[i].offsets[..])
    var index = offsets.partition_point(offset => offset < taken[0])
    for offset in taken {
      while offsets[index] != offset { index += 1 }
      @holders[source][index] = :array
    }
  }

  _ = @array_starts.add(array.frame.start)
  _ = @array_ends.add(array.frame.end())
  if is_winner { _ = @winner_starts.add(array.frame.start) }
}

// Returns what no array has taken of each track.
pub fn Board.into_loose_tracks(take self) -> List<Track> {
  for id, edit each in @tracks {
    var kept = 0
    for index, holder in @holders[id] {
      if holder == :array { continue }
      each.offsets[kept] = each.offsets[index]
      kept += 1
    }

    each.offsets.truncate(kept)
  }

  @tracks.retain(each => not each.offsets.is_empty())
  take @tracks
}
