// Finds the outermost arrays in a record.
//
// Walks that have one stride and overlap make a candidate. The longest candidate is tried first, so
// that an outer array comes before those nested in it. One that's accepted takes in the other
// accesses that agree with it. One that's refused is broken into smaller candidates. Before
// it's accepted, shorter arrays of records may challenge it.
part challenge

import ./board { Board, CandidateId }
import ./candidate { Candidate, TrackWalk, candidates_of, walks_in }
import ./draft { Draft }
import ./frame { Frame, Span }
import ./placement
import ./rows
import ./steps
import ./trace { max_width }
import ./track { Region, Track }

// The lengths are innermost first.
pub data FoundArray { frame: Frame, lengths: List<Size>, element: Region }

// Each offset of each track ends up in one array, or in `loose`.
pub data Found { arrays: List<FoundArray>, loose: List<Track> }

pub fn find(region: Region) -> Found {
  var search = Search { board: Board(region) }
  var walks = List<TrackWalk>()
  for id, each in search.board.tracks {
    if each.is_lookup { continue }
    walks.extend(walks_in(search.board.tracks, id, 0, each.offsets.size, steps.walks))
  }

  search.propose(walks)
  while search.queue.pop(is_tried_before) is some(next) { search.settle(next) }

  loose = search.board.loose_tracks()
  Found { arrays: take search.arrays, loose }
}

// A candidate that's waiting for its turn. It holds its walks' cells under this id.
type Queued { id: CandidateId, candidate: Candidate }

fn is_tried_before(a: Queued, b: Queued) -> Bool {
  (a.candidate.turn(), a.id) < (b.candidate.turn(), b.id)
}

type Search { board: Board, queue: Heap<Queued> = Heap(), arrays: List<FoundArray> = [] }

fn Search.propose(edit self, take walks: List<TrackWalk>) {
  for candidate in take candidates_of(walks) {
    id = @board.give_to_candidate(candidate)
    @queue.push(Queued { id, candidate }, is_tried_before)
  }
}

fn Search.settle(edit self, queued: Queued) {
  Queued { id, candidate } = queued
  if @board.has_taken_from(candidate) or @try_array(candidate, id) {
    @propose_remainder(candidate)
  } else {
    @break_up(candidate)
  }
}

// Looks afresh at the candidate's cells that no array has taken.
fn Search.propose_remainder(edit self, candidate: Candidate) {
  var walks = List<TrackWalk>()
  for walk in candidate.walks {
    @board.release(walk)
    var from = walk.from
    for stretch in @board.holders_along(walk).chunks_by(holder => holder) {
      to = from + stretch.size
      if stretch[0] != :array {
        walks.extend(walks_in(@board.tracks, walk.track, from, to, steps.walks))
      }

      from = to
    }
  }

  @propose(walks)
}

// Trying a walk reads every cell in its span. If a candidate has more walks than this, one is tried
// alone only if it has at least one in this many of those cells.
const max_passes = 32

// Several walks go on one by one, a walk goes on as its parts, and a run is given up.
fn Search.break_up(edit self, candidate: Candidate) {
  is_crowded = candidate.walks.size > max_passes
  for walk in candidate.walks {
    is_drowned = is_crowded and @board.cell_count(walk.span) > max_passes * walk.size()
    if candidate.walks.size == 1 or is_drowned { @propose_parts(walk) } else { @propose([walk]) }
  }
}

fn Search.propose_parts(edit self, whole: TrackWalk) {
  @board.release(whole)
  parts = walks_in(@board.tracks, whole.track, whole.from, whole.to, steps.parts)
  @propose(parts.filter(walk => walk.size() < whole.size()))
}

fn Search.try_array(edit self, candidate: Candidate, id: CandidateId) -> Bool {
  draft = placement.draft_for(@board, candidate, id) else return false
  if @board.has_known_fields and draft.needs_union() { return false }
  @accept_best(draft)
  true
}

fn Search.accept(edit self, draft: Draft, is_winner: Bool) {
  @board.give_to_array(draft, is_winner)
  chosen = draft.frame
  sweeps = draft.taken.filter_map(each => rows.sweep_of(chosen, each))
  @arrays.push(FoundArray {
    frame: chosen,
    lengths: rows.lengths(chosen, sweeps),
    element: Region {
      size: chosen.stride,
      tracks: draft.folded,
      has_known_fields: @board.has_known_fields or draft.shows_all_fields(),
    },
  })
}
