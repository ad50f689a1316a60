// Finds the outermost arrays in a region. An array goes through four stages:
//
// 1. A Candidate is regular steps, which give a stride and a span. Candidates wait in the queue
//    here, longest first. One that makes no array is broken into smaller ones.
// 2. A Proposal gives a candidate a frame, and judges the other accesses to its bytes.
//    placement.stet tries frames until it has one with nothing in its way.
// 3. A Draft is that frame with the accesses that it would take, folded into one element. Shorter
//    arrays of records may challenge it, with drafts of their own.
// 4. A FoundArray is a draft that was accepted. Its element is a region for another search.
//
// Throughout, the Board knows which candidate or array holds each access.
import ./board { Board, CandidateId }
import ./candidate { Candidate, TrackWalk, candidates_of, walks_in }
import ./challenge { Contest }
import ./draft { Draft }
import ./frame { Frame }
import ./placement
import ./rows
import ./steps
import ./track { Region, Track }

// The lengths are innermost first.
pub data FoundArray { frame: Frame, lengths: List<Size>, element: Region }

// Each offset of each track ends up in one array, or in `loose`.
pub data Found { arrays: List<FoundArray>, loose: List<Track> }

pub fn find(region: Region) -> Found {
  var search = Search { board: Board(region) }
  var walks = List<TrackWalk>()
  for id, each in search.board.tracks {
    if each.is_lookup { continue }
    walks.extend(walks_in(search.board.tracks, id, 0, each.offsets.size, steps.walks))
  }

  search.propose(walks)
  while search.queue.pop(is_tried_before) is some(next) { search.settle(next) }

  Found { arrays: take search.arrays, loose: (take search.board).into_loose_tracks() }
}

// A candidate that's waiting for its turn. It holds its walks' cells under this id.
type Queued { id: CandidateId, candidate: Candidate }

fn is_tried_before(a: Queued, b: Queued) -> Bool {
  (a.candidate.turn(), a.id) < (b.candidate.turn(), b.id)
}

type Search { board: Board, queue: Heap<Queued> = Heap(), arrays: List<FoundArray> = [] }

fn Search.propose(edit self, take walks: List<TrackWalk>) {
  for candidate in take candidates_of(walks) {
    id = @board.give_to_candidate(candidate)
    @queue.push(Queued { id, candidate }, is_tried_before)
  }
}

fn Search.settle(edit self, queued: Queued) {
  Queued { id, candidate } = queued
  if @board.has_taken_from(candidate) or @try_array(candidate, id) {
    @propose_remainder(candidate)
  } else {
    @break_up(candidate)
  }
}

// Looks afresh at the candidate's cells that no array has taken.
fn Search.propose_remainder(edit self, candidate: Candidate) {
  var walks = List<TrackWalk>()
  for walk in candidate.walks {
    @board.release(walk)
    var from = walk.from
    for stretch in @board.holders_along(walk).chunks_by(holder => holder) {
      to = from + stretch.size
      if stretch[0] != :array {
        walks.extend(walks_in(@board.tracks, walk.track, from, to, steps.walks))
      }

      from = to
    }
  }

  @propose(walks)
}

// Trying a walk reads every cell in its span. If a candidate has more walks than this, one is tried
// alone only if it has at least one in this many of those cells.
const max_passes = 32

// Several walks go on one by one, a walk goes on as its parts, and a run is given up.
fn Search.break_up(edit self, candidate: Candidate) {
  is_crowded = candidate.walks.size > max_passes
  for walk in candidate.walks {
    is_drowned = is_crowded and @board.cell_count(walk.span) > max_passes * walk.size()
    if candidate.walks.size == 1 or is_drowned { @propose_parts(walk) } else { @propose([walk]) }
  }
}

fn Search.propose_parts(edit self, whole: TrackWalk) {
  @board.release(whole)
  parts = walks_in(@board.tracks, whole.track, whole.from, whole.to, steps.parts)
  @propose(parts.filter(walk => walk.size() < whole.size()))
}

fn Search.try_array(edit self, candidate: Candidate, id: CandidateId) -> Bool {
  draft = placement.draft_for(@board, candidate, id) else return false
  if @board.has_known_fields and draft.needs_union() { return false }
  @accept_best(draft, is_winner: false)
  true
}

// Accepts this array, or else the records that win over it, which may be challenged in their turn.
fn Search.accept_best(edit self, take draft: Draft, is_winner: Bool) {
  var contest = Contest(@board, draft, is_winner), has_lost = false
  while contest.next_winner(@board) is some(records) {
    @accept_best(records, is_winner: true)
    has_lost = true
  }

  if not has_lost { @accept(draft, is_winner) }
}

fn Search.accept(edit self, take draft: Draft, is_winner: Bool) {
  @board.give_to_array(draft, is_winner)
  chosen = draft.frame
  sweeps = draft.taken.filter_map(each => rows.sweep_of(chosen, each))
  element = draft.into_element(@board.has_known_fields)
  @arrays.push(FoundArray { frame: chosen, lengths: rows.lengths(chosen, sweeps), element })
}
