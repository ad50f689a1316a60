// Lets arrays of records challenge a longer array before it's accepted. An instruction that wanders
// over the records goes further than one that steps through them, so its array is tried first.
import ./board { Board }
import ./candidate { Candidate, TrackWalk, candidates_of, walks_in }
import ./draft { Draft }
import ./frame { Frame, Span }
import ./placement
import ./steps
import ./trace { max_width }

// Each challenger reads all the cells in its span. Those that lose may read them this many times.
const max_wasted_passes = 2

const sample_size = 8

// The challenges to one array. Several may win, each over its own part of that array.
pub type Contest {
  disputed: Frame,
  has_union: Bool,               // whether the disputed array needs one
  challengers: List<Candidate>,  // the next is last
  budget: Int,                   // how many more cells the losers may read
}

// An array that's itself a winner is only challenged by larger records, so that challenges end.
pub fn Contest.new(board: Board, disputed: Draft, is_winner: Bool) -> Contest {
  has_union = disputed.needs_union()
  window = window_around(board, disputed.frame.span())
  min_stride = if is_winner { disputed.frame.stride } else { 0 }

  var challengers = candidates_of(doubting_walks(board, disputed, has_union, window, min_stride))
  challengers.sort_by(challenger => challenger.turn())
  challengers.reverse()
  budget = max_wasted_passes * board.cell_count(window)
  Contest { disputed: disputed.frame, has_union, challengers, budget }
}

// Accept each winner before asking for the next, which may want the same cells.
pub fn Contest.next_winner(edit self, board: Board) -> Draft? {
  while @budget >= 0 and @challengers.pop() is some(challenger) {
    if board.has_taken_from(challenger) { continue }
    match take @judge(board, challenger) {
      :won(records) => return records
      :lost(span_read) => @budget -= board.cell_count(span_read)
    }
  }

  none
}

type Outcome = won(Draft) | lost(span_read: Span)

fn Contest.judge(self, board: Board, challenger: Candidate) -> Outcome {
  if sample_of(board, challenger) is some(sample) and @is_hopeless(sample) {
    return :lost(sample.frame.span())
  }

  records = placement.draft_for(board, challenger) else return :lost(challenger.span)
  if records.frame.count >= min(challenger.count(), steps.min_records)
      and takes_every_cell(board, records)
      and records.beats(@disputed) {
    :won(records)
  } else {
    :lost(challenger.span)
  }
}

// Returns a long challenger's first few records, which are usually enough to show that it can't
// win.
fn sample_of(board: Board, challenger: Candidate) -> Draft? {
  if challenger.count() <= 2 * sample_size { return none }
  sample = Frame { start: challenger.span.start, stride: challenger.stride, count: sample_size }
  board.draft(sample, cell => sample.fold(cell.offset, board.width_of(cell)) is not none)
}

// Records never win if they need a union. Against an array that needs none, they also have to be
// looped over.
fn Contest.is_hopeless(self, sample: Draft) -> Bool {
  sample.needs_union() or not (@has_union or sample.is_looped())
}

fn takes_every_cell(board: Board, records: Draft) -> Bool {
  span = records.frame.span()
  before = board.cells_in(span.start - max_width, span.start)
  records.cell_count() == board.cell_count(span)
    and before.all(cell => cell.offset + board.width_of(cell) <= span.start)
}

// Records may stick out of the array that they challenge, but longer ones have had their turn.
fn window_around(board: Board, span: Span) -> Span {
  (room, size) = (board.room_around(span), span.end - span.start)
  Span { start: max(room.start, span.start - size), end: min(room.end, span.end + size) }
}

// Returns the walks through records that the disputed array's own tracks make in the window.
fn doubting_walks(
  board: Board,
  disputed: Draft,
  has_union: Bool,
  window: Span,
  min_stride: Size,
) -> List<TrackWalk> {
  // Unless there's a union, a field that some instruction used in every element isn't in doubt.
  doubters: List<Size> = if has_union {
    List.filled_by(disputed.taken.size, at => at)
  } else {
    disputed.partial_tracks()
  }

  is_regular = disputed.has_loop()

  var walks = List<TrackWalk>()
  for at in doubters {
    track = disputed.sources[at]
    (from, to) = positions_in(window, board.tracks[track].offsets)
    found = walks_in(board.tracks, track, from, to, steps.record_walks).filter(walk => {
      walk.stride > min_stride
        and walk.stride != disputed.frame.stride
        and disputed.frame.part_over(walk.span).count > 1
    })

    // A few of a scattered instruction's steps are regular by chance.
    taken = disputed.taken[at].offsets
    strays = count_outside(found.map(walk => walk.span), taken)
    if strays == 0 or (2 * strays < taken.size and not is_regular) { walks.extend(found) }
  }

  walks
}

// The spans are in order of their starts.
fn count_outside(spans: [Span], offsets: [Size]) -> Int {
  var rest = offsets, count = 0
  for span in spans {
    (from, to) = positions_in(span, rest)
    count += from
    rest = rest[to..]
  }

  count + rest.size
}

fn positions_in(span: Span, offsets: [Size]) -> (Size, Size) {
  (offsets.partition_point(at => at < span.start), offsets.partition_point(at => at < span.end))
}
