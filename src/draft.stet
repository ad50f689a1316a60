// An array with the accesses that it would take, to be weighed against another over the same bytes.
import ./conflicts
import ./frame { Frame, Span }
import ./steps
import ./track { Region, Track }

// How a track goes through the elements.
type Habit =
  | complete  // It has each of its fields in every element.
  | ragged  // It starts at the same places in each, and runs on for any length, as along a string.
  | scattered

fn Habit.is_loop(self) -> Bool { self is not :scattered }

pub type Draft {
  pub readonly frame: Frame,
  pub readonly sources: List<Size>,  // the positions of the tracks that it draws on
  pub readonly taken: List<Track>,   // those tracks, with just their offsets in this array
  folded: List<Track>,               // the same tracks, in one element
  habits: List<Habit>,               // by track
}

// `picked` has the offsets to take, by their track's position. Each access has to lie inside one
// element.
pub fn Draft.new(frame: Frame, tracks: [Track], take picked: Map<Size, List<Size>>) -> Draft {
  sources = picked.keys()
  var taken = List<Track>()
  for (source, offsets) in take picked.into_list() { taken.push(tracks[source].at(offsets)) }

  folded = taken.map(each => fold_track(frame, each))
  habits = List.filled_by(taken.size, i => {
    if taken[i].offsets.size / folded[i].offsets.size == frame.count {
      Habit.complete
    } else {
      Habit.scattered
    }
  })

  // A track that adds no field to the complete ones may be ragged just by chance.
  var draft = Draft { frame, sources, taken, folded, habits }
  for i in draft.partial_tracks() {
    if is_ragged(frame, draft.taken[i]) { draft.habits[i] = :ragged }
  }

  draft
}

fn fold_track(array: Frame, source: Track) -> Track {
  var folded = List<Size>()
  for offset in source.offsets {
    inner = array.fold(offset, source.width) else panic("a member is inside one element")
    if folded.last() != inner { folded.push(inner) }
  }

  Track {
    ..source.at(folded),
    meanings: source.meanings.folded(array, source.width),
    guess: source.guess.folded(array, source.width),
  }
}

fn is_ragged(array: Frame, source: Track) -> Bool {
  Track { offsets, width, .. } = source
  if offsets.size < array.count { return false }

  var visits = Map<Size, Int>()
  for offset in offsets { visits.increment(offset % array.stride) }
  for i, offset in offsets {
    runs_on = i > 0 and offsets[i - 1] + width == offset
    if not runs_on and visits[offset % array.stride] < array.count { return false }
  }

  true
}

fn fields_of(folded: Track) -> List<Span> {
  folded.offsets.map(start => Span { start, end: start + folded.width })
}

// Returns the positions of the tracks that add a field to those with the chosen habits.
fn Draft.tracks_beyond(self, is_chosen: fn(Habit) -> Bool) -> List<Size> {
  if @habits.all(habit => is_chosen(habit)) { return [] }

  var fields = Set<Span>(), found = List<Size>()
  for i, each in @folded {
    if is_chosen(@habits[i]) { fields.extend(fields_of(each)) }
  }

  for i, each in @folded {
    if not fields_of(each).all(field => fields.has(field)) { found.push(i) }
  }

  found
}

pub fn Draft.cell_count(self) -> Int { @taken.sum(each => each.offsets.size) }

pub fn Draft.needs_union(self) -> Bool {
  conflicts.are_in_all([Span { start: 0, end: @frame.stride }], @folded)
}

pub fn Draft.has_loop(self) -> Bool { @habits.any(habit => habit.is_loop()) }

// Says whether every field is looped over.
pub fn Draft.is_looped(self) -> Bool { @tracks_beyond(habit => habit.is_loop()).is_empty() }

// An element's fields are known if the loops leave no doubt about them, or if those of the region
// around the array are.
pub fn Draft.into_element(take self, is_in_known_region: Bool) -> Region {
  has_known_fields = is_in_known_region
    or (@frame.count >= steps.min_records and @is_looped() and not @needs_union())
  Region { size: @frame.stride, tracks: take @folded, has_known_fields }
}

// Returns the positions of the tracks that have a field which no complete track has.
pub fn Draft.partial_tracks(self) -> List<Size> { @tracks_beyond(habit => habit is :complete) }

// Says whether these records, which take every access to their bytes, win over another array.
pub fn Draft.beats(self, other: Frame) -> Bool {
  not @needs_union()
    and (@refolded(other).needs_union() or (@is_looped() and @is_blurred_by(other.stride)))
}

// Returns what another array makes of these accesses.
fn Draft.refolded(self, other: Frame) -> Draft {
  part = other.part_over(@frame.span())
  var picked = Map<Size, List<Size>>()
  for i, each in @taken {
    offsets = each.offsets.filter(at => part.fold(at, each.width) is not none)
    if not offsets.is_empty() { picked[i] = offsets }
  }

  Draft(part, @taken, picked)
}

// Fields that another stride would make into one.
type Merger {
  fields: Set<Size> = Set(),
  most_by_any: Size = 0,  // how many of them one track has
  most_by_loop: Size = 0,
  has_wide_loop: Bool = false,  // whether some loop has fields that are at least that stride apart
}

// Says whether another stride would make one field of members that the loops keep apart.
fn Draft.is_blurred_by(self, stride: Size) -> Bool {
  period = stride.gcd(@frame.stride)
  var mergers = Map<(Size, Size), Merger>()
  for i, each in @folded {
    is_wide = each.offsets[each.offsets.size - 1] - each.offsets[0] >= period
    for phase, offsets in each.offsets.group_by(offset => offset % period) {
      edit merger = mergers.get_or_insert((phase, each.width), Merger {})
      merger.fields.extend(offsets)
      merger.most_by_any = max(merger.most_by_any, offsets.size)
      if not @habits[i].is_loop() { continue }
      merger.most_by_loop = max(merger.most_by_loop, offsets.size)
      if is_wide { merger.has_wide_loop = true }
    }
  }

  joins_strings = @habits.has(:ragged) and mergers.map((_, merger) => merger.fields.size).max() == 2

  // Each example is a record of 16 bytes, against a stride of 8.
  mergers.any((_, merger) => match merger.fields.size {
    // `{ char a[8]; char b[4]; int n; }`, where one routine writes both strings. Making one string
    // of the two would also put an `n` where `a` left off.
    1 => joins_strings

    // `{ int a; short x[2]; int b; short y[2]; }`, where `x` and `y` share a loop. No instruction
    // uses both `a` and `b`, so they're two members.
    2 if merger.most_by_any == 1 => true

    // `{ int a[3]; int b; }`, where a stray instruction reads `a[1]` and `b`. The loop over `a` is
    // wide, and stops short of `b`. But `{ int a, b, c, d; }`, with a narrow loop for each, is
    // likelier to be one loop that was unrolled.
    else => merger.has_wide_loop and merger.most_by_loop < merger.fields.size
  })
}
