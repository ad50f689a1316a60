// A proposed array, and what it makes of the other accesses to its bytes.
import ./board { CandidateId }
import ./frame { Frame, Span }

// Its rivals are the candidates that conflict with it. They're left whole, to be its alternatives.
pub type Proposal {
  pub readonly frame: Frame,
  pub rivals: Set<CandidateId> = Set(),
  touched: List<Span>,  // the bytes that its own steps touched, in order and apart
  pattern: Set<Span>,   // its own accesses, folded into one element
  is_record: Bool,      // whether an element is wider than any of those
  is_pair: Bool,        // whether there's only one step
}

pub type Verdict =
  | apart     // It's outside the array.
  | member    // It's a use of one element.
  | conflict  // It uses the same bytes in another way.
  | obstacle  // It's none of those, so the array would swallow something unrelated.

// `own` has the accesses that suggest the array, in order of their starts. Returns none if they
// don't support this frame.
pub fn of(frame: Frame, own: [Span]) -> Proposal? {
  var touched = List<Span>(), pattern = Set<Span>()
  for access in own {
    if access.start >= frame.end() { break }
    width = access.end - access.start
    start = try frame.fold(access.start, width)
    _ = pattern.add(Span { start, end: start + width })
    cover(edit touched, access)
  }

  is_record = pattern.all(access => access.end - access.start < frame.stride)

  // This goes by the accesses that the frame kept. So a candidate of three elements becomes a pair
  // if there's no room for its last.
  kept = Span { start: touched[0].start, end: touched[touched.size - 1].end }
  is_pair = kept.is_pair(frame.stride)

  // One step is little evidence, since a helper may have been given two unrelated fields. So the
  // instructions that took it have to account for at least half of an element.
  if is_pair and 2 * padded_size(pattern.keys()) < frame.stride { return none }
  Proposal { frame, touched, pattern, is_record, is_pair }
}

// Adds a span that starts no earlier than the last, and merges the two if they meet.
fn cover(edit spans: List<Span>, span: Span) {
  if edit spans.last() is some(last) and span.start <= last.end {
    last.end = max(last.end, span.end)
  } else {
    spans.push(span)
  }
}

// Counts the bytes of these fields, and of the padding that aligning the widest would leave.
fn padded_size(fields: [Span]) -> Int {
  alignment = fields.map(field => field.end - field.start).max() else panic("no fields")
  var merged = List<Span>()
  for field in fields.sorted_by(field => field.start) {
    cover(edit merged, Span { start: field.start, end: field.end.round_up(alignment) })
  }

  merged.sum(span => span.end - span.start)
}

// Judges another access. `common_step` divides all its instruction's steps, and is 0 if it has
// none.
pub fn Proposal.judge(self, offset: Size, width: Size, common_step: Size) -> Verdict {
  if offset + width <= @frame.start or offset >= @frame.end() { return :apart }
  start = @frame.fold(offset, width) else {
    return if @touches(offset, offset + width) { :conflict } else { :obstacle }
  }

  if @pattern.has(Span { start, end: start + width }) { return :member }

  // An instruction that uses the same part of several elements knows about the array. If that part
  // has another use too, the union belongs inside the element.
  is_in_step = common_step > 0 and common_step % @frame.stride == 0
  if @touches(offset, offset + width) {
    return if is_in_step and @is_record { :member } else { :conflict }
  }

  if is_in_step { return :member }

  // This would be a field that was only seen in one element, as in `items[3].flag`.
  if @is_pair or @skips(offset) { :obstacle } else { :member }
}

// Says whether its own steps left out the element that has this offset.
pub fn Proposal.skips(self, offset: Size) -> Bool {
  element = offset - (offset - @frame.start) % @frame.stride
  not @touches(element, element + @frame.stride)
}

fn Proposal.touches(self, start: Int, end: Int) -> Bool {
  @touched.get(@touched.partition_point(span => span.end <= start)) is some(span)
    and span.start < end
}
