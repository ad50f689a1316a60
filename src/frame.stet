// Decides where an array's elements begin. Steps give the stride, but any byte of the first element
// may have been the lowest one touched.

pub data Span { start: Int, end: Int }

// Returns the fewest elements that could hold these bytes.
pub fn Span.element_count(self, stride: Size) -> Int { (@end - @start).ceil_div(stride) }

// Says whether two elements are enough, so that there's just one step to go by.
pub fn Span.is_pair(self, stride: Size) -> Bool { @element_count(stride) <= 2 }

pub data Frame { start: Size, stride: Size, count: Size } where stride > 0

pub fn Frame.end(self) -> Int { @start + @stride * @count }

pub fn Frame.span(self) -> Span { Span { start: @start, end: @end() } }

// Returns just the elements that overlap a span.
pub fn Frame.part_over(self, span: Span) -> Frame {
  first = (span.start - @start).floor_div(@stride).clamp(0, @count)
  end = (span.end - @start).ceil_div(@stride).clamp(first, @count)
  Frame { start: @start + first * @stride, stride: @stride, count: end - first }
}

pub fn Frame.is_inside(self, span: Span) -> Bool { span.start <= @start and @end() <= span.end }

// Returns the offset within its element of an access that lies inside a single element.
pub fn Frame.fold(self, offset: Size, width: Size) -> Size? {
  if offset < @start or offset >= @end() { return none }
  folded = (offset - @start) % @stride
  if folded + width <= @stride { folded } else { none }
}

// Returns the frames to try for steps that `touched` spans, best first. `clear` extends to the
// nearest other accesses, and `room` to the nearest arrays or the ends of the record.
pub fn choices(stride: Size, touched: Span, clear: Span, room: Span) -> List<Frame> {
  require stride > 0
  require 0 <= room.start <= clear.start <= touched.start < touched.end <= clear.end <= room.end

  var frames = List<Frame>()
  for boundary in [touched.start, clear.end, clear.start, room.end, room.start, touched.end] {
    start = touched.start - (touched.start - boundary).floor_mod(stride)
    if start < room.start { continue }
    frame = Frame { start, stride, count: (touched.end - start).ceil_div(stride) }
    if frame.end() <= room.end { _ = frames.push_unique(frame) }
  }

  frames.sort_by(frame => (not frame.is_inside(clear), frame.count))

  // As a last resort, leave out a last element that there's no room for.
  short = Frame { start: touched.start, stride, count: (clear.end - touched.start) / stride }
  if short.count >= 2 and short.end() < touched.end { frames.push(short) }
  frames
}
