// The ranges of instructions or of addresses that the user names.
import ./trace

// Both ends are included.
pub data Range { first: u64, last: u64 } where first <= last

// Reads one number, or FIRST-LAST.
pub fn Range.parse(text: Str) -> Range? {
  (before, after) = text.cut('-')
  first = trace.parse_number(before) catch _ { return none }
  last = trace.parse_number(after else before) catch _ { return none }
  if first <= last { Range { first, last } } else { none }
}

pub Range is Shown {
  fn text(self) -> Text { "0x{@first.hex(1)}-0x{@last.hex(1)}" }
}

// Each load and store is looked up here, and a script may name thousands of ranges. So they're in
// order of both their ends, for a binary search.
pub type RangeSet { ranges: List<Range> }
  claim are_in_order(@ranges)

spec fn are_in_order(ranges: [Range]) -> Bool {
  every j in 0..ranges.size {
    every i in 0..j {
      ranges[i].first <= ranges[j].first and ranges[i].last < ranges[j].last
    }
  }
}

pub spec fn is_named(number: u64, ranges: [Range]) -> Bool {
  any range in ranges { range.first <= number <= range.last }
}

pub fn RangeSet.new(named: [Range]) -> RangeSet {
  claim every it: u64 { is_named(it, result.ranges) == is_named(it, named) }

  sorted = named.sorted_by(each => each.first)
  var ranges = List<Range>()
  for at, range in sorted {
    invariant every it: u64 { is_named(it, ranges) == is_named(it, sorted[..at]) }
    invariant every kept in ranges {
      every later in sorted[at..] { kept.first <= later.first }
    }

    if ranges.last() is some(previous) and range.last <= previous.last { continue }
    ranges.push(range)
  }

  RangeSet { ranges }
}

pub fn RangeSet.has(self, number: u64) -> Bool {
  claim result == is_named(number, @ranges)

  at = @ranges.partition_point(range => range.last < number)
  @ranges.get(at) is some(range) and range.first <= number
}

test "a set has the numbers of its ranges, however they overlap" (ends: [(u8, u8)]) {
  set = RangeSet(ends.map(((a, b)) => Range { first: min(a, b), last: max(a, b) }))
  for number in 0..=256 {
    expect set.has(u64(number)) == ends.any(((a, b)) => min(a, b) <= number <= max(a, b))
  }
}
