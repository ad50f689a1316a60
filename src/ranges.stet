// The ranges of instructions or of addresses that the user names.
import ./trace

// Both ends are included.
pub data Range { first: u64, last: u64 } where first <= last

// Reads one number, or FIRST-LAST.
pub fn Range.parse(text: Str) -> Range? {
  (before, after) = text.cut('-')
  first = trace.parse_number(before) catch _ { return none }
  last = trace.parse_number(after else before) catch _ { return none }
  if first <= last { Range { first, last } } else { none }
}

pub Range is Shown {
  fn text(self) -> Text { "0x{@first.hex(1)}-0x{@last.hex(1)}" }
}

// Each load and store is looked up here, and a script may name thousands of ranges. So they're in
// order of both their ends, for a binary search.
pub type RangeSet { ranges: List<Range> }
  claim are_in_order(@ranges)

spec fn are_in_order(ranges: [Range]) -> Bool {
  every j in 0..ranges.size {
    every i in 0..j {
      ranges[i].first <= ranges[j].first and ranges[i].last < ranges[j].last
    }
  }
}

// Says whether a single range has the `count` numbers that begin at `first`.
spec fn lies_in_one(first: u64, count: Size, ranges: [Range]) -> Bool {
  any range in ranges { range.first <= first and first + count - 1 <= range.last }
}

pub spec fn is_named(number: u64, ranges: [Range]) -> Bool { lies_in_one(number, 1, ranges) }

// Ranges that only touch or overlap are kept apart, since what lies across them is in neither.
pub fn RangeSet.new(named: [Range] = []) -> RangeSet {
  claim every first: u64 {
    every count: Size {
      lies_in_one(first, count, result.ranges) == lies_in_one(first, count, named)
    }
  }

  sorted = named.sorted_by(each => each.first)
  var ranges = List<Range>()
  for at, range in sorted {
    invariant every first: u64 {
      every count: Size {
        lies_in_one(first, count, ranges) == lies_in_one(first, count, sorted[..at])
      }
    }

    invariant every kept in ranges {
      every later in sorted[at..] { kept.first <= later.first }
    }

    if ranges.last() is some(previous) and range.last <= previous.last { continue }
    ranges.push(range)
  }

  RangeSet { ranges }
}

pub fn RangeSet.has(self, first: u64, count: Size = 1) -> Bool {
  proved require count > 0
  claim result == lies_in_one(first, count, @ranges)

  last = first.checked_add(u64(count - 1)) else return false
  at = @ranges.partition_point(range => range.last < last)
  @ranges.get(at) is some(range) and range.first <= first
}

test "a set has the numbers of its ranges, however they overlap" (ends: [(u8, u8)]) {
  set = RangeSet(ends.map(((a, b)) => Range { first: min(a, b), last: max(a, b) }))
  for number in 0..=256 {
    expect set.has(u64(number)) == ends.any(((a, b)) => min(a, b) <= number <= max(a, b))
    for count in [2, 9, 100] {
      expect set.has(u64(number), count)
        == ends.any(((a, b)) => min(a, b) <= number and number + count - 1 <= max(a, b))
    }
  }
}
