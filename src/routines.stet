// The shared routines that the user has named, by the ranges of their instructions.
import ./trace

// Both ends are included.
pub data InstructionRange { first: u64, last: u64 } where first <= last

pub InstructionRange is Shown {
  fn text(self) -> Text { "0x{@first.hex(1)}-0x{@last.hex(1)}" }
}

pub InstructionRange is FromText {
  misfit = "has to be an instruction, or FIRST-LAST with the lower one first"

  fn read(text: Str) -> InstructionRange? {
    (before, after) = text.cut('-')
    first = trace.parse_number(before) catch _ { return none }
    last = trace.parse_number(after else before) catch _ { return none }
    if first <= last { InstructionRange { first, last } } else { none }
  }
}

// Each load and store is looked up here, and a script may name thousands of ranges. So they're in
// order of both their ends, for a binary search.
type InstructionSet { ranges: List<InstructionRange> }
  claim are_in_order(@ranges)

spec fn are_in_order(ranges: [InstructionRange]) -> Bool {
  every j in 0..ranges.size {
    every i in 0..j {
      ranges[i].first <= ranges[j].first and ranges[i].last < ranges[j].last
    }
  }
}

spec fn is_named(instruction: u64, ranges: [InstructionRange]) -> Bool {
  any range in ranges { range.first <= instruction <= range.last }
}

fn InstructionSet.new(named: [InstructionRange]) -> InstructionSet {
  claim every it: u64 { is_named(it, result.ranges) == is_named(it, named) }

  sorted = named.sorted_by(each => each.first)
  var ranges = List<InstructionRange>()
  for at, range in sorted {
    invariant every it: u64 { is_named(it, ranges) == is_named(it, sorted[..at]) }
    invariant every kept in ranges {
      every later in sorted[at..] { kept.first <= later.first }
    }

    if ranges.last() is some(previous) and range.last <= previous.last { continue }
    ranges.push(range)
  }

  InstructionSet { ranges }
}

fn InstructionSet.has(self, instruction: u64) -> Bool {
  claim result == is_named(instruction, @ranges)

  at = @ranges.partition_point(range => range.last < instruction)
  @ranges.get(at) is some(range) and range.first <= instruction
}

pub type Kind = ordinary | helper | bulk

pub type Routines { helpers: InstructionSet, bulk: InstructionSet }

pub fn Routines.new(helpers: [InstructionRange] = [], bulk: [InstructionRange] = []) -> Routines {
  // An instruction that's named both ways is bulk.
  claim every it: u64 {
    (result.kind_of(it) is :bulk) == is_named(it, bulk)
      and (result.kind_of(it) is :ordinary) == not (is_named(it, helpers) or is_named(it, bulk))
  }

  Routines { helpers: InstructionSet(helpers), bulk: InstructionSet(bulk) }
}

pub fn Routines.kind_of(self, instruction: u64) -> Kind {
  if @bulk.has(instruction) {
    :bulk
  } else if @helpers.has(instruction) {
    :helper
  } else {
    :ordinary
  }
}

test "a set has the instructions of its ranges, however they overlap" (ends: [(u8, u8)]) {
  ranges = ends.map(((a, b)) => InstructionRange { first: min(a, b), last: max(a, b) })
  set = InstructionSet(ranges)
  for instruction in 0..=256 {
    expect set.has(u64(instruction)) == ends.any(((a, b)) => min(a, b) <= instruction <= max(a, b))
  }
}
