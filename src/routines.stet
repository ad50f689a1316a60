// The shared routines that the user has named, by the ranges of their instructions.
import ./trace

// Both ends are included.
pub data InstructionRange { first: u64, last: u64 } where first <= last

pub InstructionRange is Shown {
  fn text(self) -> Text { "0x{@first.hex(1)}-0x{@last.hex(1)}" }
}

pub InstructionRange is FromText {
  misfit = "has to be an instruction, or FIRST-LAST with the lower one first"

  fn read(text: Str) -> InstructionRange? {
    (before, after) = text.cut('-')
    first = trace.parse_number(before) catch _ { return none }
    last = trace.parse_number(after else before) catch _ { return none }
    if first <= last { InstructionRange { first, last } } else { none }
  }
}

// Each load and store is looked up here, and a script may name thousands of ranges. So they're in
// order of both their ends, for a binary search.
type InstructionSet { ranges: List<InstructionRange> }

fn InstructionSet.new(named: [InstructionRange]) -> InstructionSet {
  var ranges = List<InstructionRange>()
  for range in named.sorted_by(each => each.first) {
    if ranges.last() is some(previous) and range.last <= previous.last { continue }
    ranges.push(range)
  }

  InstructionSet { ranges }
}

fn InstructionSet.has(self, instruction: u64) -> Bool {
  at = @ranges.partition_point(range => range.last < instruction)
  @ranges.get(at) is some(range) and range.first <= instruction
}

pub type Kind = ordinary | helper | bulk

pub type Routines { helpers: InstructionSet, bulk: InstructionSet }

pub fn Routines.new(helpers: [InstructionRange] = [], bulk: [InstructionRange] = []) -> Routines {
  Routines { helpers: InstructionSet(helpers), bulk: InstructionSet(bulk) }
}

pub fn Routines.kind_of(self, instruction: u64) -> Kind {
  if @bulk.has(instruction) {
    :bulk
  } else if @helpers.has(instruction) {
    :helper
  } else {
    :ordinary
  }
}

test "a set has the instructions of its ranges, however they overlap" (ends: [(u8, u8)]) {
  ranges = ends.map(((a, b)) => InstructionRange { first: min(a, b), last: max(a, b) })
  set = InstructionSet(ranges)
  for instruction in 0..=256 {
    expect set.has(u64(instruction)) == ends.any(((a, b)) => min(a, b) <= instruction <= max(a, b))
  }
}
