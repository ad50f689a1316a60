// A short notation for accesses and layouts, for tests.
import ./layout { Layout, Member }
import ./access_log { Accessor }
import ./tally { Hit }

// "4@0,8 2@4" is one instruction that loads 4 bytes at 0 and at 8, and another that loads 2 at 4.
// "0..16/4" stands for 0,4,8,12.
pub fn accessors_of(text: Str) -> List<Accessor> {
  var accessors = List<Accessor>()
  for word in text.words() {
    (width, some(places)) = word.cut('@') else panic("expected WIDTH@OFFSETS")
    hits = offsets_of(places).sorted().map(offset => Hit { offset, count: 1 })
    accessors.push(Accessor {
      instruction: u64(accessors.size),
      is_store: false,
      width: number(width),
      hits,
    })
  }

  accessors
}

pub fn offsets_of(text: Str) -> List<Size> {
  var offsets = List<Size>()
  for part in text.split(',') {
    match part.replace("..", "/").split('/').map(digits => number(digits)) {
      [from, to, step] => for offset in from..to by step { offsets.push(offset) }
      [offset] => offsets.push(offset)
      else => panic("expected OFFSET or FROM..TO/STEP")
    }
  }

  offsets
}

fn number(digits: Str) -> Int { digits.to_int() else panic("expected a number") }

// A field is its width, "?3" is 3 unknown bytes, "(a b)" is a record, "<a|b>" is a union, and
// "3*a" is an array.
pub fn sketch(found: Layout) -> Text {
  found.members.map(member => sketch_member(member)).join(" ")
}

fn sketch_member(member: Member) -> Text {
  match member.shape {
    :field(_) => "{member.size}"
    :array(count, element) => "{count}*{sketch_member(element)}"
    :unknown => "?{member.size}"
    :record(members) => "({members.map(inner => sketch_member(inner)).join(" ")})"
    :union(members) => "<{members.map(inner => sketch_member(inner)).join("|")}>"
  }
}

// Returns the sketch of the layout that's inferred for these accesses.
pub fn inferred(size: Size, accesses: Str) -> Text {
  sketch(layout.infer(size, accessors_of(accesses)))
}

// Expects a layout to have this array among its members, and no union at any depth.
pub fn expect_records(found: Layout, count: Int, stride: Int) {
  expect not sketch(found).has('<')
  expect found.members.any(member => {
    member.shape is :array(length, element) and length == count and element.size == stride
  })
}
