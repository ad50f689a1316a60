// Checks the rules in NOTES.md against the printed text, for generated traces.
import ./printed { Leaf, PrintedType, listed_in, output_for, read_types }

type Object = Int where 0 <= it < 3
type Instruction = Int where 0 <= it < 8
type Offset = Int where 0 <= it < 96
type Stride = Int where 1 <= it <= 6
type Count = Int where 1 <= it <= 6
type Slack = Int where 0 <= it <= 9

table Bytes | width: Int {
  one       | 1
  two       | 2
  three     | 3
  four      | 4
  eight     | 8
  sixteen   | 16
}

type Value = absent | null | number | start_of(Object) | middle_of(Object)

// Two nested loops of accesses. Their strides are multiples of the width.
data Loop {
  instruction: Instruction,
  object: Object,
  is_store: Bool,
  bytes: Bytes,
  start: Offset,
  is_aligned: Bool,
  outer: (Stride, Count),
  inner: (Stride, Count),
  value: Value,
}

data Use { instruction: Text, object: Int, verb: Text, offset: Int, width: Int, value: Value }

// Each object has a site of its own, which is its number.
data Run { sizes: List<Int>, uses: List<Use> }

type Loops = List<Loop> where it.size <= 10

fn run_of(loops: [Loop], slack: Int) -> Run {
  var run = Run { sizes: [2 + slack, 2, 2], uses: [] }
  for each in loops {
    width = each.bytes.width
    start = if each.is_aligned { each.start / width * width } else { each.start }
    row_size = width * (each.inner.0 * each.inner.1 + each.outer.0 - 1)
    for row in 0..each.outer.1 {
      for column in 0..each.inner.1 {
        offset = start + row * row_size + column * each.inner.0 * width
        if offset > 400 { continue }
        run.sizes[each.object] = max(run.sizes[each.object], offset + width + slack)
        run.uses.push(Use {
          instruction: "0x{each.instruction}",
          object: each.object,
          verb: if each.is_store { "store" } else { "load" },
          offset,
          width,
          value: if width == 8 { each.value } else { :absent },
        })
      }
    }
  }

  run
}

fn base_of(object: Int) -> Int { 1000 * (object + 1) }

fn Run.lines(self) -> List<Text> {
  allocations = List.filled_by(3, object => "alloc {object} {base_of(object)} {@sizes[object]}")
  allocations + @uses.map(use => {
    value: Text = match use.value {
      :absent => ""
      :null => "0"
      :number => "42"
      :start_of(target) => "{base_of(target)}"
      :middle_of(target) => "{base_of(target) + 1}"
    }

    "{use.verb} {use.instruction} {base_of(use.object) + use.offset} {use.width} {value}"
  })
}

fn PrintedType.has_object(self, object: Int) -> Bool { listed_in(@header).has("0x{object}") }

fn is_credited(printed: PrintedType, line: Size, use: Use) -> Bool {
  listed_in(printed.lines[line].uses(use.verb) else "").has(use.instruction)
}

fn fits(printed: PrintedType, leaf: Leaf, use: Use) -> Bool {
  leaf.offset == use.offset and leaf.size == use.width and is_credited(printed, leaf.line, use)
}

test "every access fits a field, and all else is marked unknown" (loops: Loops, slack: Slack) {
  run = run_of(loops, slack)
  types = read_types(output_for(run.lines()))
  for object in 0..3 {
    expect types.count(printed => printed.has_object(object)) == 1
  }

  for printed in types {
    objects = [0, 1, 2].filter(object => printed.has_object(object))
    expect printed.size == objects.map(object => run.sizes[object]).max()

    uses = run.uses.filter(use => objects.has(use.object))
    for use in uses { expect printed.leaves.any(leaf => fits(printed, leaf, use)) }
    for leaf in printed.leaves {
      expect printed.is_unknown(leaf) == not uses.any(use => fits(printed, leaf, use))
    }

    // An instruction never shows up in two types.
    instructions = Set.of(uses.map(use => use.instruction))
    expect run.uses.count(use => instructions.has(use.instruction)) == uses.size
  }
}

test "a field's counts are those of the accesses that fit it" (loops: Loops) {
  run = run_of(loops, 0)
  for printed in read_types(output_for(run.lines())) {
    for line, leaves in printed.leaves.group_by(leaf => leaf.line) {
      for verb in ["load", "store"] {
        count =
          run.uses.count(use => use.verb == verb and leaves.any(leaf => fits(printed, leaf, use)))
        expect (printed.lines[line].uses(verb) else "0 ").starts_with("{count} ")
      }
    }
  }
}

// Returns the other object that a use pointed into.
fn Use.target(self) -> Int? {
  match @value {
    :start_of(target) | :middle_of(target) if target != @object => target
    else => none
  }
}

test "a field is a link exactly when its instructions moved pointers, and no numbers" (
  loops: Loops,
) {
  run = run_of(loops.map(each => Loop { ..each, bytes: :eight }), 0)
  types = read_types(output_for(run.lines()))
  for printed in types {
    for line, _ in printed.leaves.group_by(leaf => leaf.line) {
      code = printed.lines[line].code
      uses = run.uses.filter(use => is_credited(printed, line, use))
      for _, same in uses.group_by(use => (use.instruction, use.verb)) {
        if same.any(use => use.value is :number) {
          expect not code.has('*')
        } else if same.any(use => use.target() is not none) {
          expect code.has('*')
        }
      }

      pointers = uses.filter(use => use.target() is not none)
      if code.has('*') { expect not pointers.is_empty() }
      if types.first_where(other => code.starts_with("struct {other.name} *")) is some(pointee) {
        expect pointers.all(use => use.value is :start_of(target) and pointee.has_object(target))
      }
    }
  }
}

test "copies and fills change only comments" (
  loops: Loops,
  copies: [(Object, Offset, Object, Offset, Offset, u8)],
) {
  run = run_of(loops, 0)
  var lines = run.lines()
  for (to, to_offset, from, from_offset, most, position) in copies {
    size = min(most, min(run.sizes[to] - to_offset, run.sizes[from] - from_offset))
    if size < 0 { continue }
    at = 3 + position % (lines.size - 2)
    lines.insert(at, "copy 1 {base_of(to) + to_offset} {base_of(from) + from_offset} {size}")
    lines.insert(at, "fill 2 {base_of(from) + from_offset} {size}")
  }

  expect read_types(output_for(lines)).map(printed => printed.lines)
    == read_types(output_for(run.lines())).map(printed => printed.lines)
}
