// Reads printed declarations back as a C compiler would, working out each offset from sizes alone.
// It shares no code with the program.

// One line of code, and the comments that go with it.
pub data Line { code: Text, comments: List<Text> }

// One instance of a member that has no members. `line` is its position in its type's lines.
pub data Leaf { line: Size, offset: Int, size: Int, subscripts: List<Int> }

pub data PrintedType { name: Text, header: Text, lines: List<Line>, size: Int, leaves: List<Leaf> }

// Returns the whole output that declares these types. `link_width` is the pointer size, if they
// have a link.
pub fn c_file(types: Str, link_width: Int? = none) -> Text {
  var opening = "#include <stdint.h>\n#pragma pack(push, 1)\n"
  if link_width is some(width) {
    opening.add(
      "_Static_assert(sizeof(void *) == {width}, \"the trace's pointers have {width} bytes\");\n"
    )
  }

  "{opening}\n{types}\n\n#pragma pack(pop)\n"
}

pub fn read_types(output: Str) -> List<PrintedType> {
  pointer_size = if output.contains("sizeof(void *) == 4") { 4 } else { 8 }
  var types = List<PrintedType>()
  for paragraph in output.split_text("\n\n") {
    if not paragraph.starts_with("//") { continue }
    lines = read_lines(paragraph)
    var next = 1
    (size, leaves) = if lines[0].code.ends_with(";") {
      (0, List<Leaf>())
    } else {
      read_body(lines, edit next, pointer_size, is_union: false)
    }

    name = lines[0].code.words().list()[1].trim_suffix(";")
    types.push(PrintedType { name, header: paragraph.lines()[0], lines, size, leaves })
  }

  types
}

fn read_lines(paragraph: Str) -> List<Line> {
  var lines = List<Line>()
  for text in paragraph.lines() {
    (code, comment) = text.cut_text("// ")
    if not code.is_blank() { lines.push(Line { code: code.trim(), comments: [] }) }
    if comment is some(words) and edit lines.last() is some(last) { last.comments.push(words) }
  }

  lines
}

// Reads members up to a closing brace, and leaves `next` on that line.
fn read_body(
  lines: [Line],
  edit next: Int,
  pointer_size: Int,
  is_union: Bool,
) -> (Int, List<Leaf>) {
  var size = 0, leaves = List<Leaf>()
  while not lines[next].code.starts_with("}") {
    (member_size, inner) = read_member(lines, edit next, pointer_size)
    start = if is_union { 0 } else { size }
    for leaf in inner { leaves.push(Leaf { ..leaf, offset: start + leaf.offset }) }
    size = max(size, start + member_size)
  }

  (size, leaves)
}

fn read_member(lines: [Line], edit next: Int, pointer_size: Int) -> (Int, List<Leaf>) {
  first = lines[next].code[..]
  var size = 0, leaves = List<Leaf>()
  if first.ends_with("\{") {
    next += 1
    (size, leaves) = read_body(lines, edit next, pointer_size, is_union: first.starts_with("union"))
  } else {
    size = if first.has('*') { pointer_size } else { scalar_size(first) }
    leaves.push(Leaf { line: next, offset: 0, size, subscripts: [] })
  }

  for length in reverse subscripts_in(lines[next].code) {
    var repeated = List<Leaf>()
    for index in 0..length {
      for leaf in leaves {
        repeated.push(Leaf {
          ..leaf,
          offset: index * size + leaf.offset,
          subscripts: [index] + leaf.subscripts,
        })
      }
    }

    (size, leaves) = (size * length, repeated)
  }

  next += 1
  (size, leaves)
}

fn scalar_size(code: Str) -> Int {
  name = code.cut('_').0
  if name.strip_prefix("uint") is some(bits) {
    integer(bits) / 8
  } else {
    integer(name.trim_prefix("bytes"))
  }
}

fn subscripts_in(text: Str) -> List<Int> {
  text.split('[').list()[1..].map(part => integer(part.cut(']').0))
}

fn integer(digits: Str) -> Int { digits.to_int() else panic("expected a number") }

// Returns the instructions that are listed after "by", or nothing if there's no such list.
fn listed_in(text: Str) -> List<Text> {
  list = text.cut_text(" by ").1 else return []
  list.split(',').map(item => copy item.trim())
}

pub fn PrintedType.has_object(self, object: Int) -> Bool { listed_in(@header).has("0x{object}") }

// Returns a field's evidence for one verb, such as "2 loads by 0x1, 0x2".
pub fn Line.uses(self, verb: Str) -> Str? {
  (try @comments.first()).split(';').first_where(part => part.contains(verb))?.trim()
}

pub fn Line.credits(self, verb: Str, instruction: Str) -> Bool {
  listed_in(@uses(verb) else "").has(instruction)
}

pub fn Line.unknown_mark(self) -> Text? {
  @comments.first_where(comment => comment.starts_with("unknown in"))
}

// Returns the leaves of each union's alternatives, with offsets from the start of that union.
pub fn PrintedType.unions(self, pointer_size: Int) -> List<List<List<Leaf>>> {
  var unions = List<List<List<Leaf>>>()
  for start, line in @lines {
    if line.code != "union \{" { continue }
    var alternatives = List<List<Leaf>>(), next = start + 1
    while not @lines[next].code.starts_with("}") {
      alternatives.push(read_member(@lines, edit next, pointer_size).1)
    }

    unions.push(alternatives)
  }

  unions
}

pub fn PrintedType.is_unknown(self, leaf: Leaf) -> Bool {
  line = @lines[leaf.line]
  if line.code.contains("unknown_") { return true }
  mark = line.unknown_mark() else return false
  (mark.cut(':').1 else "").split(',').any(range => {
    (first, last) = range.cut_text(" to ")
    subscripts_in(first) <= leaf.subscripts <= subscripts_in(last else first)
  })
}

test "the reader lays out arrays, unions and records" {
  [printed] = read_types("""
    // header
    struct type_1 \{
      union \{
        uint16_t array_0[2];  // 1 load by 0x1
                              // unknown in 1 of 4 elements: [1][0]
        bytes3_t field_0;
      } array_0[2];
      void *link_8;
    };
    """)
    else panic("expected one type")
  expect printed.name == "type_1" and printed.size == 16
  expect printed.leaves.map(leaf => (leaf.offset, leaf.size))
    == [(0, 2), (2, 2), (0, 3), (4, 2), (6, 2), (4, 3), (8, 8)]
  expect printed.leaves.filter(leaf => printed.is_unknown(leaf)).map(leaf => leaf.offset) == [4]
}
