// Writes the inferred types as C declarations, with their evidence in comments, or else the report
// of joins.
import ./access_log { Group }
import ./bulk { BulkUse, Role }
import ./evidence { Evidence }
import ./joins { Join }
import ./layout { Member }
import ./links { Meaning, Pointers }
import ./recorder { Recording }

// How many items of a list a comment shows, unless the user asks for them all.
const max_listed = 6

const comment_column = 36

const ending = "\n#pragma pack(pop)\n"

// A type's declaration. `link_width` is none if it has no links.
type Declaration { text: Text, link_width: Int? = none }

pub fn write(recording: Recording, is_full: Bool) -> Text {
  spec declared = declare_all(recording.groups, is_full)

  // Bulk uses affect only their own comments. The rest is made from the groups alone.
  claim result.bytes
    == preamble(recording.groups, declared).bytes
      + range_list(0, recording.groups.size)
        .flat_map(id => section(recording, declared, id, is_full).bytes)
      + ending.bytes

  declarations = declare_all(recording.groups, is_full)
  var out = preamble(recording.groups, declarations)
  spec start = out.bytes
  for id in 0..recording.groups.size {
    invariant out.bytes
      == start
        + range_list(0, id).flat_map(each => section(recording, declarations, each, is_full).bytes)

    out.add(section(recording, declarations, id, is_full))
  }

  out.add(ending)
  out
}

pub fn write_joins(found: [Join], is_full: Bool) -> Text {
  var out = ""
  for join in found {
    sites = list(join.sites, is_full, each => {
      "{describe_sizes(each.min_size, each.max_size)} from 0x{each.site.hex(1)}"
    })

    out.add("0x{join.instruction.hex(1)} in {type_name(join.group)}: {sites}\n")
  }

  out
}

fn declare_all(groups: [Group], is_full: Bool) -> List<Declaration> {
  List.filled_by(groups.size, id => declaration(id, groups[id], is_full))
}

fn section(recording: Recording, declarations: [Declaration], id: Size, is_full: Bool) -> Text {
  claim result
    == heading(recording.groups[id], is_full)
      + bulk_comments(recording.bulk_uses[id], is_full)
      + declarations[id].text

  heading(recording.groups[id], is_full)
    + bulk_comments(recording.bulk_uses[id], is_full)
    + declarations[id].text
}

fn preamble(groups: [Group], declarations: [Declaration]) -> Text {
  var out = "#include <stdint.h>\n#pragma pack(push, 1)\n"
  for width in odd_widths(groups) {
    out.add("typedef struct \{ uint8_t bytes[{width}]; } {scalar_type(width)};\n")
  }

  if declarations.filter_map(each => each.link_width).first() is some(width) {
    out.add(
      "_Static_assert(sizeof(void *) == {width}, \"the trace's pointers have {width} bytes\");\n"
    )
  }

  out
}

fn has_integer_type(width: Int) -> Bool { width is 1 | 2 | 4 | 8 }

fn scalar_type(width: Int) -> Text {
  if has_integer_type(width) { "uint{8 * width}_t" } else { "bytes{width}_t" }
}

// Returns the widths in use for which C has no integer.
fn odd_widths(groups: [Group]) -> List<Int> {
  var widths = Set<Int>()
  for group in groups {
    for accessor in group.accessors {
      if not has_integer_type(accessor.width) { _ = widths.add(accessor.width) }
    }
  }

  widths.keys().sorted()
}

fn type_name(group: Size) -> Text { "type_{group + 1}" }

// Returns the part of a field's declaration that comes before its name.
fn type_before_name(meaning: Meaning, width: Size) -> Text {
  // It's a pointer in C exactly when it's a link.
  claim result.ends_with("*") == meaning.is_link()

  match meaning {
    :link(group) => "struct {type_name(group)} *"
    :untyped_link => "void *"
    :unclear | :number => "{scalar_type(width)} "
  }
}

type Printer { group: read Group, evidence: List<Evidence>, is_full: Bool }

// Where a member is declared. `base` is its parent's offset from the start of the object, and
// `counts` has the lengths of the arrays around it, outermost first.
type Context { depth: Size, base: Int, counts: [Size] = [], suffix: Str = "" }

fn heading(group: Group, is_full: Bool) -> Text {
  claim result.ends_with("\n")

  Group { object_count, min_size, size, .. } = group
  sizes = describe_sizes(min_size, size)
  sites = list_addresses(group.sites.keys(), is_full)
  "\n// {object_count.with_noun("object", "objects")} of {sizes}, allocated by {sites}\n"
}

fn describe_sizes(smallest: Size, largest: Size) -> Text {
  if smallest == largest {
    largest.with_noun("byte", "bytes")
  } else {
    "{smallest.with_commas()} to {largest.with_commas()} bytes"
  }
}

fn bulk_comments(uses: [BulkUse], is_full: Bool) -> Text {
  claim is_only_comments(result.bytes)

  var out = ""
  for role in Role.all {
    if describe_bulk(uses, role, is_full) is some(comment) { out.add("// {comment}\n") }
  }

  out
}

// Says whether a text is made of whole lines that each begin a comment.
spec fn is_only_comments(text: [u8]) -> Bool {
  (text.size == 0 or text[text.size - 1] == '\n') and every i in 0..text.size {
    if i == 0 or text[i - 1] == '\n' { text[i] == '/' and text.get(i + 1) == '/' }
  }
}

type OneLine = Text where not it.bytes.has('\n')

fn declaration(id: Size, group: Group, is_full: Bool) -> Declaration {
  found = layout.infer(group.size, group.accessors)
  gathered = evidence.gather(found, group.accessors)

  // C has no empty struct.
  if found.members.is_empty() { return Declaration { text: "struct {type_name(id)};\n" } }

  printer = Printer { group, evidence: gathered, is_full }
  var out = "struct {type_name(id)} \{\n"
  for member in found.members {
    printer.write_member(edit out, member, Context { depth: 1, base: 0 })
  }

  out.add("};\n")
  Declaration { text: out, link_width: printer.link_width() }
}

fn Printer.link_width(self) -> Int? {
  link = try @evidence.first_where(field => field.meaning.is_link())
  @group.accessors[link.credits[0].accessor].width
}

fn describe_bulk(all_uses: [BulkUse], role: Role, is_full: Bool) -> OneLine? {
  uses = all_uses.filter(use => use.role == role)
  start = try uses.map(use => use.start).min()
  end = try uses.map(use => use.end).max()
  count = uses.sum(use => use.count)
  total = match role {
    :fill => count.with_noun("fill", "fills")
    :copy_in => count.with_noun("copy in", "copies in")
    :copy_out => count.with_noun("copy out", "copies out")
    :store => count.with_noun("bulk store", "bulk stores")
    :load => count.with_noun("bulk load", "bulk loads")
  }

  instructions = list_addresses(uses.map(use => use.instruction), is_full)
  "{total} within 0x{start.hex(1)}-0x{(end - 1).hex(1)} by {instructions}"
}

// Names end in the member's offset from the start of the object, in hex.
fn Printer.write_member(self, edit out: Text, member: Member, context: Context) {
  offset = context.base + member.offset
  prefix = match member.shape {
    :field(field) => if @evidence[field].meaning.is_link() { "link" } else { "field" }
    :unknown => "unknown"
    :record(_) => "record"
    :union(_) => "union"
    :array(_, _) => "array"
  }

  name = "{prefix}_{offset.hex(1)}{context.suffix}"
  @declare(edit out, name, member, Context { ..context, base: offset, suffix: "" })
}

// Here the context's base is the member's own offset.
fn Printer.declare(self, edit out: Text, name: Str, member: Member, context: Context) {
  depth = context.depth
  match member.shape {
    :field(field) => {
      var comments: List<Text> = [@uses(field)]
      if @pointers(field) is some(comment) { comments.push(comment) }
      if @unknown_instances(field, context.counts) is some(comment) { comments.push(comment) }
      code = type_before_name(@evidence[field].meaning, member.size) + name + ";"
      write_line(edit out, depth, code, comments)
    }
    :unknown => write_line(edit out, depth, "uint8_t {name}[{member.size}];", [])
    :array(count, element) => {
      @declare(edit out, "{name}[{count}]", element, Context {
        ..context,
        counts: context.counts + [count],
      })
    }
    :record(members) | :union(members) => {
      is_union = member.shape is :union(_)
      write_line(edit out, depth, if is_union { "union \{" } else { "struct \{" }, [])
      for i, inner in members {
        suffix = if is_union { "_alt{i + 1}" } else { "" }
        @write_member(edit out, inner, Context { ..context, depth: depth + 1, suffix })
      }

      each = if name.ends_with("]") { " each" } else { "" }
      write_line(edit out, depth, "} {name};", ["{member.size.with_noun("byte", "bytes")}{each}"])
    }
  }
}

// The first comment goes beside the code, and the others below that one.
fn write_line(edit out: Text, depth: Size, code: Str, comments: [Text]) {
  line = "  ".repeat(depth) + code
  if comments.is_empty() { return out.add("{line}\n") }
  for i, comment in comments {
    before = if i == 0 { line[..] } else { "" }
    out.add("{before.pad_end(max(comment_column - 1, line.size))} // {comment}\n")
  }
}

// Says which instructions stored to a field and loaded from it.
fn Printer.uses(self, field: Size) -> Text {
  var parts = List<Text>()
  for is_store in [true, false] {
    credits = @evidence[field].credits.filter(
      credit => @group.accessors[credit.accessor].is_store == is_store
    )
    if credits.is_empty() { continue }
    count = credits.sum(credit => credit.count)
    total = if is_store {
      count.with_noun("store", "stores")
    } else {
      count.with_noun("load", "loads")
    }

    instructions = credits.map(credit => @group.accessors[credit.accessor].instruction)
    parts.push("{total} by {list_addresses(instructions, @is_full)}")
  }

  parts.join("; ")
}

// Sums up the values that were moved through a field, if any of them pointed to another object.
fn Printer.pointers(self, field: Size) -> Text? {
  values = @evidence[field].values
  if values.targets.is_empty() { return none }

  targets = values.targets.entry_list().sorted_by(entry => (-entry.value.count, entry.key))
  var text = "values: {list(targets, @is_full, entry => describe_target(entry.key, entry.value))}"
  if values.nulls > 0 { text.add(", {values.nulls.with_commas()} null") }
  if values.inconclusive > 0 {
    text.add(", {values.inconclusive.with_commas()} inconclusive")
  }

  if values.numbers > 0 { text.add(", {values.numbers.with_commas()} to no object") }
  text
}

fn describe_target(group: Size, pointers: Pointers) -> Text {
  Pointers { count, reach } = pointers
  text = "{count.with_commas()} to {type_name(group)}"
  if reach.highest == 0 { return text }
  first = "{text} at 0x{reach.lowest.hex(1)}"
  if reach.lowest == reach.highest { first } else { "{first}-0x{reach.highest.hex(1)}" }
}

// Marks the elements in which nothing accessed a field, since the declaration only guesses there.
fn Printer.unknown_instances(self, field: Size, counts: [Size]) -> Text? {
  claim (result is none) == @evidence[field].unseen.is_empty()

  Evidence { instance_count, unseen, .. } = @evidence[field]
  if unseen.is_empty() { return none }

  places = list(unseen, @is_full, span => {
    first = subscripts(span.start, counts)
    if span.end - span.start == 1 { first } else { "{first} to {subscripts(span.end - 1, counts)}" }
  })

  count = unseen.sum(span => span.end - span.start)
  "unknown in {count.with_commas()} of {instance_count.with_commas()} elements: {places}"
}

fn subscripts(instance: Int, counts: [Size]) -> Text {
  var text = "", rest = instance
  for count in reverse counts {
    text.insert(0, "[{rest % count}]")
    rest /= count
  }

  text
}

fn list_addresses(addresses: [u64], is_full: Bool) -> Text {
  list(addresses.sorted(), is_full, address => "0x{address.hex(1)}")
}

fn list<T: Any>(items: [T], is_full: Bool, show: fn(T) -> Text) -> Text {
  shown = if is_full { items } else { items.first_items(max_listed) }
  text = shown.map(item => show(item)).join(", ")
  hidden = items.size - shown.size
  if hidden > 0 { "{text} and {hidden.with_commas()} more" } else { text }
}
