// Makes up a C type, loops over all its fields, and expects to get the type back.
import random
import ./layout
import ./sketch { accessors_of, expect_records, inferred }

// `fields` has the width of each scalar in the declaration, and the offsets of its instances.
data Original { sketch: Text, size: Int, alignment: Int, fields: List<(Int, List<Int>)> }

fn make_scalar(edit rng: random.Rng) -> Original {
  size = 1 << rng.below(4)
  Original { sketch: "{size}", size, alignment: size, fields: [(size, [0])] }
}

fn make_array(edit rng: random.Rng, depth: Int) -> Original {
  var element = make_scalar(edit rng)
  if depth > 0 and rng.below(3) > 0 {
    element = make_record(edit rng, depth - 1)
    element.sketch = "({element.sketch})"
  }

  array_of(element, 2 + rng.below(4))
}

fn array_of(element: Original, count: Int) -> Original {
  fields = element.fields.map(((width, offsets)) => {
    (
      width,
      List.filled_by(count, i => i * element.size).flat_map(base => offsets.map(at => base + at)),
    )
  })

  Original {
    sketch: "{count}*{element.sketch}",
    size: count * element.size,
    alignment: element.alignment,
    fields,
  }
}

fn make_members(edit rng: random.Rng, count: Int, depth: Int) -> List<Original> {
  List.filled_by(count, _ => {
    if rng.below(2) == 0 { make_scalar(edit rng) } else { make_array(edit rng, depth) }
  })
}

fn make_record(edit rng: random.Rng, depth: Int) -> Original {
  count = 2 + rng.below(3)
  record_of(make_members(edit rng, count, depth))
}

// Members are aligned, as a compiler would have them.
fn record_of(members: [Original]) -> Original {
  var record = Original { sketch: "", size: 0, alignment: 1, fields: [] }
  for member in members {
    record.pad_to(member.alignment)
    for (width, offsets) in member.fields {
      record.fields.push((width, offsets.map(at => record.size + at)))
    }

    record.sketch.add(" {member.sketch}")
    record.size += member.size
    record.alignment = max(record.alignment, member.alignment)
  }

  record.pad_to(record.alignment)
  Original { ..record, sketch: record.sketch.trim() }
}

fn Original.pad_to(edit self, alignment: Int) {
  padding = @size.round_up(alignment) - @size
  if padding > 0 { @sketch.add(" ?{padding}") }
  @size += padding
}

// Gives each field an instruction of its own.
fn Original.accesses(self) -> Text {
  @fields.map(((width, offsets)) => "{width}@{offsets.map(at => "{at}").join(",")}").join(" ")
}

test "a type comes back, with arrays nested up to four deep" (seed: u64) {
  var rng = random.new(seed)
  original = make_record(edit rng, rng.below(4))
  expect inferred(original.size, original.accesses()) == original.sketch
}

// An array of three or more records, among other members. Its fields begin at `first_field`.
data Table { whole: Original, count: Int, stride: Int, first_field: Int }

fn make_table(edit rng: random.Rng, members: [Original]) -> Table {
  count = if rng.below(10) == 0 { 100 } else { 3 + rng.below(4) }
  (leading, trailing) = (rng.below(3), rng.below(3))
  (before, after) = (make_members(edit rng, leading, 0), make_members(edit rng, trailing, 0))
  element = record_of(members)
  whole = record_of(before + [array_of(element, count)] + after)
  Table { whole, count, stride: element.size, first_field: field_count(before) }
}

fn field_count(members: [Original]) -> Int { members.sum(member => member.fields.size) }

fn Table.check(self) {
  expect_records(layout.infer(@whole.size, accessors_of(@whole.accesses())), @count, @stride)
}

// Keeps one or more items from the start of each string. The first two differ in length if they
// can, or the strings would just be shorter arrays in a record that's partly looped over.
fn cut_strings(edit rng: random.Rng, offsets: [Int], count: Int) -> List<Int> {
  capacity = offsets.size / count
  var lengths = List.filled_by(count, _ => 1 + rng.below(capacity))
  if lengths[1] == lengths[0] { lengths[1] = lengths[0] % capacity + 1 }

  var kept = List<Int>()
  for i, length in lengths { kept.extend(offsets[i * capacity..][..length]) }
  kept
}

test "records stay, with no union, if two members share their instruction" (seed: u64) {
  var rng = random.new(seed)
  are_strings = each(false, true)
  for _ in 0..5 {
    other_count = 1 + rng.below(3)
    var members = make_members(edit rng, other_count, 1)
    item = make_scalar(edit rng)
    first = rng.below(members.size + 1)
    second = first + 1 + rng.below(members.size + 1 - first)
    for at in [first, second] { members.insert(at, array_of(item, 1 + rng.below(12))) }

    var made = make_table(edit rng, members), shared = List<Int>()
    for at in [second, first] {
      (_, offsets) = made.whole.fields.remove(made.first_field + field_count(members[..at]))
      shared.extend(if are_strings { cut_strings(edit rng, offsets, made.count) } else { offsets })
    }

    made.whole.fields.push((item.size, shared))
    made.check()
  }
}

type Reading = a_few | many | evenly_spaced | alike_in_each_record

fn pick(edit rng: random.Rng, items: [Int], record_count: Int, reading: Reading) -> List<Int> {
  each_record = items.size / record_count
  var picked = Set<Int>()
  match reading {
    :a_few => for _ in 0..2 + rng.below(8) { _ = picked.add(rng.below(items.size)) }
    :many => for _ in 0..items.size { _ = picked.add(rng.below(items.size)) }
    :evenly_spaced => for i in rng.below(3)..items.size by 1 + rng.below(items.size / 2) {
      _ = picked.add(i)
    }
    :alike_in_each_record => for _ in 0..3 {
      for i in rng.below(each_record)..items.size by each_record { _ = picked.add(i) }
    }
  }

  picked.map(i => items[i])
}

test "records stay, with no union, if another instruction reads some inner items" (seed: u64) {
  var rng = random.new(seed)
  reading = each(Reading.all)
  for _ in 0..3 {
    other_count = 1 + rng.below(3)
    var members = make_members(edit rng, other_count, 1)
    members.push(make_array(edit rng, 1))
    rng.shuffle(edit members)

    // The items may be in several inner arrays.
    var made = make_table(edit rng, members)
    inner = made.whole.fields[made.first_field..made.first_field + field_count(members)].filter(
      field => field.1.size > made.count
    )
    (width, chosen) = inner[rng.below(inner.size)]
    items = if rng.below(2) == 0 {
      chosen
    } else {
      inner.filter(field => field.0 == width).flat_map(field => field.1).sorted()
    }

    made.whole.fields.push((width, pick(edit rng, items, made.count, reading)))
    made.check()
  }
}
