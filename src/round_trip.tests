// Makes up a C type, loops over all its fields, and expects to get the type back.
import random
import ./sketch { inferred }

// `fields` has the width of each scalar in the declaration, and the offsets of its instances.
data Original { sketch: Text, size: Int, alignment: Int, fields: List<(Int, List<Int>)> }

fn make_scalar(edit rng: random.Rng) -> Original {
  size = 1 << rng.below(4)
  Original { sketch: "{size}", size, alignment: size, fields: [(size, [0])] }
}

fn make_array(edit rng: random.Rng, depth: Int) -> Original {
  var element = make_scalar(edit rng)
  if depth > 0 and rng.below(3) > 0 {
    element = make_record(edit rng, depth - 1)
    element.sketch = "({element.sketch})"
  }

  count = 2 + rng.below(4)
  fields = element.fields.map(((width, offsets)) => {
    (
      width,
      List.filled_by(count, i => i * element.size).flat_map(base => offsets.map(at => base + at)),
    )
  })

  Original {
    sketch: "{count}*{element.sketch}",
    size: count * element.size,
    alignment: element.alignment,
    fields,
  }
}

// Members are aligned, as a compiler would have them.
fn make_record(edit rng: random.Rng, depth: Int) -> Original {
  var record = Original { sketch: "", size: 0, alignment: 1, fields: [] }
  for _ in 0..2 + rng.below(3) {
    member = if rng.below(2) == 0 { make_scalar(edit rng) } else { make_array(edit rng, depth) }
    record.pad_to(member.alignment)
    for (width, offsets) in member.fields {
      record.fields.push((width, offsets.map(at => record.size + at)))
    }

    record.sketch.add(" {member.sketch}")
    record.size += member.size
    record.alignment = max(record.alignment, member.alignment)
  }

  record.pad_to(record.alignment)
  Original { ..record, sketch: record.sketch.trim() }
}

fn Original.pad_to(edit self, alignment: Int) {
  padding = @size.round_up(alignment) - @size
  if padding > 0 { @sketch.add(" ?{padding}") }
  @size += padding
}

test "a type comes back, with arrays nested up to four deep" (seed: u64) {
  var rng = random.new(seed)
  original = make_record(edit rng, rng.below(4))
  accesses =
    original.fields.map(((width, offsets)) => "{width}@{offsets.map(at => "{at}").join(",")}")
  expect inferred(original.size, accesses.join(" ")) == original.sketch
}
