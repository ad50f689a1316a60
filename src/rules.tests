// Checks the rules in NOTES.md against the printed text, for generated traces.
import ./generated { Loop, Offset, Plan, Slot, Use }
import ./printed { Leaf, PrintedType, read_types }
import ./replay { output_for }

test "every access fits a field, and all else is marked unknown" (plan: Plan) {
  run = plan.run()
  types = run.printed_types()
  all_objects = List.filled_by(run.objects.size, object => object)
  for object in all_objects {
    expect types.count(printed => printed.has_object(object)) == 1
  }

  for printed in types {
    objects = all_objects.filter(object => printed.has_object(object))
    expect printed.size == objects.map(object => run.objects[object].size).max()

    uses = run.uses().filter(use => objects.has(use.object))
    for use in uses { expect printed.leaves.any(leaf => use.fits(printed, leaf)) }
    for leaf in printed.leaves {
      expect printed.is_unknown(leaf) == not uses.any(use => use.fits(printed, leaf))
    }

    // An instruction never shows up in two types.
    instructions = Set.of(uses.map(use => use.instruction))
    expect run.uses().count(use => instructions.has(use.instruction)) == uses.size
  }
}

test "a field's counts are those of the accesses that fit it" (plan: Plan) {
  run = plan.run()
  uses = run.uses()
  for printed in run.printed_types() {
    for line, leaves in printed.leaves.group_by(leaf => leaf.line) {
      for verb in ["load", "store"] {
        count = uses.count(use => use.verb == verb and leaves.any(leaf => use.fits(printed, leaf)))
        expect (printed.lines[line].uses(verb) else "0 ").starts_with("{count} ")
      }

      marked = leaves.count(leaf => printed.is_unknown(leaf))
      if printed.lines[line].unknown_mark() is some(mark) {
        expect mark.starts_with("unknown in {marked} of {leaves.size} elements: ")
      }
    }
  }
}

test "a field is a link exactly when pointers were moved through it, and no numbers" (plan: Plan) {
  run = each(plan.of_setters(), plan.of_pointers(), plan).run()
  types = run.printed_types()
  all_uses = run.uses()
  for printed in types {
    for line, leaves in printed.leaves.group_by(leaf => leaf.line) {
      code = printed.lines[line].code
      uses = all_uses.filter(use => leaves.any(leaf => use.fits(printed, leaf)))
      pointers = uses.filter(use => use.target is not none)
      expect code.has('*') == (pointers.size > 0 and not uses.any(use => use.value is :number))
      if not code.has('*') { continue }

      pointee = types.first_where(other => pointers.all(use => {
        use.value is :start_of(_) and use.target is some(target) and other.has_object(target)
      }))

      expect code.starts_with(if pointee is some(only) { "struct {only.name} *" } else { "void *" })
    }
  }
}

test "the pointer size is asserted exactly when a link is declared" (plan: Plan) {
  run = each(plan.of_setters(), plan.of_pointers()).run()
  output = output_for(run.lines(), run.pointer_size)
  expect output.contains("_Static_assert")
    == read_types(output).any(printed => printed.lines.any(line => line.code.has('*')))
}

// Returns the parts of a `values` comment, with each target's offsets left out.
fn expected_values(uses: [Use], types: [PrintedType]) -> List<Text> {
  var counts = Map<Text, Int>()
  for use in uses {
    kind: Text = match use.value {
      :absent => continue
      :null => "null"
      :number => "to no object"
      _ if use.target is some(target) =>
        "to {types.first_where(printed => printed.has_object(target))?.name else "no type"}"
      else => "inconclusive"
    }

    counts.get_or_insert(kind, 0) += 1
  }

  counts.map((kind, count) => "{count} {kind}").sorted()
}

test "a field's values are those that were moved through it" (plan: Plan) {
  run = each(plan.of_setters(), plan.of_pointers()).run()
  types = run.printed_types()
  all_uses = run.uses()
  for printed in types {
    for line, leaves in printed.leaves.group_by(leaf => leaf.line) {
      uses = all_uses.filter(use => leaves.any(leaf => use.fits(printed, leaf)))
      values = printed.lines[line].comments.filter_map(comment => comment.strip_prefix("values: "))
      expect values.size == Int(uses.any(use => use.target is not none))
      for text in values {
        parts = text.split_text(", ").map(part => copy part.cut_text(" at ").0)
        expect parts.sorted() == expected_values(uses, types)
      }
    }
  }
}

fn are_in_conflict(printed: PrintedType, a: Leaf, b: Leaf) -> Bool {
  [first, second] = [a, b].map(leaf => copy printed.lines[leaf.line].code) else panic("two leaves")
  if first.contains("unknown_") or second.contains("unknown_") { return false }
  if a.offset != b.offset or a.size != b.size {
    return a.offset < b.offset + b.size and b.offset < a.offset + a.size
  }

  first.cut_last(' ').0 != second.cut_last(' ').0
}

test "each union has alternatives that are in conflict" (plan: Plan) {
  run = each(plan.of_setters(), plan.of_pointers(), plan).run()
  for printed in run.printed_types() {
    for alternatives in printed.unions(run.pointer_size) {
      var has_conflict = false
      for i, leaves in alternatives {
        others = alternatives[..i].flat_map(other => other)
        if leaves.any(a => others.any(b => are_in_conflict(printed, a, b))) { has_conflict = true }
      }

      expect has_conflict
    }
  }
}

test "accesses that never conflict make no union" (plan: Plan) {
  loops = plan.of_pointers().loops.map(each => Loop { ..each, is_aligned: true, value: :absent })
  for printed in Plan { ..plan, loops }.run().printed_types() {
    expect printed.unions(plan.pointer_size).is_empty()
  }
}

test "copies and fills change only comments" (
  plan: Plan,
  copies: [(Slot, Offset, Slot, Offset, Offset, u8)],
) {
  run = plan.run()
  var lines = List<Text>(), live = List<Int>()
  for at, line in run.lines() {
    lines.push(line)
    match run.steps[at] {
      :alloc(object) => live.push(object)
      :free(object) => live.retain(other => other != object)
      :use(_) => {}
    }

    for (to_choice, to_offset, from_choice, from_offset, most, position) in copies {
      if Int(position) % run.steps.size != at or live.is_empty() { continue }
      to = run.objects[live[to_choice % live.size]]
      from = run.objects[live[from_choice % live.size]]
      size = min(most, min(to.size - to_offset, from.size - from_offset))
      if size < 0 { continue }
      lines.push("fill 2 {from.base + from_offset} {size}")
      lines.push("copy 1 {to.base + to_offset} {from.base + from_offset} {size}")
    }
  }

  with_copies = output_for(lines, run.pointer_size)
  expect read_types(with_copies).map(printed => printed.lines)
    == run.printed_types().map(printed => printed.lines)
  expect with_copies.lines()
      .filter(line => not (line.starts_with("// ") and line.contains(" within ")))
    == output_for(run.lines(), run.pointer_size).lines()
}
