// Checks what skipping does to generated traces, by comparing each with an edited trace.
import ./generated { Object, Offset, Plan, Run, Slot, Use }
import ./ranges { Range, RangeSet }
import ./replay { output_for }
import ./routines { Routines }

// Some addresses in a slot, which may take in all of its object, a part or none.
data Area { slot: Slot, start: Offset, extra: u8 }

type Areas = List<Area> where it.size <= 4

fn Area.range(self) -> Range {
  first = u64(1000 * (@slot + 1) + @start - 16)
  Range { first, last: first + @extra }
}

fn are_skipped(address: Int, size: Int, ranges: [Range], live: [Object]) -> Bool {
  ranges.any(range => range.first <= address and address + size - 1 <= range.last)
    and live.all(object => address + size <= object.base or object.base + object.size <= address)
}

fn Run.address_of(self, use: Use) -> Int { @objects[use.object].base + use.offset }

// Instructions 5 and 6 are helpers, and 7 is bulk.
fn Run.output(self, lines: [Text], skipped: [Range]) -> Text {
  named = Routines([Range { first: 5, last: 6 }], [Range { first: 7, last: 7 }])
  output_for(lines, @pointer_size, named, RangeSet(skipped))
}

test "deleting the skipped loads, stores and fills changes nothing" (plan: Plan, areas: Areas) {
  run = each(plan.of_pointers(), plan).run()
  ranges = areas.map(area => area.range()) + [Range { first: 9000, last: 9999 }]
  var all = List<Text>(), kept = List<Text>(), live = List<Object>()
  for at, line in run.lines() {
    all.push(line)
    kept.push(line)
    match run.steps[at] {
      :alloc(object) => live.push(run.objects[object])
      :free(object) => live.retain(other => other != run.objects[object])
      :use(use) => {
        fill = "fill {use.instruction} {run.address_of(use)} {use.width}"
        all.push(fill)
        kept.push(fill)

        // In another slot, these bytes may have been freed, or may be allocated later.
        for base in [1000, 2000, 3000, 9000] {
          if not are_skipped(base + use.offset, use.width, ranges, live) { continue }
          operands = "{use.instruction} {base + use.offset} {use.width}"
          all.extend(["{use.verb} {operands}", "fill {operands}"])
        }
      }
    }
  }

  expect run.output(all, ranges) == run.output(kept, ranges)
}

test "ranges over live objects change nothing" (plan: Plan, areas: Areas) {
  run = each(plan.of_pointers(), plan).run()
  ranges = each(areas.map(area => area.range()), [Range { first: 100, last: 9999 }])
  var lines = List<Text>()
  for at, line in run.lines() {
    lines.push(line)
    :use(use) = run.steps[at] else continue
    (address, base) = (run.address_of(use), run.objects[use.object].base)
    lines.extend(["fill 8 {address} {use.width}", "copy 9 {base} {address} {use.width}"])
  }

  expect run.output(lines, ranges) == run.output(lines, [])
}

// The plain number in a generated trace is 42, which is below all its objects.
test "a value that points into a range acts as a dangling pointer does" (plan: Plan) {
  run = each(plan.of_setters(), plan.of_pointers(), plan).run()
  (first, last) = each((42, 42), (0, 42), (42, 99))
  freed_here: List<Text> = ["alloc 99 42 1", "free 42"]
  freed_elsewhere: List<Text> = ["alloc 99 500 1", "free 500"]
  expect run.output(freed_elsewhere + run.lines(), [Range { first: u64(first), last: u64(last) }])
    == run.output(freed_here + run.lines(), [])
}

test "ranges that match nothing change nothing" (plan: Plan) {
  run = each(plan.of_pointers(), plan).run()
  ranges = [Range { first: 0, last: 41 }, Range { first: 43, last: 999 }]
  expect run.output(run.lines(), ranges) == run.output(run.lines(), [])
}
