// Looks up each access in a finished layout. That gives each field its evidence, and it also checks
// the inference, since an access that fits no field stops the program.
import ./frame { Span }
import ./instances { Instance, is_among }
import ./layout { Layout, all_add_up }
import ./access_log { Accessor }
import ./tally { Hit }

// How often an accessor used a field.
pub data Credit { accessor: Size, count: Int }

// `unseen` has the runs of a field's instances that nothing accessed, in order.
pub data Evidence { credits: List<Credit>, instance_count: Int, unseen: List<Span> }

// `seen` has the runs of instances that were accessed, in no order.
type Usage { credits: List<Credit> = [], seen: List<Span> = [] }

spec fn all_fit(found: Layout, hits: [Hit], width: Int) -> Bool {
  every hit in hits {
    any instance: Instance { is_among(found.members, 0, instance, hit.offset, width) }
  }
}

// Returns the evidence for each of the layout's fields.
pub fn gather(found: Layout, accessors: [Accessor]) -> List<Evidence> {
  proved require all_add_up(found.members)
  claim every accessor in accessors { all_fit(found, accessor.hits, accessor.width) }

  var usages = List.filled(found.fields.size, Usage {}), fits = List<Instance>()
  for id, accessor in accessors {
    invariant every done in accessors[..id] { all_fit(found, done.hits, done.width) }

    for at, hit in accessor.hits {
      invariant all_fit(found, accessor.hits[..at], accessor.width)

      fits.clear()
      instances.find_in_record(found.members, 0, hit.offset, accessor.width, edit fits)
      fits.retain(fit => found.fields[fit.field].has_accessor(id))
      if fits.is_empty() { panic("an access fits no field of the inferred type") }
      prove is_among(found.members, 0, fits[0], hit.offset, accessor.width)
      for fit in fits { usages[fit.field].add(id, hit.count, fit.number) }
    }
  }

  totals = instances.count_all(found)
  var evidence = List<Evidence>()
  for field, usage in take usages {
    instance_count = totals[field] else panic("a field isn't declared")
    unseen = gaps(take usage.seen, instance_count)
    evidence.push(Evidence { credits: take usage.credits, instance_count, unseen })
  }

  evidence
}

// Returns the runs of `0..total` that none of these spans has, in order.
fn gaps(take spans: List<Span>, total: Int) -> List<Span> {
  spans.sort_by_int(span => span.start)

  var found = List<Span>(), next = 0
  for span in spans {
    if span.start > next { found.push(Span { start: next, end: span.start }) }
    next = max(next, span.end)
  }

  if next < total { found.push(Span { start: next, end: total }) }
  found
}

fn Usage.add(edit self, accessor: Size, count: Int, instance: Int) {
  if edit @credits.last() is some(last) and last.accessor == accessor {
    last.count += count
  } else {
    @credits.push(Credit { accessor, count })
  }

  if edit @seen.last() is some(last) and last.end == instance {
    last.end += 1
  } else {
    @seen.push(Span { start: instance, end: instance + 1 })
  }
}
