// Looks up each access in a finished layout. That gives each field its evidence, and it also checks
// the inference, since an access that fits no field stops the program.
import ./frame { Span }
import ./layout { Layout, Member }
import ./access_log { Accessor }

// How often an accessor used a field.
pub data Credit { accessor: Size, count: Int }

// Inside arrays, a field has many instances. They're numbered in the order of their addresses.
// `seen` has those that were accessed, in no order.
pub data Evidence { credits: List<Credit> = [], seen: List<Span> = [] }

// One instance of a field.
type Fit { field: Size, instance: Int }

// Says whether a member has a field of exactly `width` bytes at `offset` from its start.
pub spec fn has_field(member: Member, offset: Int, width: Int) -> Bool {
  0 <= offset and offset + width <= member.size and match member.shape {
    :field(_) => width == member.size
    :unknown => false
    :record(members) => any inner in members { has_field(inner, offset - inner.offset, width) }
    :union(members) => any inner in members { has_field(inner, offset, width) }
    :array(_, element) => element.size > 0 and has_field(element, offset % element.size, width)
  }
}

pub spec fn record_has_field(members: [Member], offset: Int, width: Int) -> Bool {
  any member in members { has_field(member, offset - member.offset, width) }
}

// Returns the evidence for each of the layout's fields.
pub fn gather(found: Layout, accessors: [Accessor]) -> List<Evidence> {
  claim every accessor in accessors {
    every hit in accessor.hits { record_has_field(found.members, hit.offset, accessor.width) }
  }

  var evidence = List.filled(found.fields.size, Evidence {}), fits = List<Fit>()
  for id, accessor in accessors {
    for hit in accessor.hits {
      fits.clear()
      find_in_record(found.members, hit.offset, accessor.width, 0, edit fits)
      fits.retain(fit => found.fields[fit.field].has_accessor(id))
      if fits.is_empty() { panic("an access fits no field of the inferred type") }
      for fit in fits { evidence[fit.field].add(id, hit.count, fit.instance) }
    }
  }

  evidence
}

// Returns the runs of instances that nothing accessed, in order.
pub fn Evidence.unseen(self, instance_count: Int) -> List<Span> {
  var unseen = List<Span>(), next = 0
  for span in @seen.sorted_by(span => span.start) {
    if span.start > next { unseen.push(Span { start: next, end: span.start }) }
    next = max(next, span.end)
  }

  if next < instance_count { unseen.push(Span { start: next, end: instance_count }) }
  unseen
}

fn Evidence.add(edit self, accessor: Size, count: Int, instance: Int) {
  if edit @credits.last() is some(last) and last.accessor == accessor {
    last.count += count
  } else {
    @credits.push(Credit { accessor, count })
  }

  if edit @seen.last() is some(last) and last.end == instance {
    last.end += 1
  } else {
    @seen.push(Span { start: instance, end: instance + 1 })
  }
}

fn find_in_record(members: [Member], offset: Int, width: Int, instance: Int, edit fits: List<Fit>) {
  claim fits.size == (old fits).size or record_has_field(members, offset, width)

  member = members.get(members.partition_point(member => member.end() <= offset)) else return
  find(member, offset - member.offset, width, instance, edit fits)
}

// Adds each field that's exactly `width` bytes at `offset` from the member's start.
fn find(member: Member, offset: Int, width: Int, instance: Int, edit fits: List<Fit>) {
  claim fits.size == (old fits).size or has_field(member, offset, width)

  if offset < 0 or offset > member.size - width { return }
  match member.shape {
    :field(field) => if width == member.size { fits.push(Fit { field, instance }) }
    :unknown => {}
    :record(members) => find_in_record(members, offset, width, instance, edit fits)
    :union(members) => for inner in members { find(inner, offset, width, instance, edit fits) }
    :array(count, element) => {
      index = offset / element.size
      find(element, offset - index * element.size, width, instance * count + index, edit fits)
    }
  }
}
