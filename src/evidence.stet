// Looks up each access in a finished layout. That gives each field its evidence, and it also checks
// the inference, since an access that fits no field stops the program.
import ./layout { Layout, Member }
import ./recorder { Accessor }

// How often an accessor used a field.
pub data Credit { accessor: Size, count: Int }

pub data Evidence { credits: List<Credit> = [] }

// Returns the evidence for each of the layout's fields.
pub fn gather(found: Layout, accessors: [Accessor]) -> List<Evidence> {
  var evidence = List.filled(found.fields.size, Evidence {}), fits = List<Size>()
  for id, accessor in accessors {
    for hit in accessor.hits {
      fits.clear()
      find_in_record(found.members, hit.offset, accessor.width, edit fits)
      fits.retain(field => found.fields[field].has_accessor(id))
      if fits.is_empty() { panic("an access fits no field of the inferred type") }
      for field in fits { evidence[field].add(id, hit.count) }
    }
  }

  evidence
}

fn Evidence.add(edit self, accessor: Size, count: Int) {
  if edit @credits.last() is some(last) and last.accessor == accessor {
    last.count += count
  } else {
    @credits.push(Credit { accessor, count })
  }
}

fn find_in_record(members: [Member], offset: Int, width: Int, edit fits: List<Size>) {
  at = members.partition_point(member => member.end() <= offset)
  if members.get(at) is some(member) { find(member, offset - member.offset, width, edit fits) }
}

// Adds each field that's exactly `width` bytes at `offset` from the member's start.
fn find(member: Member, offset: Int, width: Int, edit fits: List<Size>) {
  if offset < 0 or offset > member.size - width { return }
  match member.shape {
    :field(field) => if width == member.size { fits.push(field) }
    :unknown => {}
    :record(members) => find_in_record(members, offset, width, edit fits)
    :union(members) => for inner in members { find(inner, offset, width, edit fits) }
  }
}
