// Says where the fields of a layout are. Inside arrays, a field has many instances, which are
// numbered in the order of their addresses.
part instance_lemmas

import ./layout { Layout, Member, adds_up, all_add_up, end_of, is_gapless }
import ./trace { Width }

pub data Instance { field: Size, number: Int }

// Says whether this instance is exactly the `width` bytes at `offset` from the member's start.
// `outer` is the number of the member's own instance.
pub spec fn is_at(member: Member, outer: Int, instance: Instance, offset: Int, width: Int) -> Bool {
  0 <= offset and offset + width <= member.size and match member.shape {
    :field(field) => width == member.size and instance.field == field and instance.number == outer
    :unknown => false
    :record(members) | :union(members) => any inner in members {
      is_at(inner, outer, instance, offset - inner.offset, width)
    }
    :array(count, element) => element.size > 0
      and offset / element.size < count
      and is_at(
        element,
        outer * count + offset / element.size,
        instance,
        offset % element.size,
        width,
      )
  }
}

pub spec fn is_among(
  members: [Member],
  outer: Int,
  instance: Instance,
  offset: Int,
  width: Int,
) -> Bool {
  any member in members {
    is_at(member, outer, instance, offset - member.offset, width)
  }
}

// Says whether these bytes are an instance of one of this accessor's fields.
pub spec fn fits(
  found: Layout,
  accessor: Size,
  instance: Instance,
  offset: Int,
  width: Int,
) -> Bool {
  is_among(found.members, 0, instance, offset, width)
    and found.fields.get(instance.field) is some(field)
    and field.accessors.has(accessor)
}

// Sets `fitting` to the instances of this accessor's fields that are exactly these bytes. There may
// be several in a union. It stops the program if there are none.
pub fn find_fitting(
  found: Layout,
  accessor: Size,
  offset: Size,
  width: Width,
  edit fitting: List<Instance>,
) {
  proved require found.is_packed()
  claim fitting.size > 0
  claim every instance: Instance {
    fitting.has(instance) == fits(found, accessor, instance, offset, width)
  }

  fitting.clear()
  find_in_record(found.members, 0, offset, width, edit fitting)
  fitting.retain(fit => found.fields[fit.field].has_accessor(accessor))
  if fitting.is_empty() { panic("an access fits no field of the inferred type") }
}

// Adds each instance that's exactly `width` bytes at `offset` in a record.
fn find_in_record(
  members: [Member],
  outer: Int,
  offset: Int,
  width: Width,
  edit found: List<Instance>,
) {
  proved require is_gapless(members, end_of(members, members.size)) and all_add_up(members)
  claim every instance: Instance {
    found.has(instance)
      == ((old found).has(instance) or is_among(members, outer, instance, offset, width))
  }

  // A record's members are in order, so a binary search misses none.
  proof are_in_order(members, members.size)
  member = members.get(members.partition_point(member => member.end() <= offset)) else return
  find(member, outer, offset - member.offset, width, edit found)
}

fn find(member: Member, outer: Int, offset: Int, width: Width, edit found: List<Instance>) {
  proved require adds_up(member)
  claim every instance: Instance {
    found.has(instance)
      == ((old found).has(instance) or is_at(member, outer, instance, offset, width))
  }

  if offset < 0 or offset > member.size - width { return }
  match member.shape {
    :field(field) => if width == member.size { found.push(Instance { field, number: outer }) }
    :unknown => {}
    :record(members) => find_in_record(members, outer, offset, width, edit found)
    :union(members) => for inner in members { find(inner, outer, offset, width, edit found) }
    :array(count, element) => {
      index = offset / element.size
      find(element, outer * count + index, offset - index * element.size, width, edit found)
    }
  }
}

// Returns how many instances each field has. It stops the program if a field is declared twice,
// since an access to one declaration would then vouch for the other.
pub fn count_all(found: Layout) -> List<Int?> {
  claim result.size == found.fields.size and are_distinct(found.members)
  claim every instance: Instance {
    every offset: Size {
      every width: Size {
        if is_among(found.members, 0, instance, offset, width) {
          result.get(instance.field) is some(some(total)) and 0 <= instance.number < total
        }
      }
    }
  }

  var totals = List<Int?>.filled(found.fields.size, none)
  count_in_all(found.members, 1, edit totals)
  prove every instance: Instance {
    every offset: Size {
      every width: Size {
        if is_among(found.members, 0, instance, offset, width) {
          totals.get(instance.field) is some(some(total)) and 0 <= instance.number < total
        }
      }
    }
  } by {
    number_is_in_range(found.members, 1, totals, 0, instance, offset, width)
  }

  totals
}

spec fn declares(member: Member, field: Size) -> Bool {
  match member.shape {
    :field(own) => own == field
    :unknown => false
    :record(members) | :union(members) => any inner in members { declares(inner, field) }
    :array(_, element) => declares(element, field)
  }
}

// Says whether each field is declared at most once.
pub spec fn are_distinct(members: [Member]) -> Bool {
  (every member in members { is_distinct(member) }) and every j in 0..members.size {
    every i in 0..j {
      every field: Size {
        not (declares(members[i], field) and declares(members[j], field))
      }
    }
  }
}

spec fn is_distinct(member: Member) -> Bool {
  match member.shape {
    :field(_) | :unknown => true
    :record(members) | :union(members) => are_distinct(members)
    :array(_, element) => is_distinct(element)
  }
}

// Says whether `totals` is right for the fields of a member that has `total` instances itself.
spec fn is_counted(member: Member, total: Int, totals: [Int?]) -> Bool {
  match member.shape {
    :field(field) => totals.get(field) is some(some(own)) and own == total
    :unknown => true
    :record(members) | :union(members) => every inner in members {
      is_counted(inner, total, totals)
    }
    :array(count, element) => is_counted(element, total * count, totals)
  }
}

fn count_in_all(members: [Member], total: Int, edit totals: List<Int?>) {
  claim totals.size == old totals.size and are_distinct(members)
  claim every member in members { is_counted(member, total, totals) }
  claim every field, before in old totals {
    if any member in members { declares(member, field) } {
      before is none and totals[field] is not none
    } else {
      totals[field] == before
    }
  }

  claim every member in members {
    every field: Size {
      if declares(member, field) { field < totals.size }
    }
  }

  for at, member in members {
    // Only the fields that have been passed are newly counted, which is why none can come twice.
    invariant every field, before in old totals {
      if any done in members[..at] { declares(done, field) } {
        before is none and totals[field] is not none
      } else {
        totals[field] == before
      }
    }

    spec earlier = totals
    count_in(member, total, edit totals)
    prove every done in members[..at] { is_counted(done, total, totals) } by {
      stays_counted(done, total, earlier, totals)
    }
  }
}

fn count_in(member: Member, total: Int, edit totals: List<Int?>) {
  claim totals.size == old totals.size and is_distinct(member) and is_counted(member, total, totals)
  claim every field, before in old totals {
    if declares(member, field) {
      before is none and totals[field] is not none
    } else {
      totals[field] == before
    }
  }

  claim every field: Size {
    if declares(member, field) { field < totals.size }
  }

  match member.shape {
    :field(field) => {
      if totals[field] is not none { panic("a field is declared twice") }
      totals[field] = total
    }
    :unknown => {}
    :record(members) | :union(members) => count_in_all(members, total, edit totals)
    :array(count, element) => count_in(element, total * count, edit totals)
  }
}
