// What follows when a layout adds up, declares each field once, and has had its instances counted.
part of instances

proof fn stays_counted(member: Member, total: Int, before: [Int?], after: [Int?]) {
  require is_counted(member, total, before), before.size == after.size
  require every field, known in before { known is none or after[field] == known }
  claim is_counted(member, total, after)

  match member.shape {
    :record(members) | :union(members) => prove every inner in members {
      is_counted(inner, total, after)
    } by {
      stays_counted(inner, total, before, after)
    }
    :array(count, element) => stays_counted(element, total * count, before, after)
    else => {}
  }
}

proof fn number_is_in_range(
  members: [Member],
  total: Int,
  totals: [Int?],
  outer: Int,
  instance: Instance,
  offset: Int,
  width: Int,
) {
  require 0 <= outer < total, every member in members { is_counted(member, total, totals) }
  require is_among(members, outer, instance, offset, width)
  claim totals.get(instance.field) is some(some(own)) and 0 <= instance.number < own

  if members.first_where(member => is_at(member, outer, instance, offset - member.offset, width))
      is some(member) {
    is_in_range(member, total, totals, outer, instance, offset - member.offset, width)
  }
}

proof fn is_in_range(
  member: Member,
  total: Int,
  totals: [Int?],
  outer: Int,
  instance: Instance,
  offset: Int,
  width: Int,
) {
  require 0 <= outer < total, is_counted(member, total, totals)
  require is_at(member, outer, instance, offset, width)
  claim totals.get(instance.field) is some(some(own)) and 0 <= instance.number < own

  match member.shape {
    :record(members) | :union(members) => prove every inner in members {
      if is_at(inner, outer, instance, offset - inner.offset, width) {
        totals.get(instance.field) is some(some(own)) and 0 <= instance.number < own
      }
    } by {
      is_in_range(inner, total, totals, outer, instance, offset - inner.offset, width)
    }
    :array(count, element) => {
      is_in_range(
        element,
        total * count,
        totals,
        outer * count + offset / element.size,
        instance,
        offset % element.size,
        width,
      )
    }
    else => {}
  }
}

// One instance of a member, and some bytes in it.
pub spec data Location { outer: Int, offset: Int, width: Int }

// No two places in a layout have the same instance.
pub proof fn has_one_place(members: [Member], instance: Instance, a: Location, b: Location) {
  require are_distinct(members)
  require is_among(members, a.outer, instance, a.offset, a.width)
  require is_among(members, b.outer, instance, b.offset, b.width)
  claim a == b

  prove every i, first in members {
    every j, second in members {
      if is_at(first, a.outer, instance, a.offset - first.offset, a.width)
          and is_at(second, b.outer, instance, b.offset - second.offset, b.width) {
        a == b
      }
    }
  } by {
    // Both members declare the field, so they're the same one.
    is_declared(first, a.outer, instance, a.offset - first.offset, a.width)
    is_declared(second, b.outer, instance, b.offset - second.offset, b.width)
    prove i == j
    has_one_place_in(
      first,
      instance,
      Location { ..a, offset: a.offset - first.offset },
      Location { ..b, offset: b.offset - first.offset },
    )
  }
}

proof fn has_one_place_in(member: Member, instance: Instance, a: Location, b: Location) {
  require is_distinct(member)
  require is_at(member, a.outer, instance, a.offset, a.width)
  require is_at(member, b.outer, instance, b.offset, b.width)
  claim a == b

  match member.shape {
    :record(members) | :union(members) => has_one_place(members, instance, a, b)
    :array(count, element) => {
      size = element.size
      has_one_place_in(
        element,
        instance,
        Location {
          outer: a.outer * count + a.offset / size,
          offset: a.offset % size,
          width: a.width,
        },
        Location {
          outer: b.outer * count + b.offset / size,
          offset: b.offset % size,
          width: b.width,
        },
      )
    }
    else => {}
  }
}

proof fn is_declared(member: Member, outer: Int, instance: Instance, offset: Int, width: Int) {
  require is_at(member, outer, instance, offset, width)
  claim declares(member, instance.field)

  match member.shape {
    :record(members) | :union(members) => prove every inner in members {
      if is_at(inner, outer, instance, offset - inner.offset, width) {
        declares(inner, instance.field)
      }
    } by {
      is_declared(inner, outer, instance, offset - inner.offset, width)
    }
    :array(count, element) => {
      is_declared(
        element,
        outer * count + offset / element.size,
        instance,
        offset % element.size,
        width,
      )
    }
    else => {}
  }
}

proof fn are_in_order(members: [Member], count: Int) {
  require 0 <= count <= members.size, is_gapless(members, end_of(members, members.size))
  claim every j in 0..count {
    every i in 0..j { members[i].offset + members[i].size <= members[j].offset }
  }

  if count > 0 { are_in_order(members, count - 1) }
}
