// Summarizes the helpers' loads and stores type by type, once the types are settled.
//
// They can't be summarized any sooner. Whether two accesses make a step depends on whether those
// between them were to the same type, and the last line of a trace can still change that.
part of access_log

spec fn LocatedAccess.stands_for(self, touch: Touch) -> Bool {
  @key == touch.key
    and @object == touch.place.object
    and @offset == touch.place.offset
    and @value == touch.value
}

pub spec fn AccessLog.differs_only_in_helpers(self, other: AccessLog) -> Bool {
  @pointer_size == other.pointer_size
    and identical(@skipped, other.skipped)
    and identical(@heap, other.heap)
    and identical(@bases_in_ranges, other.bases_in_ranges)
    and identical(@objects, other.objects)
    and identical(@same_type, other.same_type)
    and identical(@first_objects, other.first_objects)
    and identical(@accessors, other.accessors)
}

// Says whether a summary has this access, and is for the group of the object that it touched.
spec fn LocatedAccess.is_in(self, key: AccessorKey, summary: Summary, group_of: [Size]) -> Bool {
  key == @key
    and summary.tally.has(@offset, @value)
    and group_of.get(@object) is some(group)
    and group_of.get(summary.anchor) == group
}

// Says whether all that a summary has came from these accesses to its own group.
spec fn comes_from(
  accesses: [LocatedAccess],
  key: AccessorKey,
  summary: Summary,
  group_of: [Size],
) -> Bool {
  every offset: Size {
    every value: Value {
      if summary.tally.has(offset, value) {
        any kept in accesses {
          kept.key == key
            and kept.offset == offset
            and kept.value == value
            and group_of.get(kept.object) is some(group)
            and group_of.get(summary.anchor) == group
        }
      }
    }
  }
}

// Returns a summary for each accessor in each group that it touched.
fn summarize_helpers(accesses: [LocatedAccess], group_of: [Size]) -> List<(AccessorKey, Summary)> {
  claim every kept in accesses {
    any entry in result { kept.is_in(entry.0, entry.1, group_of) }
  }

  claim every entry in result { comes_from(accesses, entry.0, entry.1, group_of) }

  var summaries = Map<(AccessorKey, Size), Summary>()
  for at, access in accesses {
    invariant every owner, each in summaries { group_of.get(each.anchor) == owner.1 }
    invariant every owner, each in summaries { comes_from(accesses, owner.0, each, group_of) }
    invariant every kept in accesses[..at] {
      group_of.get(kept.object) is some(group)
        and summaries.get((kept.key, group)) is some(each)
        and each.tally.has(kept.offset, kept.value)
    }

    edit summary = summaries.get_or_insert_by((access.key, group_of[access.object]), () => {
      Summary(access.object, access)
    })

    summary.add(access)
  }

  var listed = List<(AccessorKey, Summary)>()
  for ((key, _), summary) in summaries.into_list() { listed.push((key, summary)) }
  listed
}
