// Keeps the helpers' loads and stores, and summarizes them type by type once the types are settled.
//
// They can't be summarized any sooner. Whether two accesses make a step depends on whether those
// between them were to the same type, and the last line of a trace can still change that.
part of access_log

// `reach` is the offset that a pointer reached in its target. `rank` is as in a Summary.
type HelperAccess {
  key: AccessorKey,
  object: u32,
  rank: u32,
  offset: Size,
  value: Value,
  reach: Size,
}

spec fn HelperAccess.stands_for(self, touch: Touch) -> Bool {
  @key == touch.key
    and @object == touch.place.object
    and @offset == touch.place.offset
    and @value == touch.value
}

pub spec fn AccessLog.differs_only_in_helpers(self, other: AccessLog) -> Bool {
  @pointer_size == other.pointer_size
    and identical(@skipped, other.skipped)
    and identical(@heap, other.heap)
    and identical(@bases_in_ranges, other.bases_in_ranges)
    and identical(@objects, other.objects)
    and identical(@same_type, other.same_type)
    and identical(@first_objects, other.first_objects)
    and identical(@accessors, other.accessors)
}

pub fn AccessLog.add_helper_access(edit self, access: Access) {
  claim succeeds == (old @heap).is_allocated(access.address, access.width)
  claim if succeeds { @has_added(old self, access, is_helper: true) }
  claim @differs_only_in_helpers(old self)

  Access { instruction, is_store, address, width, .. } = access
  place = @heap.locate(address, width)
  key = AccessorKey { instruction, is_store, width: u8(width) }
  hit = @hit_of(access, place)
  spec moved = moved_by(access, place.object, self)
  @history = proof_only(@history + [Touch { key, is_helper: true, place, moved, value: hit.value }])
  @helper_accesses.push(HelperAccess {
    key,
    object: u32(place.object),
    rank: u32(@accessors.size),
    offset: place.offset,
    value: hit.value,
    reach: hit.lowest,
  })
}

// Says whether a summary has this access, and is for the group of the object that it touched.
spec fn HelperAccess.is_in(self, key: AccessorKey, summary: Summary, group_of: [Size]) -> Bool {
  key == @key
    and summary.tally.has(@offset, @value)
    and group_of.get(@object) is some(group)
    and group_of.get(summary.anchor) == group
}

// Says whether all that a summary has came from these accesses to its own group.
spec fn comes_from(
  accesses: [HelperAccess],
  key: AccessorKey,
  summary: Summary,
  group_of: [Size],
) -> Bool {
  every offset: Size {
    every value: Value {
      if summary.tally.has(offset, value) {
        any kept in accesses {
          kept.key == key
            and kept.offset == offset
            and kept.value == value
            and group_of.get(kept.object) is some(group)
            and group_of.get(summary.anchor) == group
        }
      }
    }
  }
}

// Returns a summary for each accessor in each group that it touched.
fn summarize_helpers(accesses: [HelperAccess], group_of: [Size]) -> List<(AccessorKey, Summary)> {
  claim every kept in accesses {
    any entry in result { kept.is_in(entry.0, entry.1, group_of) }
  }

  claim every entry in result { comes_from(accesses, entry.0, entry.1, group_of) }

  var summaries = Map<(AccessorKey, Size), Summary>()
  for at, HelperAccess { key, object, rank, offset, value, reach } in accesses {
    invariant every owner, each in summaries { group_of.get(each.anchor) == owner.1 }
    invariant every owner, each in summaries { comes_from(accesses, owner.0, each, group_of) }
    invariant every kept in accesses[..at] {
      group_of.get(kept.object) is some(group)
        and summaries.get((kept.key, group)) is some(each)
        and each.tally.has(kept.offset, kept.value)
    }

    place = Place { object, offset }
    edit summary = summaries.get_or_insert_by((key, group_of[object]), () => {
      Summary { anchor: object, rank, tally: Tally(), pace: Pace(place) }
    })

    summary.tally.add(Hit { offset, count: 1, value, lowest: reach, highest: reach })
    summary.pace.add(place)
  }

  var listed = List<(AccessorKey, Summary)>()
  for ((key, _), summary) in summaries.into_list() { listed.push((key, summary)) }
  listed
}
