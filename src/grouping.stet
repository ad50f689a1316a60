// Turns a finished log into groups of objects, each with the accessors that touched them.
part of access_log

pub fn AccessLog.finish(take self) -> Grouping {
  claim result.group_of.size == old @objects.size
  claim every group in result.group_of { group < result.groups.size }

  // Each load and store is a hit of its accessor, in the group of the object that it touched.
  claim every touch in old @history {
    any accessor in result.groups[result.group_of[touch.place.object]].accessors {
      accessor.key() == touch.key
        and any hit in accessor.hits { is_hit_of(hit, touch, result.group_of) }
    }
  }

  // Each hit is a load or a store of one of the group's objects.
  claim every id, group in result.groups {
    every accessor in group.accessors {
      every hit in accessor.hits {
        any touch in old @history {
          accessor.key() == touch.key
            and is_hit_of(hit, touch, result.group_of)
            and result.group_of[touch.place.object] == id
        }
      }
    }
  }

  // Objects that one ordinary instruction touched are in one group.
  claim every a in old @history {
    every b in old @history {
      if a.key.instruction == b.key.instruction and not a.is_helper and not b.is_helper {
        result.group_of[a.place.object] == result.group_of[b.place.object]
      }
    }
  }

  // A group is exactly as large as its largest object.
  claim has_largest_sizes(result.groups, result.group_of, old @objects)

  // The helpers have no say in which objects share a group.
  claim result.group_of == group_objects(old @objects, old @same_type).group_of

  spec history = @history
  var grouping = group_objects(@objects, take @same_type)
  helpers = summarize_helpers(take @helper_accesses, grouping.group_of)
  summaries = in_trace_order((take @accessors).into_list(), helpers)
  prove every entry in summaries {
    every offset: Size {
      every value: Value {
        if entry.1.tally.has(offset, value) {
          any touch in history {
            touch.key == entry.0
              and touch.place.offset == offset
              and touch.value == value
              and grouping.group_of[touch.place.object] == grouping.group_of[entry.1.anchor]
          }
        }
      }
    }
  }

  prove every touch in history {
    any entry in summaries {
      entry.0 == touch.key
        and entry.1.tally.has(touch.place.offset, touch.value)
        and grouping.group_of.get(entry.1.anchor) == grouping.group_of[touch.place.object]
    }
  }

  add_accessors(edit grouping.groups, summaries, grouping.group_of)
  prove every touch in history {
    any accessor in grouping.groups[grouping.group_of[touch.place.object]].accessors {
      accessor.key() == touch.key and any hit in accessor.hits {
        hit.offset == touch.place.offset and touch.value.becomes(hit.value, grouping.group_of)
      }
    }
  }

  grouping
}

// Says whether a hit has the offset of this load or store, and tells what it moved.
spec fn is_hit_of(hit: Hit, touch: Touch, group_of: [Size]) -> Bool {
  hit.offset == touch.place.offset
    and means(touch.moved, hit.value.meaning(), group_of)
    and match hit.value {
      :absent | :null | :inconclusive => touch.moved is :neither
      :number => touch.moved is :plain_number
      :start_of(group) | :middle_of(group) => touch.moved is :pointer(place)
        and group_of.get(place.object) == Int(group)
        and (place.offset == 0) == (hit.value is :start_of(_))
    }
}

spec fn means(moved: Moved, meaning: Meaning, group_of: [Size]) -> Bool {
  match moved {
    :neither => meaning is :unclear
    :plain_number => meaning is :number
    :pointer(place) if place.offset > 0 => meaning is :untyped_link
    :pointer(place) => meaning is :link(group) and group_of.get(place.object) == Int(group)
  }
}

// Puts the summaries in the order of their first accesses, which a union's alternatives follow.
fn in_trace_order(
  take ordinary: List<(AccessorKey, Summary)>,
  take helpers: List<(AccessorKey, Summary)>,
) -> List<(AccessorKey, Summary)> {
  claim every entry in old ordinary {
    any other in result { identical(other, entry) }
  }

  claim every entry in old helpers {
    any other in result { identical(other, entry) }
  }

  claim every entry in result {
    (any other in old ordinary { identical(other, entry) })
      or any other in old helpers { identical(other, entry) }
  }

  // A helper came before the ordinary accessor that has its rank, and the sort is stable.
  var summaries = helpers
  summaries.append(ordinary)
  summaries.sort_by_int(((_, summary)) => summary.rank)
  summaries
}

fn add_accessors(
  edit groups: List<Group>,
  take summaries: List<(AccessorKey, Summary)>,
  group_of: [Size],
) {
  proved require every group in groups { group.accessors.is_empty() }
  claim groups.size == old groups.size
    and every id, group in groups { group.size == (old groups)[id].size }
  claim are_summarized(groups, old summaries, group_of)

  for (key, summary) in take summaries {
    id = group_of[summary.anchor]
    groups[id].accessors.push(summary.finish(key, group_of))
  }
}

// Says whether the groups' accessors are just these, each in the group of its anchor.
spec fn are_summarized(
  groups: [Group],
  summaries: [(AccessorKey, Summary)],
  group_of: [Size],
) -> Bool {
  (every entry in summaries {
    group_of.get(entry.1.anchor) is some(id)
      and groups.get(id) is some(group)
      and any accessor in group.accessors { is_made_from(accessor, entry.0, entry.1, group_of) }
  })
    and every id, group in groups {
      every accessor in group.accessors {
        any entry in summaries {
          group_of.get(entry.1.anchor) == id and is_made_from(accessor, entry.0, entry.1, group_of)
        }
      }
    }
}

spec fn is_made_from(
  accessor: Accessor,
  key: AccessorKey,
  summary: Summary,
  group_of: [Size],
) -> Bool {
  accessor.key() == key and is_tally_of(accessor.hits, summary.tally, group_of)
}

spec fn has_largest_sizes(groups: [Group], group_of: [Size], objects: [Object]) -> Bool {
  (every id, object in objects {
    group_of.get(id) is some(at) and groups.get(at) is some(group) and object.size <= group.size
  })
    and every at, group in groups {
      any id, object in objects { group_of.get(id) == at and object.size == group.size }
    }
}

fn Summary.finish(take self, key: AccessorKey, group_of: [Size]) -> Accessor {
  claim is_made_from(result, key, old self, group_of)

  AccessorKey { instruction, is_store, width } = key
  Accessor {
    instruction,
    is_store,
    width,
    hits: (take @tally).finish(group_of),
    usual_step: @pace.usual_step(),
  }
}

// Settles the groups, which have no accessors yet.
fn group_objects(objects: [Object], take same_type: Partition) -> Grouping {
  proved require same_type.roots.size == objects.size
  claim result.group_of.size == objects.size
  claim every id, root in old same_type.roots { result.group_of[id] == result.group_of[root] }
  claim every group in result.groups { group.accessors.is_empty() }
  claim has_largest_sizes(result.groups, result.group_of, objects)

  group_unaccessed_objects(objects, edit same_type)
  number_groups(objects, edit same_type)
}

// Makes a group for each set.
fn number_groups(objects: [Object], edit same_type: Partition) -> Grouping {
  proved require same_type.roots.size == objects.size
  claim same_type.roots == old same_type.roots and result.group_of.size == objects.size
  claim every id, root in same_type.roots { result.group_of[id] == result.group_of[root] }
  claim every group in result.groups { group.accessors.is_empty() }
  claim has_largest_sizes(result.groups, result.group_of, objects)

  // A set's root is its first object.
  var groups = List<Group>(), group_of = List<Size>()
  for id, object in objects {
    invariant has_largest_sizes(groups, group_of, objects[..id])

    root = same_type.find(id)
    group_of.push(if root == id { groups.size } else { group_of[root] })
    if root == id {
      groups.push(Group { min_size: object.size, size: object.size })
    }

    edit group = groups[group_of[id]]
    group.object_count += 1
    group.min_size = min(group.min_size, object.size)
    group.size = max(group.size, object.size)
    _ = group.sites.add(object.site)
  }

  Grouping { groups, group_of }
}

// An object that no ordinary instruction accessed joins the accessed ones of its site and size, if
// those are all in one group. A site alone says little, since it may be in a wrapper around malloc.
// The objects that are left make one group for each site.
fn group_unaccessed_objects(objects: [Object], edit same_type: Partition) {
  claim same_type.roots.size == old same_type.roots.size
  claim every id, root in old same_type.roots { same_type.are_joined(id, root) }

  var only_root = Map<(u64, Size), ObjectId?>()
  for id, object in objects {
    if object.anchor is none { continue }
    root = same_type.find(id)
    edit only = only_root.get_or_insert((object.site, object.size), root)
    if only != root { only = none }
  }

  var first_left = Map<u64, ObjectId>()
  for id, object in objects {
    if object.anchor is not none { continue }
    like = match only_root.get((object.site, object.size)) {
      some(some(root)) => root
      else => first_left.get_or_insert(object.site, id)
    }

    same_type.join(id, like)
  }
}
