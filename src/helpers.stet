// Keeps the helpers' loads and stores, and summarizes them type by type once the types are settled.
//
// They can't be summarized any sooner. Whether two accesses make a step depends on whether those
// between them were to the same type, and the last line of a trace can still change that.
part of access_log

// `reach` is the offset that a pointer reached in its target. `rank` is as in a Summary.
type HelperAccess {
  key: AccessorKey,
  object: u32,
  rank: u32,
  offset: Size,
  value: Value,
  reach: Size,
}

pub fn AccessLog.add_helper_access(edit self, access: Access) {
  Access { instruction, is_store, address, width, .. } = access
  place = @heap.locate(address, width)
  key = AccessorKey { instruction, is_store, width: u8(width) }
  hit = @hit_of(access, place)
  @helper_accesses.push(HelperAccess {
    key,
    object: u32(place.object),
    rank: u32(@accessors.size),
    offset: place.offset,
    value: hit.value,
    reach: hit.lowest,
  })
}

// Returns a summary for each accessor in each group that it touched.
fn summarize_helpers(accesses: [HelperAccess], group_of: [Size]) -> List<(AccessorKey, Summary)> {
  var summaries = Map<(AccessorKey, Size), Summary>()
  for HelperAccess { key, object, rank, offset, value, reach } in accesses {
    place = Place { object, offset }
    edit summary = summaries.get_or_insert_by((key, group_of[object]), () => {
      Summary { anchor: object, rank, tally: Tally(), pace: Pace(place) }
    })

    summary.tally.add(Hit { offset, count: 1, value, lowest: reach, highest: reach })
    summary.pace.add(place)
  }

  var listed = List<(AccessorKey, Summary)>()
  for ((key, _), summary) in summaries.into_list() { listed.push((key, summary)) }
  listed
}
