// Finds the tracks that only pick out items of the arrays inside records, which others loop over.
// Their steps say nothing new, and mislead where they go from one record to another.
import ./steps
import ./track { Track }

// Says which tracks are lookups, including those that were found to be in an outer array.
pub fn among(tracks: [Track]) -> List<Bool> {
  is_loop = tracks.map(each => steps.is_nested_loop(each.offsets, each.width))
  var items = Map<Size, List<Size>>()  // by width
  for i, each in tracks {
    if is_loop[i] and not each.is_lookup {
      items.get_or_insert(each.width, []).extend(each.offsets)
    }
  }

  for _, edit offsets in items { offsets.sort_by_int(offset => offset) }

  List.filled_by(tracks.size, i => {
    tracks[i].is_lookup
      or (not is_loop[i]
        and items.get(tracks[i].width) is some(known)
        and picks_from(tracks[i], known))
  })
}

// One that leaves no gap is a loop over a plain array.
fn picks_from(track: Track, items: [Size]) -> Bool {
  Track { offsets, width, .. } = track
  offsets[offsets.size - 1] - offsets[0] > (offsets.size - 1) * width
    and offsets.all(offset => items.get(items.partition_point(item => item < offset)) == offset)
}
