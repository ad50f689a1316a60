// Finds the tracks that only pick out items of the arrays inside records, which others loop over.
// Their steps say nothing new, and mislead where they go from one record to another.
import ./steps
import ./track { Track }

// A track that was marked in an outer array stays marked.
pub fn mark(edit tracks: List<Track>) {
  is_loop = tracks.map(each => steps.is_nested_loop(each.offsets, each.width))
  var items = Map<Size, List<Size>>()  // by width
  for i, each in tracks {
    if is_loop[i] and not each.is_lookup {
      items.get_or_insert(each.width, []).extend(each.offsets)
    }
  }

  for _, edit offsets in items { offsets.sort_by_int(offset => offset) }

  for i, edit each in tracks {
    if each.is_lookup or is_loop[i] { continue }
    each.is_lookup = items.get(each.width) is some(known) and picks_from(each, known)
  }
}

// One that leaves no gap is a loop over a plain array.
fn picks_from(track: Track, items: [Size]) -> Bool {
  Track { offsets, width, .. } = track
  offsets[offsets.size - 1] - offsets[0] > (offsets.size - 1) * width
    and offsets.all(offset => items.get(items.partition_point(item => item < offset)) == offset)
}
