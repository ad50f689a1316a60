// Finds two uses of the same bytes that can't share a field.
import ./frame { Span }
import ./links { Meaning }
import ./trace { Width }
import ./track { Track }

// One access, at its offset in a record. An array's accesses are all folded into one element.
pub data Use { offset: Size, width: Width, meaning: Meaning }

// Uses conflict if they overlap, and differ in position, in width or in what they point to.
spec fn are_in_conflict(a: Use, b: Use) -> Bool {
  a.offset < b.offset + b.width
    and b.offset < a.offset + a.width
    and (a.offset != b.offset
      or a.width != b.width
      or not (a.meaning.admits(b.meaning) or b.meaning.admits(a.meaning)))
}

spec fn is_use_in(use: Use, tracks: [Track]) -> Bool {
  any track in tracks {
    track.offsets.has(use.offset)
      and track.width == use.width
      and track.meanings.at(use.offset) == use.meaning
  }
}

// Says whether two accesses that begin in `start..end` are in conflict.
pub spec fn has_conflict(tracks: [Track], start: Int, end: Int) -> Bool {
  any a: Use {
    any b: Use {
      is_use_in(a, tracks)
        and is_use_in(b, tracks)
        and start <= a.offset < end
        and start <= b.offset < end
        and are_in_conflict(a, b)
    }
  }
}

// Says whether each of these spans has a conflict.
pub fn are_in_all(spans: [Span], tracks: [Track]) -> Bool {
  claim if result {
    every span in spans { has_conflict(tracks, span.start, span.end) }
  }

  if spans.is_empty() { return true }
  uses = sorted_uses(tracks)
  spans.all(span => {
    has_neighbors_in_conflict(uses[uses.partition_point(use => use.offset < span.start)..], span)
  })
}

// If any two uses are in conflict, then so are two neighbors in this order. An unclear use agrees
// with any other, so it mustn't come between two at its offset.
fn sorted_uses(tracks: [Track]) -> List<Use> {
  claim every use in result { is_use_in(use, tracks) }

  var uses = List<Use>()
  for track in tracks {
    for offset in track.offsets {
      uses.push(Use { offset, width: track.width, meaning: track.meanings.at(offset) })
    }
  }

  uses.sort_by_int(use => 2 * use.offset + Int(use.meaning is :unclear))
  uses
}

fn has_neighbors_in_conflict(uses: [Use], span: Span) -> Bool {
  claim if result {
    any a in uses {
      any b in uses {
        span.start <= a.offset <= b.offset < span.end and are_in_conflict(a, b)
      }
    }
  }

  for i in 1..uses.size {
    (a, b) = (uses[i - 1], uses[i])
    if b.offset >= span.end { break }
    if span.start <= a.offset <= b.offset and is_conflict(a, b) { return true }
  }

  false
}

pub fn is_conflict(a: Use, b: Use) -> Bool {
  claim result == are_in_conflict(a, b)

  if a.offset != b.offset { return a.offset - b.width < b.offset < a.offset + a.width }
  a.width != b.width or match (a.meaning, b.meaning) {
    (:link(first), :link(second)) => first != second
    (:number, other) | (other, :number) => other.is_link()
    else => false
  }
}
