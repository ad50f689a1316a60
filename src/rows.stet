// Splits a dense array into rows. Its offsets alone can't tell `a[3][4]` from `a[12]`, but an
// instruction that goes down the columns keeps stepping by a whole row.
import ./frame { Frame }
import ./track { Track }

// What one instruction did in an array: its usual step, how many offsets it used from `first` to
// `last`, and how many elements those are in.
pub data Sweep { step: Size, first: Size, last: Size, count: Size, elements: Size }

// The track has just its offsets in this array. Returns none if it has no usual step.
pub fn sweep_of(frame: Frame, track: Track) -> Sweep? {
  step = try track.usual_step
  offsets = track.offsets
  var indexes = offsets.map(offset => (offset - frame.start) / frame.stride)
  indexes.dedup()
  Sweep {
    step,
    first: offsets[0],
    last: offsets[offsets.size - 1],
    count: offsets.size,
    elements: indexes.size,
  }
}

// Returns the array's lengths, innermost first. Their product is the frame's count.
pub fn lengths(frame: Frame, sweeps: [Sweep]) -> List<Size> {
  // Of two row lengths that don't nest, the sweep through more elements wins, or else the shorter.
  var nested = List<Size>()
  for sweep in sweeps.sorted_by(each => (-each.elements, each.step)) {
    length = row_length(frame, sweep) else continue
    if nested.all(other => length % other == 0 or other % length == 0) {
      _ = nested.push_unique(length)
    }
  }

  var found = List<Size>(), inner = 1
  for length in nested.sorted() {
    found.push(length / inner)
    inner = length
  }

  found.push(frame.count / inner)
  found
}

// Returns how many elements make a row, if this sweep shows that.
fn row_length(frame: Frame, sweep: Sweep) -> Size? {
  length = sweep.step / frame.stride
  if length < 2 or sweep.step % frame.stride != 0 or frame.count % length != 0 { return none }

  row_count = frame.count / length
  spans_all_rows = sweep.first < frame.start + sweep.step and sweep.last >= frame.end() - sweep.step

  // Using every second element is too common to mean anything.
  skips_alternate = length == 2 and sweep.count <= row_count
  if row_count >= 2
      and spans_all_rows
      and sweep.count >= max(row_count, 3)
      and not skips_alternate {
    length
  } else {
    none
  }
}
