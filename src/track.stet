// The input to each level of a layout.
import ./guess { Guess }
import ./profile { Profile }
import ./trace { Width }

// Where one accessor went in a record. `accessor` is its position in its group. The offsets count
// from the start of the record, and are strictly increasing. Arrays are placed by `guess`, and
// fields are then shared by `meanings`.
pub data Track {
  accessor: Size,
  width: Width,
  offsets: List<Size>,
  usual_step: Size? = none,
  meanings: Profile = Profile([]),
  guess: Guess = :everywhere(:unclear),
  is_lookup: Bool = false,  // whether it only picks items out of arrays that others loop over
}

// A whole type, or one element of an array, with the accesses to it. An element has known fields if
// loops have shown them all, and none conflict. An array inside it then can't make a union, or take
// another field for an element that it skipped.
pub data Region { size: Size, tracks: List<Track>, has_known_fields: Bool = false }

// Returns the same accessor at other offsets, which may be in any order and may repeat.
pub fn Track.at(self, take offsets: List<Size>) -> Track {
  offsets.sort_by_int(offset => offset)
  offsets.dedup()
  Track {
    accessor: @accessor,
    width: @width,
    offsets,
    usual_step: @usual_step,
    meanings: @meanings,
    guess: @guess,
    is_lookup: @is_lookup,
  }
}

// Splits each track whose accesses overlap one another, as a sliding window's do, into tracks whose
// accesses don't.
pub fn without_overlaps(tracks: [Track]) -> List<Track> {
  var apart = List<Track>()
  for track in tracks {
    if not track.overlaps_itself() {
      apart.push(track)
      continue
    }

    for _, offsets in track.offsets.group_by(offset => offset % track.width) {
      apart.push(track.at(offsets))
    }
  }

  apart
}

fn Track.overlaps_itself(self) -> Bool {
  for i in 1..@offsets.size {
    if @offsets[i] - @offsets[i - 1] < @width { return true }
  }

  false
}
