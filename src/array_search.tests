import ./sketch { offsets_of }

fn tracks_of(accesses: [(Int, Str)]) -> List<Track> {
  List.filled_by(accesses.size, i => Track {
    accessor: i,
    width: accesses[i].0,
    offsets: offsets_of(accesses[i].1),
  })
}

fn found_in(size: Size, accesses: [(Int, Str)]) -> Found {
  find(Region { size, tracks: tracks_of(accesses) })
}

fn frames_of(found: Found) -> List<(Int, Int, Int)> {
  found.arrays.map(array => (array.frame.start, array.frame.stride, array.frame.count))
}

test "walks with one stride make one array, which takes in a single use of an element" {
  found = found_in(64, [(4, "8..40/8"), (2, "20..52/8"), (1, "22"), (8, "0")])
  expect frames_of(found) == [(8, 8, 5)]
  expect found.arrays[0].element.tracks.map(each => (each.accessor, each.offsets))
    == [(0, [0]), (1, [4]), (2, [6])]
  expect found.loose == [Track { accessor: 3, width: 8, offsets: [0] }]
}

test "walks that conflict make an array each" {
  found = found_in(16, [(4, "0..16/4"), (1, "0..16/1"), (8, "8")])
  expect frames_of(found) == [(0, 1, 16), (0, 4, 4)]
  expect found.loose == [Track { accessor: 2, width: 8, offsets: [8] }]
}

test "a refused array is broken into its runs" {
  found = found_in(48, [(4, "0,4,8,24,28,32"), (8, "16")])
  expect frames_of(found) == [(0, 4, 3), (24, 4, 3)]
}

test "what an array leaves of a walk is looked at again" {
  found = found_in(200, [(4, "0..100/4"), (4, "80..128/8")])
  expect frames_of(found) == [(0, 4, 25), (104, 8, 3)]
}

test "a sliding window is an array for each alignment" {
  expect frames_of(found_in(9, [(2, "0..8/1")])) == [(0, 2, 4), (1, 2, 4)]
}
