import ./sketch { offsets_of }

fn stride_of(offsets: Str) -> Size? { stride_of_all(offsets_of(offsets), 4) }

test stride_of {
  "8"                                         => none
  "8,12"                                      => 4
  "8..80/12"                                  => 12
  "4,8,12,20,24,28,36,40,44"                  => 16  // clusters of three
  "0,4,32,64,68,72"                           => 32  // clusters of different lengths
  "0,4,40,44"                                 => 40
  "0,4,8,40,44"                               => none
  "0,4,12,16,100,104,112,116,200,204,212,216" => 100  // three levels
  "0,8,100"                                   => none
  "0,8,32,56,96,120,200,224,400"              => 8  // scattered, in eight runs
  "0,8,32,56,96,120,200,224"                  => none
  "0,4,32,64,160,164,224,320,352,640"         => 32  // scattered clusters
  "0,5,33,57,96,121,200,224,400"              => none
}

test "offsets with no pattern as a whole keep their runs" {
  expect walks(offsets_of("0,50,100,104,108,112,300,333,337"), 4) == [
    Walk { from: 0, to: 3, stride: 50 },
    Walk { from: 3, to: 6, stride: 4 },
    Walk { from: 7, to: 9, stride: 4 },
  ]
  expect walks(offsets_of("0,8,100"), 4) == []
}

test "walks are in order, and each spans at least one stride" (gaps: List<u8>) {
  var offsets: List<Size> = [0]
  for i, gap in gaps { offsets.push(offsets[i] + 4 + Int(gap) % 9) }

  var end = 0
  for walk in walks(offsets, 4) {
    expect end <= walk.from and walk.stride >= 4
    expect offsets[walk.to - 1] - offsets[walk.from] >= walk.stride
    end = walk.to
  }
}
