import ./profile { Mark, Profile }

// Each use is a width, an offset and a meaning.
fn has_conflict_in(uses: [(Int, Int, Meaning)], start: Int, end: Int) -> Bool {
  tracks = List.filled_by(uses.size, accessor => {
    (width, offset, meaning) = uses[accessor]
    Track { accessor, width, offsets: [offset], meanings: Profile([Mark { offset, meaning }]) }
  })

  are_in_all([Span { start, end }], tracks)
}

test has_conflict_in {
  [(4, 0, :number), (4, 4, :number)], 0, 8                          => false
  [(4, 0, :number), (4, 0, :number)], 0, 4                          => false
  [(4, 0, :number), (2, 0, :number)], 0, 4                          => true
  [(4, 0, :number), (4, 3, :number)], 0, 7                          => true
  [(8, 0, :link(1)), (8, 0, :untyped_link), (8, 0, :unclear)], 0, 8 => false
  [(8, 0, :link(1)), (8, 0, :unclear), (8, 0, :link(2))], 0, 8      => true
  [(8, 0, :untyped_link), (8, 0, :number)], 0, 8                    => true
  [(4, 0, :number), (2, 0, :number), (4, 4, :number)], 4, 8         => false
  [(4, 4, :number), (2, 4, :number), (4, 0, :number)], 0, 4         => false
}
