// What one accessor's values mean at each offset of a record.
import ./frame { Frame }
import ./links { Meaning }
import ./tally { Hit }

pub data Mark { offset: Size, meaning: Meaning }

// It's unclear wherever it has no mark.
pub type Profile { marks: Frozen<List<Mark>> }
  claim is_in_order(@marks.value)

spec fn is_in_order(marks: [Mark]) -> Bool {
  every j in 0..marks.size {
    every i in 0..j { marks[i].offset < marks[j].offset }
  }
}

spec fn covers_at(it: Meaning, marks: [Mark], offset: Int) -> Bool {
  every mark in marks {
    if mark.offset == offset { it.covers(mark.meaning) }
  }
}

// The marks may be in any order, and those at one offset are joined.
pub fn Profile.new(take marks: List<Mark>) -> Profile {
  claim every offset: Size {
    every it: Meaning {
      it.covers(result.at(offset)) == covers_at(it, old marks, offset)
    }
  }

  marks.sort_by_int(mark => mark.offset)
  var joined = List<Mark>()
  for at, mark in marks {
    invariant every done in joined {
      every later in marks[at..] { done.offset <= later.offset }
    }

    invariant every offset: Size {
      every it: Meaning {
        covers_at(it, joined, offset) == covers_at(it, marks[..at], offset)
      }
    }

    if edit joined.last() is some(last) and last.offset == mark.offset {
      last.meaning = last.meaning.join(mark.meaning)
    } else if mark.meaning != :unclear {
      joined.push(mark)
    }
  }

  Profile { marks: Frozen.of(joined) }
}

pub fn of_hits(hits: [Hit]) -> Profile {
  // Each offset goes by all the values that were moved there, and by no others.
  claim every offset: Size {
    every it: Meaning {
      it.covers(result.at(offset)) == every hit in hits {
        if hit.offset == offset { it.covers(hit.value.meaning()) }
      }
    }
  }

  Profile(hits.map(hit => Mark { offset: hit.offset, meaning: hit.value.meaning() }))
}

pub fn Profile.at(self, offset: Size) -> Meaning {
  claim every it: Meaning { it.covers(result) == covers_at(it, @marks.value, offset) }

  if @marks.value.get(@first_from(offset)) is some(mark) and mark.offset == offset {
    mark.meaning
  } else {
    :unclear
  }
}

// Returns the profile of an array's element, for accesses of this width.
pub fn Profile.folded(self, array: Frame, width: Size) -> Profile {
  // Each offset goes by that offset of all the elements, and by nothing else.
  claim every inner: Size {
    every it: Meaning {
      it.covers(result.at(inner)) == every offset: Size {
        if array.fold(offset, width) == inner { it.covers(@at(offset)) }
      }
    }
  }

  inside = @marks.value[@first_from(array.start)..@first_from(array.end())]
  Profile(inside.filter_map(mark => Mark { ..mark, offset: try array.fold(mark.offset, width) }))
}

fn Profile.first_from(self, offset: Int) -> Size {
  @marks.value.partition_point(mark => mark.offset < offset)
}

test "an element's offsets go by all the elements, and by nothing around them" {
  values: List<links.Value> = [:number, :null, :start_of(1), :start_of(1), :start_of(2), :number]
  whole = of_hits(List.filled_by(6, i => Hit { offset: 8 * i, count: 1, value: values[i] }))
  element = whole.folded(Frame { start: 8, stride: 16, count: 2 }, 8)
  expect whole.at(8) == :unclear and whole.at(16) == :link(1)
  expect element.at(0) == :link(1) and element.at(8) == :untyped_link
}
