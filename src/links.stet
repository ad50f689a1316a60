// Decides from the values that an instruction moved whether it handles pointers.

// How many values pointed into one target, and the lowest and highest offsets that they reached.
pub data Reach { count: Size, lowest: Size, highest: Size }

// A summary of pointer-sized values. The targets are objects while a trace is replayed, and groups
// afterward.
pub data Values {
  nulls: Size = 0,
  numbers: Size = 0,  // values that point nowhere

  // Values that point into their own object, just past an object or into freed memory. A link may
  // hold those, but they don't show that it's a link.
  inconclusive: Size = 0,
  targets: Map<Size, Reach> = Map(),
}

pub type Meaning =
  | unclear
  | number
  | link(Size)    // to the start of objects in this group
  | untyped_link  // into the middle of objects, or to several groups

pub fn Meaning.is_link(self) -> Bool { self is :link(_) | :untyped_link }

// Says whether a field with this meaning can serve an instruction that has the other.
pub spec fn Meaning.admits(self, use: Meaning) -> Bool {
  use is :unclear or use == self or (use is :link(_) and self is :untyped_link)
}

// Says whether the summary allows for a pointer to this offset of this target.
pub spec fn Values.reaches(self, target: Size, offset: Int) -> Bool {
  @targets.get(target) is some(reach) and offset <= reach.highest
}

pub fn Values.add_target(edit self, target: Size, reach: Reach) {
  claim @numbers == old @numbers and @reaches(target, reach.highest)
  claim every other, before in old @targets { @reaches(other, before.highest) }

  edit sum = @targets.get_or_insert(target, Reach { ..reach, count: 0 })
  sum.count += reach.count
  sum.lowest = min(sum.lowest, reach.lowest)
  sum.highest = max(sum.highest, reach.highest)
}

// Adds another summary, with each of its targets renamed.
pub fn Values.add_all(edit self, other: Values, rename: fn(Size) -> Size) {
  claim @numbers == old @numbers + other.numbers
  claim @targets.is_empty() == ((old @targets).is_empty() and other.targets.is_empty())
  claim every target, reach in other.targets { @reaches(rename(target), reach.highest) }

  @nulls += other.nulls
  @numbers += other.numbers
  @inconclusive += other.inconclusive
  for target, reach in other.targets { @add_target(rename(target), reach) }
}

pub fn Values.meaning(self) -> Meaning {
  // It's a link exactly when some value pointed into another object, and none was a plain number.
  claim (result is :link(_) | :untyped_link) == (@numbers == 0 and @targets.size > 0)

  // A typed link never pointed to anything but the start of that type.
  claim if result is :link(group) {
    every target, reach in @targets { target == group and reach.highest == 0 }
  }

  // A link loses its type only if it pointed into the middle of an object, or to several types.
  claim if result is :untyped_link {
    @targets.size > 1 or any _, reach in @targets { reach.highest > 0 }
  }

  if @numbers > 0 { return :number }
  if @targets.is_empty() { return :unclear }
  if @targets.size == 1 and @targets.value_at(0).highest == 0 {
    :link(@targets.key_at(0))
  } else {
    :untyped_link
  }
}

// Says which field each instruction uses, when they all use the same bytes. Instructions with
// different meanings are in conflict, except that an untyped link can hold any other link, and that
// an unclear one goes along with the rest.
pub fn reconcile(meanings: [Meaning]) -> List<Meaning> {
  claim result.size == meanings.size

  // A number is never declared as a link, and a link is never lost or given another type.
  claim every i, meaning in meanings {
    match meaning {
      :number | :untyped_link => result[i] == meaning
      :link(_) => result[i] == meaning or result[i] == :untyped_link
      :unclear => meanings.has(result[i])
    }
  }

  // Instructions get different fields only if those are in conflict.
  claim every a in result {
    every b in result { a == b or not a.admits(b) }
  }

  // No field is made up: some instruction that uses it has exactly its meaning.
  claim every field in result {
    any i, meaning in meanings { meaning == field and result[i] == field }
  }

  has_untyped = meanings.has(:untyped_link)
  clear = if meanings.has(:number) {
    :number
  } else {
    meanings.first_where(meaning => meaning != :unclear) else Meaning.unclear
  }

  meanings.map(meaning => {
    own = if meaning == :unclear { clear } else { meaning }
    if own is :link(_) and has_untyped { Meaning.untyped_link } else { own }
  })
}
