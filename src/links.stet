// Decides from the values that were moved whether they're pointers.

// An object while a trace is replayed, and a group afterward.
pub type Target = u32

// What a load or a store moved.
pub type Value =
  | absent  // The trace doesn't say, or it isn't as wide as a pointer.
  | null
  | number  // It points nowhere.
  // It points into no other object, but into its own, just past one, into freed memory or into a
  // skipped range. A link may hold that, but it doesn't show that it's a link.
  | inconclusive
  | start_of(Target)
  | middle_of(Target)

// Says whether the other value is this one, with its object's group for a target.
pub spec fn Value.becomes(self, other: Value, group_of: [Size]) -> Bool {
  match self {
    :start_of(object) => other is :start_of(group) and group_of.get(object) == Int(group)
    :middle_of(object) => other is :middle_of(group) and group_of.get(object) == Int(group)
    else => other == self
  }
}

pub fn Value.in_groups(self, group_of: [Size]) -> Value {
  claim @becomes(result, group_of)

  match self {
    :start_of(object) => :start_of(u32(group_of[object]))
    :middle_of(object) => :middle_of(u32(group_of[object]))
    :absent | :null | :number | :inconclusive => self
  }
}

// A key to sort by, which is different for each value.
pub fn Value.rank(self) -> Int {
  match self {
    :absent => -4
    :null => -3
    :number => -2
    :inconclusive => -1
    :start_of(target) => 2 * Int(target)
    :middle_of(target) => 2 * Int(target) + 1
  }
}

pub fn Value.meaning(self) -> Meaning {
  match self {
    :absent | :null | :inconclusive => :unclear
    :number => :number
    :start_of(group) => :link(group)
    :middle_of(_) => :untyped_link
  }
}

// The lowest and the highest of the offsets that some pointers had in their target.
pub data Reach { lowest: Size = 0, highest: Size = 0 }

pub fn Reach.at(offset: Size) -> Reach { Reach { lowest: offset, highest: offset } }

pub fn Reach.join(self, other: Reach) -> Reach {
  Reach { lowest: min(@lowest, other.lowest), highest: max(@highest, other.highest) }
}

// The values that pointed into one target.
pub data Pointers { count: Int, reach: Reach }

// How many values there were of each kind.
pub data Values {
  nulls: Int = 0,
  numbers: Int = 0,
  inconclusive: Int = 0,
  targets: Map<Target, Pointers> = Map(),
}

pub fn Values.add(edit self, value: Value, count: Int, reach: Reach) {
  match value {
    :absent => {}
    :null => @nulls += count
    :number => @numbers += count
    :inconclusive => @inconclusive += count
    :start_of(target) | :middle_of(target) => {
      edit sum = @targets.get_or_insert(target, Pointers { count: 0, reach })
      sum.count += count
      sum.reach = sum.reach.join(reach)
    }
  }
}

pub type Meaning =
  | unclear
  | number
  | link(Target)  // to the start of objects in this group
  | untyped_link  // into the middle of objects, or to several groups

pub fn Meaning.is_link(self) -> Bool { self is :link(_) | :untyped_link }

// Says whether a field with this meaning can serve an instruction that has the other.
pub spec fn Meaning.admits(self, use: Meaning) -> Bool {
  use is :unclear or use == self or (use is :link(_) and self is :untyped_link)
}

// Says whether this meaning still stands after values that have the other are moved too. A number
// may look like a pointer by chance, but a link never holds a plain number.
pub spec fn Meaning.covers(self, other: Meaning) -> Bool { self is :number or @admits(other) }

// Returns what two sets of values mean together.
pub fn Meaning.join(self, other: Meaning) -> Meaning {
  claim every it: Meaning { it.covers(result) == (it.covers(self) and it.covers(other)) }

  if self == other or other is :unclear { return self }
  if self is :unclear { return other }
  if self is :number or other is :number { :number } else { :untyped_link }
}

// Says which field each instruction uses, when they all use the same bytes. Instructions with
// different meanings are in conflict, except that an untyped link can hold any other link, and that
// an unclear one goes along with the rest.
pub fn reconcile(meanings: [Meaning]) -> List<Meaning> {
  claim result.size == meanings.size

  // A number is never declared as a link, and a link is never lost or given another type.
  claim every i, meaning in meanings {
    match meaning {
      :number | :untyped_link => result[i] == meaning
      :link(_) => result[i] == meaning or result[i] == :untyped_link
      :unclear => meanings.has(result[i])
    }
  }

  // Instructions get different fields only if those are in conflict.
  claim every a in result {
    every b in result { a == b or not a.admits(b) }
  }

  // No field is made up: some instruction that uses it has exactly its meaning.
  claim every field in result {
    any i, meaning in meanings { meaning == field and result[i] == field }
  }

  has_untyped = meanings.has(:untyped_link)
  clear = if meanings.has(:number) {
    :number
  } else {
    meanings.first_where(meaning => meaning != :unclear) else Meaning.unclear
  }

  meanings.map(meaning => {
    own = if meaning == :unclear { clear } else { meaning }
    if own is :link(_) and has_untyped { Meaning.untyped_link } else { own }
  })
}
