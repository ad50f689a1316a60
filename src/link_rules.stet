// What a field's type has to be, given the values that were moved through it, and why it is.
part of evidence

// Says whether an access to these bytes goes through some instance of this field.
spec fn is_through(found: Layout, id: Size, field: Size, offset: Int, width: Int) -> Bool {
  any instance: Instance {
    instance.field == field and fits(found, id, instance, offset, width)
  }
}

// Says whether this accessor moved a value with this meaning through this field.
spec fn has_moved(
  found: Layout,
  accessors: [Accessor],
  id: Size,
  field: Size,
  meaning: Meaning,
) -> Bool {
  accessors.get(id) is some(accessor) and any hit in accessor.hits {
    hit.value.meaning() == meaning and is_through(found, id, field, hit.offset, accessor.width)
  }
}

// Says whether any accessor did.
spec fn has_held(found: Layout, accessors: [Accessor], field: Size, meaning: Meaning) -> Bool {
  any id: Size { has_moved(found, accessors, id, field, meaning) }
}

// A field is a link exactly when it held a pointer, and never a plain number. The link has a type
// exactly when all those pointers were to the starts of that type.
spec fn is_judged_right(
  found: Layout,
  accessors: [Accessor],
  field: Size,
  meaning: Meaning,
) -> Bool {
  meaning.is_link()
      == (not has_held(found, accessors, field, :number)
        and any held: Meaning { held.is_link() and has_held(found, accessors, field, held) })
    and every group: Target {
      (meaning == :link(group))
        == (meaning.is_link() and every held: Meaning {
          if held.is_link() and has_held(found, accessors, field, held) { held == :link(group) }
        })
    }
}

// No accessor's link is lost to a number that only others moved.
spec fn keeps_links(found: Layout, accessors: [Accessor], field: Size, meaning: Meaning) -> Bool {
  meaning.is_link() or every id: Size {
    every moved: Meaning {
      if moved.is_link() and has_moved(found, accessors, id, field, moved) {
        has_moved(found, accessors, id, field, :number)
      }
    }
  }
}

// Says whether a field's meaning suits all its accessors, and comes from one of them.
spec fn is_agreed(meaning: Meaning, credits: [Credit]) -> Bool {
  (every each in credits { meaning.admits(each.meaning) })
    and (meaning is :unclear or any each in credits { each.meaning == meaning })
}

spec fn covers_credits(it: Meaning, credits: [Credit], id: Size) -> Bool {
  every each in credits {
    if each.accessor == id { it.covers(each.meaning) }
  }
}

// Says whether each accessor's credits mean just what it moved through this field.
spec fn are_credits_of(
  found: Layout,
  accessors: [Accessor],
  field: Size,
  credits: [Credit],
) -> Bool {
  every id: Size {
    every it: Meaning {
      covers_credits(it, credits, id)
        == if accessors.get(id) is some(accessor) {
          covers_hits(it, accessor.hits, found, id, accessor.width, field)
        } else {
          true
        }
    }
  }
}

spec fn covers_hits(
  it: Meaning,
  hits: [Hit],
  found: Layout,
  id: Size,
  width: Int,
  field: Size,
) -> Bool {
  every hit in hits {
    if is_through(found, id, field, hit.offset, width) { it.covers(hit.value.meaning()) }
  }
}

proof fn follows_from_credits(
  found: Layout,
  accessors: [Accessor],
  field: Size,
  credits: [Credit],
  meaning: Meaning,
) {
  require are_credits_of(found, accessors, field, credits), is_agreed(meaning, credits)
  claim is_judged_right(found, accessors, field, meaning)
  claim keeps_links(found, accessors, field, meaning)

  prove every id: Size {
    every it: Meaning {
      covers_credits(it, credits, id) == every moved: Meaning {
        if has_moved(found, accessors, id, field, moved) { it.covers(moved) }
      }
    }
  }

  // No narrower meaning would cover all that the field held.
  prove every it: Meaning {
    it.covers(meaning) or any held: Meaning {
      has_held(found, accessors, field, held) and not it.covers(held)
    }
  }

  prove meaning.is_link()
    == (Meaning.untyped_link.covers(meaning) and not Meaning.unclear.covers(meaning))
}

// Says whether just the fields of these instances have gained this hit's meaning.
spec fn has_credited(
  usages: [Usage],
  before: [Usage],
  used: [Instance],
  accessor: Size,
  hit: Hit,
) -> Bool {
  usages.size == before.size and every field, usage in usages {
    every id: Size {
      every it: Meaning {
        covers_credits(it, usage.credits, id)
          == (covers_credits(it, before[field].credits, id)
            and (id != accessor
              or it.covers(hit.value.meaning())
              or every each in used { each.field != field }))
      }
    }
  }
}
