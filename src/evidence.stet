// Looks up each access in a finished layout. That gives each field its evidence and its type, and
// it also checks the inference, since an access that fits no field stops the program.
part link_rules

import ./access_log { Accessor }
import ./frame { Span }
import ./instances { Instance, Location, fits, is_among }
import ./layout { Layout }
import ./links { Meaning, Target, Values }
import ./tally { Hit, has_offset }

// How often an accessor used a field, and what the values that it moved through that field mean.
pub data Credit { accessor: Size, count: Int, meaning: Meaning = :unclear }

// `unseen` has the runs of a field's instances that nothing accessed, in order.
pub data Evidence {
  credits: List<Credit>,
  values: Values,
  meaning: Meaning,
  instance_count: Int,
  unseen: List<Span>,
}

// `seen` has the runs of instances that were accessed, in no order.
type Usage { credits: List<Credit> = [], values: Values = Values {}, seen: List<Span> = [] }
  claim every span in @seen { span.start < span.end }

spec fn has_number(spans: [Span], number: Int) -> Bool {
  any span in spans { span.start <= number < span.end }
}

pub spec fn is_marked_unknown(evidence: [Evidence], instance: Instance) -> Bool {
  evidence.get(instance.field) is some(own) and has_number(own.unseen, instance.number)
}

// Says whether a load or a store used exactly these bytes.
pub spec fn is_accessed(accessors: [Accessor], offset: Int, width: Int) -> Bool {
  any accessor in accessors {
    accessor.width == width and has_offset(accessor.hits, offset)
  }
}

// Returns the evidence for each of the layout's fields.
pub fn gather(found: Layout, accessors: [Accessor]) -> List<Evidence> {
  proved require found.is_packed()

  // Each access fits an instance of one of its accessor's fields, which isn't marked unknown.
  claim every id, accessor in accessors {
    every hit in accessor.hits {
      any instance: Instance {
        fits(found, id, instance, hit.offset, accessor.width)
          and not is_marked_unknown(result, instance)
      }
    }
  }

  // An instance whose bytes weren't loaded or stored is marked unknown.
  claim every instance: Instance {
    every offset: Size {
      every width: Size {
        if is_among(found.members, 0, instance, offset, width)
            and not is_accessed(accessors, offset, width) {
          is_marked_unknown(result, instance)
        }
      }
    }
  }

  // Each field goes by the values that were moved through it, and by no others.
  claim result.size == found.fields.size
  claim every field, own in result { is_judged_right(found, accessors, field, own.meaning) }
  claim every field, own in result { keeps_links(found, accessors, field, own.meaning) }

  totals = instances.count_all(found)
  usages = look_up(found, accessors)
  spec seen = usages
  prove every instance: Instance {
    every offset: Size {
      every width: Size {
        if is_among(found.members, 0, instance, offset, width) and is_seen(usages, instance) {
          is_accessed(accessors, offset, width)
        }
      }
    }
  } by {
    was_seen_here(found, accessors, instance, offset, width)
  }

  var evidence = List<Evidence>()
  for field, usage in take usages {
    invariant evidence.size == field
    invariant every done, own in evidence {
      totals[done] == own.instance_count
        and are_gaps(own.unseen, seen[done].seen, own.instance_count)
    }

    instance_count = totals[field] else panic("a field isn't declared")
    meaning = agreed_meaning(usage.credits)
    proof follows_from_credits(found, accessors, field, usage.credits, meaning)
    unseen = gaps(take usage.seen, instance_count)
    evidence.push(Evidence {
      credits: take usage.credits,
      values: take usage.values,
      meaning,
      instance_count,
      unseen,
    })
  }

  evidence
}

// Returns what all the values of a field mean together. It stops the program if the layout gave the
// field to accessors that are in conflict.
fn agreed_meaning(credits: [Credit]) -> Meaning {
  claim is_agreed(result, credits)

  var meaning = Meaning.unclear
  for each in credits { meaning = meaning.join(each.meaning) }
  shared = links.reconcile(credits.map(each => each.meaning))
  if shared.any(other => other != meaning) { panic("a field has uses that conflict") }
  meaning
}

spec fn is_seen(usages: [Usage], instance: Instance) -> Bool {
  usages.get(instance.field) is some(usage) and has_number(usage.seen, instance.number)
}

spec fn has_witness(found: Layout, accessors: [Accessor], instance: Instance) -> Bool {
  any accessor in accessors {
    any hit in accessor.hits {
      is_among(found.members, 0, instance, hit.offset, accessor.width)
    }
  }
}

spec fn are_all_seen(
  found: Layout,
  usages: [Usage],
  accessor: Size,
  hits: [Hit],
  width: Int,
) -> Bool {
  every hit in hits {
    any instance: Instance {
      fits(found, accessor, instance, hit.offset, width) and is_seen(usages, instance)
    }
  }
}

proof fn was_seen_here(
  found: Layout,
  accessors: [Accessor],
  instance: Instance,
  offset: Int,
  width: Int,
) {
  require instances.are_distinct(found.members), has_witness(found, accessors, instance)
  require is_among(found.members, 0, instance, offset, width)
  claim is_accessed(accessors, offset, width)

  prove every accessor in accessors {
    every hit in accessor.hits {
      if is_among(found.members, 0, instance, hit.offset, accessor.width) {
        hit.offset == offset and accessor.width == width
      }
    }
  } by {
    instances.has_one_place(
      found.members,
      instance,
      Location { outer: 0, offset, width },
      Location { outer: 0, offset: hit.offset, width: accessor.width },
    )
  }
}

// Returns how each field was used.
fn look_up(found: Layout, accessors: [Accessor]) -> List<Usage> {
  proved require found.is_packed()
  claim result.size == found.fields.size
  claim every id, accessor in accessors {
    are_all_seen(found, result, id, accessor.hits, accessor.width)
  }

  claim every instance: Instance {
    if is_seen(result, instance) { has_witness(found, accessors, instance) }
  }

  claim every field, usage in result { are_credits_of(found, accessors, field, usage.credits) }

  var usages = List.filled(found.fields.size, Usage {}), fitting = List<Instance>()
  for id, accessor in accessors {
    invariant every field, usage in usages {
      are_credits_of(found, accessors[..id], field, usage.credits)
    }

    spec before = usages
    for at, hit in accessor.hits {
      invariant usages.size == before.size and every field, usage in usages {
        every other: Size {
          every it: Meaning {
            covers_credits(it, usage.credits, other)
              == (covers_credits(it, before[field].credits, other)
                and (other != id
                  or covers_hits(it, accessor.hits[..at], found, id, accessor.width, field)))
          }
        }
      }

      invariant are_all_seen(found, usages, id, accessor.hits[..at], accessor.width)

      instances.find_fitting(found, id, hit.offset, accessor.width, edit fitting)
      credit(edit usages, fitting, id, hit)
    }
  }

  usages
}

fn credit(edit usages: List<Usage>, used: [Instance], accessor: Size, hit: Hit) {
  claim usages.size == old usages.size
  claim every instance: Instance {
    is_seen(usages, instance) == (is_seen(old usages, instance) or used.has(instance))
  }

  claim has_credited(usages, old usages, used, accessor, hit)

  for each in used { usages[each.field].add(accessor, hit, each.number) }
}

fn Usage.add(edit self, accessor: Size, hit: Hit, number: Int) {
  claim every other: Int {
    has_number(@seen, other) == (other == number or has_number(old @seen, other))
  }

  claim every id: Size {
    every it: Meaning {
      covers_credits(it, @credits, id)
        == (covers_credits(it, old @credits, id)
          and (id != accessor or it.covers(hit.value.meaning())))
    }
  }

  @values.add(hit.value, hit.count, hit.reach)
  meaning = hit.value.meaning()
  if edit @credits.last() is some(last) and last.accessor == accessor {
    last.count += hit.count
    last.meaning = last.meaning.join(meaning)
  } else {
    @credits.push(Credit { accessor, count: hit.count, meaning })
  }

  if edit @seen.last() is some(last) and last.end == number {
    last.end += 1
  } else {
    @seen.push(Span { start: number, end: number + 1 })
  }
}

spec fn are_gaps(found: [Span], spans: [Span], total: Int) -> Bool {
  every number in 0..total { has_number(found, number) != has_number(spans, number) }
}

// Returns the runs of `0..total` that none of these spans has, in order.
fn gaps(take spans: List<Span>, total: Int) -> List<Span> {
  proved require every span in spans { span.start < span.end }
  claim are_gaps(result, old spans, total)

  spans.sort_by_int(span => span.start)

  var found = List<Span>(), next = 0
  for at, span in spans {
    invariant every gap in found {
      gap.end <= next and every later in spans[at..] { gap.end <= later.start }
    }

    invariant 0 <= next and every done in spans[..at] { done.end <= next }
    invariant are_gaps(found, spans[..at], next)

    if span.start > next { found.push(Span { start: next, end: span.start }) }
    next = max(next, span.end)
  }

  if next < total { found.push(Span { start: next, end: total }) }
  found
}
