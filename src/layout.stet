// Infers the members of a type from where its loads and stores went.
import ./access_log { Accessor }
import ./array_search
import ./conflicts { has_conflict }
import ./frame { Span }
import ./instances { Instance }
import ./links { Meaning }
import ./profile { Mark, Profile }
import ./trace { Width }
import ./track { Region, Track }

// `offset` counts from the start of the enclosing member.
pub data Member { offset: Size, size: Size, shape: Shape }

pub type Shape =
  | field(Size)  // a position in the layout's fields
  | unknown
  | record(List<Member>)  // These are in order, and have no gaps between them.
  | union(List<Member>)   // These are all at offset 0.
  | array(count: Size, element: Member)

// A field's accessors are positions in its group, in order.
pub data Field { accessors: List<Size> } where accessors.is_sorted()

pub data Layout { members: List<Member>, fields: List<Field> }

pub fn Member.end(self) -> Int { @offset + @size }

// A member's size and offsets are those that C gives it in a packed struct, at every depth.
pub spec fn adds_up(member: Member) -> Bool {
  match member.shape {
    :field(_) | :unknown => true
    :record(members) => is_gapless(members, member.size)
      and every inner in members { adds_up(inner) }
    :union(members) => (any inner in members { inner.size == member.size })
      and every inner in members {
        inner.offset == 0 and inner.size <= member.size and adds_up(inner)
      }
    :array(count, element) => member.size == count * element.size and adds_up(element)
  }
}

pub spec fn all_add_up(members: [Member]) -> Bool {
  every member in members { adds_up(member) }
}

// Each member starts where the one before it ends, and together they have exactly this size.
pub spec fn is_gapless(members: [Member], size: Int) -> Bool {
  size == end_of(members, members.size)
    and every i, member in members { member.offset == end_of(members, i) }
}

// Where the first `count` members end.
pub spec fn end_of(members: [Member], count: Int) -> Int {
  if members.get(count - 1) is some(last) { last.offset + last.size } else { 0 }
}

pub spec fn Layout.is_packed(self) -> Bool {
  is_gapless(@members, end_of(@members, @members.size)) and all_add_up(@members)
}

pub fn Field.has_accessor(self, accessor: Size) -> Bool {
  claim result == @accessors.has(accessor)

  @accessors.get(@accessors.partition_point(other => other < accessor)) == accessor
}

pub fn infer(size: Size, accessors: [Accessor]) -> Layout {
  claim is_gapless(result.members, size) and all_add_up(result.members)

  tracks = List.filled_by(accessors.size, i => {
    Track {
      accessor: i,
      width: accessors[i].width,
      offsets: accessors[i].offsets(),
      usual_step: accessors[i].usual_step,
      meanings: profile.of_hits(accessors[i].hits),
      guess: :everywhere(accessors[i].meaning()),
    }
  })

  var whole = Region { size, tracks }

  // Where an array goes can depend on what the uses around it mean, and that depends on which
  // accesses share a field. So first suppose that each accessor keeps to one field.
  first = lay_out(whole)
  mixed = first.shared_accessors().filter(id => accessors[id].has_mixed_values())
  if mixed.is_empty() { return first }

  // Those that don't are judged offset by offset to find their fields, and then field by field.
  for id in mixed {
    whole.tracks[id].guess = :by_offset(whole.tracks[id].meanings)
  }

  second = lay_out(whole)
  for id in mixed {
    whole.tracks[id].guess = :by_offset(second.meanings_by_field(whole.tracks[id]))
  }

  lay_out(whole)
}

fn lay_out(whole: Region) -> Layout {
  claim is_gapless(result.members, whole.size) and all_add_up(result.members)

  var builder = Builder {}
  members = builder.arrange(whole)
  Layout { members, fields: take builder.fields }
}

// Returns the accessors that have several fields.
fn Layout.shared_accessors(self) -> List<Size> {
  var counts = Map<Size, Int>()
  for field in @fields {
    for id in field.accessors { counts.increment(id) }
  }

  counts.filter_map((id, count) => if count > 1 { id } else { none })
}

// Gives each of a track's offsets the meaning of all that it moved through the field there.
fn Layout.meanings_by_field(self, track: Track) -> Profile {
  proved require @is_packed()

  var joined = Map<Size, Meaning>(), field_of = List<Size>(), fitting = List<Instance>()
  for offset in track.offsets {
    instances.find_fitting(self, track.accessor, offset, track.width, edit fitting)
    field_of.push(fitting[0].field)
    for fit in fitting {
      edit meaning = joined.get_or_insert(fit.field, :unclear)
      meaning = meaning.join(track.meanings.at(offset))
    }
  }

  Profile(List.filled_by(field_of.size, i => Mark {
    offset: track.offsets[i],
    meaning: joined[field_of[i]],
  }))
}

type Builder { fields: List<Field> = [] }

// Returns a region's members.
fn Builder.arrange(edit self, region: Region) -> List<Member> {
  claim is_gapless(result, region.size) and all_add_up(result)

  // Each union has two uses that are in conflict.
  claim every member in result {
    if member.shape is :union(_) { has_conflict(region.tracks, member.offset, member.end()) }
  }

  array_search.Found { arrays, loose } = array_search.find(region)
  var members = @make_fields(loose)
  for array in take arrays {
    var member = as_one(@arrange(array.element), array.element.size)
    for length in array.lengths {
      member = Member { offset: 0, size: member.size * length, shape: :array(length, member) }
    }

    member.offset = array.frame.start
    members.push(member)
  }

  united = unite_overlaps(members)
  unions = united.filter_map(member => {
    if member.shape is :union(_) { Span { start: member.offset, end: member.end() } } else { none }
  })

  if not conflicts.are_in_all(unions, region.tracks) { panic("a union has no conflict") }
  with_unknowns(united, region.size)
}

type Spot { offset: Size, width: Width, accessor: Size, meaning: Meaning }

// Makes a field for each offset and width that was accessed, and for each meaning that it has.
fn Builder.make_fields(edit self, tracks: [Track]) -> List<Member> {
  claim all_add_up(result)

  // Accessors share a field only if they agree on what's at its offset.
  claim every member in result {
    member.shape is :field(id)
      and @fields.get(id) is some(field)
      and may_share(field, tracks, member.offset)
  }

  var spots = List<Spot>()
  for track in tracks {
    for offset in track.offsets {
      spots.push(Spot {
        offset,
        width: track.width,
        accessor: track.accessor,
        meaning: track.meanings.at(offset),
      })
    }
  }

  spots.sort_by(spot => (spot.offset, spot.width, spot.accessor))
  spots.dedup()
  prove every spot in spots { is_on(spot, tracks) }

  var members = List<Member>()
  for same in spots.chunks_by(spot => (spot.offset, spot.width)) {
    for field in share_fields(same) {
      prove every spot in same { spot.offset == same[0].offset and is_on(spot, tracks) }
      prove may_share(field, tracks, same[0].offset)
      members.push(Member {
        offset: same[0].offset,
        size: same[0].width,
        shape: :field(@fields.size),
      })

      @fields.push(field)
    }
  }

  members
}

// Says whether one of a field's accessors has a meaning that suits them all. So a number never
// shares a field with a link, and links to different types share only a `void *`.
spec fn may_share(field: Field, tracks: [Track], offset: Size) -> Bool {
  any lead in tracks {
    field.accessors.has(lead.accessor) and every id in field.accessors {
      any track in tracks {
        track.accessor == id and lead.meanings.at(offset).admits(track.meanings.at(offset))
      }
    }
  }
}

spec fn is_on(spot: Spot, tracks: [Track]) -> Bool {
  any track in tracks {
    track.accessor == spot.accessor and track.meanings.at(spot.offset) == spot.meaning
  }
}

spec fn suits_all(meaning: Meaning, accessors: [Size], spots: [Spot]) -> Bool {
  every id in accessors {
    any spot in spots { spot.accessor == id and meaning.admits(spot.meaning) }
  }
}

// Returns the fields for accessors that all use the same bytes.
fn share_fields(spots: [Spot]) -> List<Field> {
  claim every field in result {
    any lead in spots {
      field.accessors.has(lead.accessor) and suits_all(lead.meaning, field.accessors, spots)
    }
  }

  agreed = links.reconcile(spots.map(spot => spot.meaning))
  var users = Map<Meaning, List<Size>>()
  for i, meaning in agreed {
    invariant every field, ids in users { agreed.has(field) and suits_all(field, ids, spots) }

    invariant every done in 0..i {
      users.get(agreed[done]) is some(ids) and ids.has(spots[done].accessor)
    }

    users.get_or_insert(meaning, []).push(spots[i].accessor)
  }

  var fields = List<Field>()
  for (_, accessors) in users.into_list() { fields.push(Field { accessors }) }
  fields
}

// Replaces each chain of overlapping members with a union, and returns them all in order.
fn unite_overlaps(take members: List<Member>) -> List<Member> {
  proved require all_add_up(members)
  claim all_add_up(result)

  members.sort_by(member => (member.offset, -member.size))
  spec sorted = members

  var united = List<Member>(), chain = List<Member>(), chain_end = 0
  for at, member in take members {
    invariant if chain.is_empty() {
      chain_end == 0
    } else {
      any last in chain { last.end() == chain_end }
    }

    invariant every done in chain {
      every later in sorted[at..] { done.offset <= later.offset }
    }

    if member.offset >= chain_end and not chain.is_empty() {
      united.push(unite(replace(edit chain, [])))
    }

    chain_end = max(chain_end, member.end())
    chain.push(member)
  }

  if not chain.is_empty() { united.push(unite(chain)) }
  united
}

// Each member but the first begins inside an earlier one, so no union of them could be split.
spec fn is_chain(members: [Member]) -> Bool {
  every i in 1..members.size {
    any j in 0..i {
      members[j].offset <= members[i].offset < members[j].offset + members[j].size
    }
  }
}

// Each member goes in the first alternative that has room for it. Since they come in order, that
// makes as few alternatives as possible.
fn unite(take chain: List<Member>) -> Member {
  proved require all_add_up(chain)
  proved require is_chain(chain)
  claim adds_up(result)

  if chain.size == 1 { return chain.remove(0) }

  start = chain[0].offset
  var lanes = List<List<Member>>(), lane_ends = List<Int>()
  for member in take chain {
    invariant every lane in lanes { all_add_up(lane) }

    lane = lane_ends.find_where(lane_end => lane_end <= member.offset) else lanes.size
    if lane == lanes.size {
      lanes.push([])
      lane_ends.push(0)
    }

    lane_ends[lane] = member.end()
    lanes[lane].push(Member {
      offset: member.offset - start,
      size: member.size,
      shape: take member.shape,
    })
  }

  var alternatives = List<Member>()
  for i, lane in take lanes {
    size = lane_ends[i] - start
    alternatives.push(as_one(with_unknowns(lane, size), size))
  }

  widest = alternatives.find_max_by(member => member.size) else panic("a chain isn't empty")
  Member { offset: start, size: alternatives[widest].size, shape: :union(alternatives) }
}

// A single member needs no record around it.
fn as_one(take members: List<Member>, size: Size) -> Member {
  proved require is_gapless(members, size) and all_add_up(members)
  claim adds_up(result) and result.offset == 0 and result.size == size

  if members.size == 1 {
    members.remove(0)
  } else {
    Member { offset: 0, size, shape: :record(members) }
  }
}

// Fills the gaps among members that are in order and don't overlap.
fn with_unknowns(take known: List<Member>, size: Size) -> List<Member> {
  claim is_gapless(result, size)
  claim every member in known { result.has(member) }
  claim every member in result { known.has(member) or member.shape is :unknown }

  var members = List<Member>(), end: Size = 0
  for member in take known {
    if member.offset != end {
      members.push(Member { offset: end, size: member.offset - end, shape: :unknown })
    }

    end = member.end()
    members.push(member)
  }

  if size != end {
    members.push(Member { offset: end, size: size - end, shape: :unknown })
  }

  members
}
