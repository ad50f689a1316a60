// Follows a trace's allocations, loads and stores, and sorts its objects into groups that share a
// type. It keeps a summary of each instruction, and not the trace itself. The declarations are
// made from this alone, and it never hears of a copy or a fill.
import ./heap { Heap, ObjectId, Place }
import ./links { Reach, Values }
import ./pace { Pace }
import ./partition { Partition }
import ./tally { Hit, Tally }
import ./trace { Access, Width }

// The loads, or the stores, of one width that one instruction made.
pub data Accessor {
  instruction: u64,
  is_store: Bool,
  width: Width,
  hits: List<Hit>,
  usual_step: Size? = none,
  values: Values = Values {},
}

// The objects of one type, and their loads and stores. `size` is the largest one's.
pub data Group {
  object_count: Int = 0,
  min_size: Size,
  size: Size,
  sites: Set<u64> = Set(),
  accessors: List<Accessor> = [],
}

// The groups are in the order of their first allocations. `group_of` has each object's.
pub data Grouping { groups: List<Group>, group_of: List<Size> }

// An object's anchor is the first object of the latest instruction to access it, so the two are
// known to be in one group. It has none until it's accessed.
type Object { site: u64, size: Size, anchor: ObjectId? = none }

type AccessorKey { instruction: u64, is_store: Bool, width: u8 }
type Summary { anchor: ObjectId, tally: Tally, pace: Pace, values: Values = Values {} }

pub type PointerSize = Int where it == 4 or it == 8, "has to be 4 or 8"

pub type AccessLog {
  pointer_size: PointerSize,
  pub readonly heap: Heap,
  objects: List<Object> = [],
  same_type: Partition,
  first_objects: Map<u64, ObjectId> = Map(),  // by instruction
  accessors: Map<AccessorKey, Summary> = Map(),
}

pub fn AccessLog.new(pointer_size: PointerSize) -> AccessLog {
  AccessLog { pointer_size, heap: Heap(), same_type: Partition() }
}

pub fn AccessLog.allocate(edit self, site: u64, address: u64, size: Size) {
  @heap.allocate(@objects.size, address, size)
  @objects.push(Object { site, size })
  @same_type.grow()
}

pub fn AccessLog.free(edit self, address: u64) { @heap.free(address) }

pub fn AccessLog.add_access(edit self, access: Access) {
  Access { instruction, is_store, address, width, .. } = access
  place = @heap.locate(address, width)
  key = AccessorKey { instruction, is_store, width: u8(width) }
  edit log = @accessors.get_or_insert_by(key, () => {
    Summary {
      anchor: @first_objects.get_or_insert(instruction, place.object),
      tally: Tally(),
      pace: Pace(place),
    }
  })

  log.tally.add(place.offset)
  log.pace.add(place)
  edit object = @objects[place.object]
  if object.anchor != log.anchor {
    @same_type.join(place.object, log.anchor)
    object.anchor = log.anchor
  }

  if width == @pointer_size and access.value is some(value) {
    add_value(edit log.values, value, place.object, @heap, @objects)
  }
}

// `holder` is the object that the value was loaded from or stored to.
fn add_value(edit values: Values, value: u64, holder: ObjectId, memory: Heap, objects: [Object]) {
  if value == 0 {
    values.nulls += 1
    return
  }

  match memory.pointee(value) {
    :inside(Place { object, offset }) if object != holder => {
      // Only the target's group matters, and using its anchor keeps the summary small.
      target = objects[object].anchor else object
      values.add_target(target, Reach { count: 1, lowest: offset, highest: offset })
    }
    :inside(_) | :just_past | :freed => values.inconclusive += 1
    :nothing => values.numbers += 1
  }
}

// Returns an object that's known to be in the same group, and that many others may share.
pub fn AccessLog.anchor_of(self, object: ObjectId) -> ObjectId {
  @objects[object].anchor else object
}

pub fn AccessLog.finish(take self) -> Grouping {
  @group_unaccessed_objects()

  // A set's root is its first object.
  var groups = List<Group>(), group_of = List<Size>()
  for id, object in @objects {
    root = @same_type.find(id)
    group_of.push(if root == id { groups.size } else { group_of[root] })
    if root == id {
      groups.push(Group { min_size: object.size, size: object.size })
    }

    edit group = groups[group_of[id]]
    group.object_count += 1
    group.min_size = min(group.min_size, object.size)
    group.size = max(group.size, object.size)
    _ = group.sites.add(object.site)
  }

  for (key, log) in (take @accessors).into_list() {
    AccessorKey { instruction, is_store, width } = key
    var values = Values {}
    values.add_all(log.values, object => group_of[object])
    accessor = Accessor {
      instruction,
      is_store,
      width,
      hits: log.tally.finish(),
      usual_step: log.pace.usual_step(),
      values,
    }

    groups[group_of[log.anchor]].accessors.push(accessor)
  }

  Grouping { groups, group_of }
}

// An object that was never accessed joins the accessed ones of its site and size, if those are all
// in one group. A site alone says little, since it may be in a wrapper around malloc. The objects
// that are left make one group for each site.
fn AccessLog.group_unaccessed_objects(edit self) {
  var only_root = Map<(u64, Size), ObjectId?>()
  for id, object in @objects {
    if object.anchor is none { continue }
    root = @same_type.find(id)
    edit only = only_root.get_or_insert((object.site, object.size), root)
    if only != root { only = none }
  }

  var first_left = Map<u64, ObjectId>()
  for id, object in @objects {
    if object.anchor is not none { continue }
    like = match only_root.get((object.site, object.size)) {
      some(some(root)) => root
      else => first_left.get_or_insert(object.site, id)
    }

    @same_type.join(id, like)
  }
}
