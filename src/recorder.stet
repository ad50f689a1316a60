// Replays a trace, and sorts its objects into groups that share a type. It keeps a summary of each
// instruction, and not the trace itself.
import graph { UnionFind }
import ./bulk { BulkLog, BulkUse, Role }
import ./heap { Heap, ObjectId, Place }
import ./links { Reach, Values }
import ./pace { Pace }
import ./tally { Hit, Tally }
import ./trace { Access, Event, Width }

// The loads, or the stores, of one width that one instruction made.
pub data Accessor {
  instruction: u64,
  is_store: Bool,
  width: Width,
  hits: List<Hit>,
  usual_step: Size? = none,
  values: Values = Values {},
}

// The objects of one type, and all that was done to them. `size` is the largest one's.
pub data Group {
  object_count: Int = 0,
  min_size: Size,
  size: Size,
  sites: Set<u64> = Set(),
  accessors: List<Accessor> = [],
  bulk_uses: List<BulkUse> = [],
}

// An object's anchor is the first object of the latest instruction to access it, so the two are
// known to be in one group. It has none until it's accessed.
type Object { site: u64, size: Size, anchor: ObjectId? = none }

type AccessorKey { instruction: u64, is_store: Bool, width: u8 }
type AccessorLog { anchor: ObjectId, tally: Tally, pace: Pace, values: Values = Values {} }

pub type PointerSize = Int where it == 4 or it == 8, "has to be 4 or 8"

pub type Recorder {
  pointer_size: PointerSize,
  heap: Heap,
  objects: List<Object> = [],
  same_type: UnionFind,
  first_objects: Map<u64, ObjectId> = Map(),  // by instruction
  accessors: Map<AccessorKey, AccessorLog> = Map(),
  bulk_log: BulkLog,
}

pub fn Recorder.new(pointer_size: PointerSize) -> Recorder {
  Recorder { pointer_size, heap: Heap(), same_type: UnionFind(), bulk_log: BulkLog() }
}

pub fn Recorder.add(edit self, event: Event) {
  // A copy or a fill changes nothing that the inference reads.
  claim if event is :bulk_copy(_, _, _, _) | :bulk_fill(_, _, _) {
    identical(self, Recorder { ..old self, bulk_log: @bulk_log })
  }

  match event {
    :alloc(site, address, size) => {
      @heap.allocate(@objects.size, address, size)
      @objects.push(Object { site, size })
    }
    :free(address) => @heap.free(address)
    :access(access) => @add_access(access)
    :bulk_copy(instruction, to, from, size) => {
      @add_bulk(instruction, :copy_out, from, size)
      @add_bulk(instruction, :copy_in, to, size)
    }
    :bulk_fill(instruction, to, size) => @add_bulk(instruction, :fill, to, size)
  }
}

fn Recorder.add_access(edit self, access: Access) {
  Access { instruction, is_store, address, width, .. } = access
  place = @heap.locate(address, width)
  key = AccessorKey { instruction, is_store, width: u8(width) }
  edit log = @accessors.get_or_insert_by(key, () => {
    AccessorLog {
      anchor: @first_objects.get_or_insert(instruction, place.object),
      tally: Tally(),
      pace: Pace(place),
    }
  })

  log.tally.add(place.offset)
  log.pace.add(place)
  edit object = @objects[place.object]
  if object.anchor != log.anchor {
    _ = @same_type.union(place.object, log.anchor)
    object.anchor = log.anchor
  }

  if width == @pointer_size and access.value is some(value) {
    add_value(edit log.values, value, place.object, @heap, @objects)
  }
}

// `holder` is the object that the value was loaded from or stored to.
fn add_value(edit values: Values, value: u64, holder: ObjectId, memory: Heap, objects: [Object]) {
  if value == 0 {
    values.nulls += 1
    return
  }

  match memory.pointee(value) {
    :inside(Place { object, offset }) if object != holder => {
      // Only the target's group matters, and using its anchor keeps the summary small.
      target = objects[object].anchor else object
      values.add_target(target, Reach { count: 1, lowest: offset, highest: offset })
    }
    :inside(_) | :just_past | :freed => values.inconclusive += 1
    :nothing => values.numbers += 1
  }
}

// The same memcpy serves every type, so it groups nothing.
fn Recorder.add_bulk(edit self, instruction: u64, role: Role, address: u64, size: Size) {
  if size == 0 { return }
  Place { object, offset } = @heap.locate(address, size)
  use = BulkUse { instruction, role, count: 1, start: offset, end: offset + size }
  @bulk_log.add(@objects[object].anchor else object, use)
}

// Returns the groups in the order of their first allocations.
pub fn Recorder.finish(take self) -> List<Group> {
  @group_unaccessed_objects()

  // A set's root is its first object.
  var groups = List<Group>(), group_of = List<Size>()
  for id, object in @objects {
    root = @same_type.find(id)
    group_of.push(if root == id { groups.size } else { group_of[root] })
    if root == id {
      groups.push(Group { min_size: object.size, size: object.size })
    }

    edit group = groups[group_of[id]]
    group.object_count += 1
    group.min_size = min(group.min_size, object.size)
    group.size = max(group.size, object.size)
    _ = group.sites.add(object.site)
  }

  for (key, log) in (take @accessors).into_list() {
    AccessorKey { instruction, is_store, width } = key
    var values = Values {}
    values.add_all(log.values, object => group_of[object])
    accessor = Accessor {
      instruction,
      is_store,
      width,
      hits: log.tally.finish(),
      usual_step: log.pace.usual_step(),
      values,
    }

    groups[group_of[log.anchor]].accessors.push(accessor)
  }

  for (group, use) in @bulk_log.by_group(group_of) { groups[group].bulk_uses.push(use) }
  groups
}

// An object that was never accessed joins the accessed ones of its site and size, if those are all
// in one group. A site alone says little, since it may be in a wrapper around malloc. The objects
// that are left make one group for each site.
fn Recorder.group_unaccessed_objects(edit self) {
  var only_root = Map<(u64, Size), ObjectId?>()
  for id, object in @objects {
    if object.anchor is none { continue }
    root = @same_type.find(id)
    edit only = only_root.get_or_insert((object.site, object.size), root)
    if only != root { only = none }
  }

  var first_left = Map<u64, ObjectId>()
  for id, object in @objects {
    if object.anchor is not none { continue }
    like = match only_root.get((object.site, object.size)) {
      some(some(root)) => root
      else => first_left.get_or_insert(object.site, id)
    }

    _ = @same_type.union(id, like)
  }
}
