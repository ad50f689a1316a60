// Follows a trace's allocations, loads and stores, and sorts its objects into groups that share a
// type. It keeps a summary of each ordinary instruction, and not its accesses. The declarations are
// made from this alone, and it never hears of a copy, a fill or a bulk routine.
part grouping, helpers

import ./address_map { AddressMap }
import ./heap { Allocation, Heap, MemoryError, ObjectId, Place }
import ./links { Meaning, Reach, Value }
import ./pace { Pace }
import ./partition { Partition }
import ./ranges { RangeSet }
import ./tally { Hit, Tally, has_hit, is_tally_of }
import ./trace { Access, Width }

// The loads, or the stores, of one width that one instruction made.
pub data Accessor {
  instruction: u64,
  is_store: Bool,
  width: Width,
  hits: List<Hit>,
  usual_step: Size? = none,
}

pub fn Accessor.offsets(self) -> List<Size> {
  var offsets = @hits.map(hit => hit.offset)
  offsets.dedup()
  offsets
}

// What all its values mean together, whatever their offsets.
pub fn Accessor.meaning(self) -> Meaning {
  var meaning = Meaning.unclear
  for hit in @hits { meaning = meaning.join(hit.value.meaning()) }
  meaning
}

pub fn Accessor.has_mixed_values(self) -> Bool {
  @hits.any(hit => hit.value.meaning() != @hits[0].value.meaning())
}

// The objects of one type, and their loads and stores. `size` is the largest one's.
pub data Group {
  object_count: Int = 0,
  min_size: Size,
  size: Size,
  sites: Set<u64> = Set(),
  accessors: List<Accessor> = [],
}

// The groups are in the order of their first allocations. `group_of` has each object's.
pub data Grouping { groups: List<Group>, group_of: List<Size> }

// An object's anchor is the first object of the latest ordinary instruction to access it, so the
// two are known to be in one group. It has none until one does.
type Object { site: u64, size: Size, anchor: ObjectId? = none }

pub data AccessorKey { instruction: u64, is_store: Bool, width: u8 }

// One load or store, located in its object. `rank` is how many ordinary accessors came before it.
// A single pointer has just one offset in its target, which takes less room than a Reach in the
// millions that are kept for helpers.
type LocatedAccess {
  key: AccessorKey,
  object: u32,
  rank: u32,
  offset: Size,
  value: Value,
  target_offset: Size,
}

fn LocatedAccess.place(self) -> Place { Place { object: @object, offset: @offset } }

// `rank` is that of its first access.
type Summary { anchor: ObjectId, rank: u32, tally: Tally, pace: Pace }

// The first access still has to be added.
fn Summary.new(anchor: ObjectId, first: LocatedAccess) -> Summary {
  Summary { anchor, rank: first.rank, tally: Tally(), pace: Pace(first.place()) }
}

fn Summary.add(edit self, access: LocatedAccess) {
  LocatedAccess { offset, value, target_offset, .. } = access
  @tally.add(Hit { offset, count: 1, value, reach: Reach.at(target_offset) })
  @pace.add(access.place())
}

// One load or store of the trace. Only proofs keep these. `value` is how it was tallied.
pub data Touch { key: AccessorKey, is_helper: Bool, place: Place, moved: Moved, value: Value }

// A pointer is to a place in another live object.
pub type Moved = pointer(Place) | plain_number | neither

// Says what an access to the object `holder` moves, if it's made now.
pub spec fn moved_by(access: Access, holder: ObjectId, log: AccessLog) -> Moved {
  value = access.value else return :neither
  if access.width != log.pointer_size or value == 0 { return :neither }
  match log.heap.pointee(value) {
    :inside(place) if place.object != holder => :pointer(place)
    :nothing if not log.skipped.has(value) => :plain_number
    else => :neither
  }
}

// Says whether a value tells what was moved. Its target may be any object of the same type.
spec fn is_told_by(moved: Moved, value: Value, same_type: Partition) -> Bool {
  match value {
    :absent | :null | :inconclusive => moved is :neither
    :number => moved is :plain_number
    :start_of(target) | :middle_of(target) => moved is :pointer(place)
      and same_type.are_joined(place.object, target)
      and (place.offset == 0) == (value is :start_of(_))
  }
}

pub spec fn Accessor.key(self) -> AccessorKey {
  AccessorKey { instruction: @instruction, is_store: @is_store, width: u8(@width) }
}

pub type PointerSize = Int where it == 4 or it == 8, "has to be 4 or 8"

pub type AccessLog {
  pub readonly pointer_size: PointerSize,
  pub readonly skipped: RangeSet,  // addresses
  pub readonly heap: Heap,
  bases_in_ranges: AddressMap<()>,
  objects: List<Object> = [],
  same_type: Partition,
  first_objects: Map<u64, ObjectId> = Map(),     // by instruction
  accessors: Map<AccessorKey, Summary> = Map(),  // the ordinary ones
  helper_accesses: List<LocatedAccess> = [],
  pub readonly history: ProofOnly<List<Touch>> = proof_only([]),
}
  // The live allocations that begin in a skipped range can be found without passing freed ones.
  claim every base: u64 {
    @bases_in_ranges.entries.has(base) == (@skipped.has(base) and @heap.has_live_base(base))
  }
  claim @same_type.roots.size == @objects.size
  claim every live: Allocation {
    if @heap.is_live(live) {
      @objects.get(live.object) is some(object) and object.size == live.size
    }
  }
  // A pointer can address every byte of a live object.
  claim every live: Allocation {
    if @heap.is_live(live) { live.end() <= 1 << (8 * @pointer_size) }
  }
  claim every id, object in @objects {
    if object.anchor is some(anchor) { @same_type.are_joined(id, anchor) }
  }
  // An object keeps its size, even after it's freed.
  claim every method {
    every id, before in old @objects { @objects.get(id) is some(now) and now.size == before.size }
  }
  claim every _, first in @first_objects { first < @objects.size }
  claim every key, summary in @accessors { @first_objects.get(key.instruction) == summary.anchor }
  // The summaries have each ordinary load and store, and nothing else.
  claim every touch in @history {
    if not touch.is_helper {
      @accessors.get(touch.key) is some(summary)
        and summary.tally.has(touch.place.offset, touch.value)
        and @same_type.are_joined(touch.place.object, summary.anchor)
    }
  }
  claim every key, summary in @accessors {
    every offset: Size {
      every value: Value {
        if summary.tally.has(offset, value) {
          any touch in @history {
            not touch.is_helper
              and touch.key == key
              and touch.place.offset == offset
              and touch.value == value
          }
        }
      }
    }
  }
  // The helpers' are all kept, and nothing else is.
  claim every touch in @history {
    if touch.is_helper {
      any kept in @helper_accesses { kept.stands_for(touch) }
    }
  }
  claim every kept in @helper_accesses {
    any touch in @history { kept.stands_for(touch) }
  }
  // They have the numbers and the pointers that were moved.
  claim every touch in @history { is_told_by(touch.moved, touch.value, @same_type) }

pub fn AccessLog.new(pointer_size: PointerSize, take skipped: RangeSet) -> AccessLog {
  claim result.history.size == 0 and every any_one: Allocation { not result.heap.is_live(any_one) }

  AccessLog {
    pointer_size,
    skipped,
    heap: Heap(),
    bases_in_ranges: AddressMap(),
    same_type: Partition(),
  }
}

pub spec fn AccessLog.object_count(self) -> Size { @objects.size }

pub fn AccessLog.allocate(edit self, site: u64, address: u64, size: Size) {
  if @pointer_size == 4 and i128(address) + max(size, 1) > 1 << 32 { fail MemoryError.wraps }
  @heap.allocate(@objects.size, address, size)
  if @skipped.has(address) { @bases_in_ranges.insert(address, ()) }
  @objects.push(Object { site, size })
  @same_type.grow()
}

pub fn AccessLog.free(edit self, address: u64) {
  @heap.free(address)
  if @bases_in_ranges.at_or_before(address)?.key == address { @bases_in_ranges.remove(address) }
}

// Says whether the `size` bytes at `address` are to be left out. A live allocation wins.
pub fn AccessLog.skips(self, address: u64, size: Size) -> Bool {
  proved require size > 0
  claim result == (@skipped.has(address, size) and not @heap.has_live_byte(address, size))

  if not @skipped.has(address, size) or @heap.pointee(address) is :inside(_) { return false }

  // The first byte is free, so a live allocation that has any of the others begins among them, and
  // hence in the range. If one does, then so does the last that begins by their end.
  nearest = @bases_in_ranges.at_or_before(address + u64(size - 1)) else return true
  nearest.key < address
}

// Says whether the history has gained just this access, at its offset in the object that held it.
pub spec fn AccessLog.has_added(self, before: AccessLog, access: Access, is_helper: Bool) -> Bool {
  @history.size == before.history.size + 1
    and before.history.is_prefix_of(@history)
    and @history.last() is some(touch)
    and touch.is_helper == is_helper
    and touch.key.instruction == access.instruction
    and touch.key.is_store == access.is_store
    and touch.key.width == access.width
    and every holder: Allocation {
      if before.heap.is_live(holder) and holder.holds(access.address, access.width) {
        touch.place.object == holder.object
          and touch.place.offset == access.address - holder.base
          and touch.moved == moved_by(access, holder.object, before)
      }
    }
}

// Returns the object that it touched. It's inline so that each caller gets just its own branch.
pub inline fn AccessLog.add_access(edit self, access: Access, is_helper: Bool) -> ObjectId {
  claim succeeds == (old @heap).is_allocated(access.address, access.width)
  claim if succeeds { @has_added(old self, access, is_helper) }
  claim if is_helper { @differs_only_in_helpers(old self) }

  Access { instruction, is_store, address, width, .. } = access
  place = @heap.locate(address, width)
  key = AccessorKey { instruction, is_store, width: u8(width) }
  (value, target_offset) = @value_of(access, place.object)
  spec moved = moved_by(access, place.object, self)
  @history = proof_only(@history + [Touch { key, is_helper, place, moved, value }])
  located = LocatedAccess {
    key,
    object: u32(place.object),
    rank: u32(@accessors.size),
    offset: place.offset,
    value,
    target_offset,
  }

  if is_helper {
    @helper_accesses.push(located)
    return place.object
  }

  edit summary = @accessors.get_or_insert_by(key, () => {
    Summary(@first_objects.get_or_insert(instruction, place.object), located)
  })

  summary.add(located)
  edit object = @objects[place.object]
  if object.anchor != summary.anchor {
    @same_type.join(place.object, summary.anchor)
    object.anchor = summary.anchor
  }

  place.object
}

// Returns what an access to the object `holder` moves, and for a pointer, its offset in its target.
fn AccessLog.value_of(self, access: Access, holder: ObjectId) -> (Value, Size) {
  address = access.value else return (:absent, 0)
  if access.width != @pointer_size { return (:absent, 0) }
  if address == 0 { return (:null, 0) }

  match @heap.pointee(address) {
    :inside(Place { object, offset }) if object != holder => {
      // Only the target's group matters, and using its anchor keeps the tally small.
      target = u32(@anchor_of(object))
      (if offset == 0 { :start_of(target) } else { :middle_of(target) }, offset)
    }
    :inside(_) | :just_past | :freed => (:inconclusive, 0)
    :nothing if @skipped.has(address) => (:inconclusive, 0)
    :nothing => (:number, 0)
  }
}

// Returns an object that's known to be in the same group, and that many others may share.
pub fn AccessLog.anchor_of(self, object: ObjectId) -> ObjectId {
  @objects[object].anchor else object
}

pub fn AccessLog.site_and_size(self, object: ObjectId) -> (u64, Size) {
  (@objects[object].site, @objects[object].size)
}
