// Replays a trace. It drops what's skipped, and keeps the copies, fills and bulk routines apart
// from all that the inference reads.
import ./access_log { AccessLog, Group, PointerSize }
import ./bulk { BulkLog, BulkUse, Role }
import ./heap { Allocation, Heap, Place }
import ./joins { Join, JoinLog }
import ./ranges { RangeSet }
import ./routines { Routines }
import ./trace { Access, Event }

pub type Recorder {
  routines: Routines,
  pub readonly accesses: AccessLog,
  bulk_log: BulkLog,
  join_log: JoinLog?,  // only if it's asked for, since it slows each access
}

// There's a list of bulk uses for each group. There are no joins unless they were asked for.
pub data Recording { groups: List<Group>, bulk_uses: List<List<BulkUse>>, joins: List<Join> }

pub fn Recorder.new(
  pointer_size: PointerSize,
  take named: Routines = Routines(),
  take skipped: RangeSet = RangeSet(),
  finds_joins: Bool = false,
) -> Recorder {
  claim identical(result.accesses.skipped, old skipped)

  join_log: JoinLog? = if finds_joins { JoinLog() } else { none }
  accesses = AccessLog(pointer_size, skipped)
  Recorder { routines: named, accesses, bulk_log: BulkLog(), join_log }
}

// Says whether a program could do this next.
spec fn is_possible(event: Event, log: AccessLog) -> Bool {
  match event {
    :alloc(_, base, size) => log.heap.has_room_for(Allocation { object: 0, base, size })
      and base + max(size, 1) <= 1 << (8 * log.pointer_size)
    :free(base) => base == 0 or log.heap.has_live_base(base)
    :access(access) => may_touch(access.address, access.width, log)
    :bulk_copy(_, to, from, size) => may_touch(to, size, log) and may_touch(from, size, log)
    :bulk_fill(_, to, size) => may_touch(to, size, log)
  }
}

spec fn may_touch(address: u64, size: Size, log: AccessLog) -> Bool {
  are_left_out(address, size, log) or log.heap.is_allocated(address, size)
}

// A live allocation wins over a skipped range.
spec fn are_left_out(address: u64, size: Size, log: AccessLog) -> Bool {
  size == 0 or (log.skipped.has(address, size) and not log.heap.has_live_byte(address, size))
}

spec fn is_skipped(event: Event, log: AccessLog) -> Bool {
  match event {
    :alloc(_, _, _) | :free(_) => false
    :access(access) => are_left_out(access.address, access.width, log)
    :bulk_copy(_, to, from, size) => are_left_out(to, size, log) and are_left_out(from, size, log)
    :bulk_fill(_, to, size) => are_left_out(to, size, log)
  }
}

spec fn is_live_after(event: Event, before: AccessLog, it: Allocation) -> Bool {
  match event {
    :alloc(_, base, size) => before.heap.is_live(it)
      or it == Allocation { object: before.object_count(), base, size }
    :free(base) => before.heap.is_live(it) and it.base != base
    else => before.heap.is_live(it)
  }
}

spec fn is_bulk(event: Event, named: Routines) -> Bool {
  match event {
    :alloc(_, _, _) | :free(_) => false
    :access(access) => named.kind_of(access.instruction) is :bulk
    :bulk_copy(_, _, _, _) | :bulk_fill(_, _, _) => true
  }
}

pub fn Recorder.add(edit self, event: Event) {
  // An event is refused exactly when it's impossible.
  claim succeeds == is_possible(event, old @accesses)
  claim @accesses.pointer_size == (old @accesses).pointer_size
  claim identical(@accesses.skipped, (old @accesses).skipped)
  claim identical(@routines, old @routines)

  // A skipped event changes nothing at all, so it can be left out of a trace.
  claim if is_skipped(event, old @accesses) { succeeds and identical(self, old self) }

  // Whatever is skipped, an access to a live object isn't lost, and one that overruns it is
  // refused.
  claim if event is :access(access)
      and (old @accesses).heap.has_live_byte(access.address, access.width) {
    succeeds == (old @accesses).heap.is_allocated(access.address, access.width)
      and (fails
        or is_bulk(event, @routines)
        or @accesses.history.size > (old @accesses).history.size)
  }

  // An allocation makes a new object, which lives until it's freed.
  claim if succeeds {
    @accesses.object_count() == (old @accesses).object_count() + Int(event is :alloc(_, _, _))
      and every it: Allocation {
        @accesses.heap.is_live(it) == is_live_after(event, old @accesses, it)
      }
  }

  // The history is the trace's loads and stores, apart from skipped ones and those of bulk
  // routines.
  claim if succeeds {
    if event is :access(access)
        and not is_bulk(event, @routines)
        and not is_skipped(event, old @accesses) {
      @accesses.has_added(old @accesses, access, @routines.kind_of(access.instruction) is :helper)
    } else {
      @accesses.history == (old @accesses).history
    }
  }

  // A copy, a fill or a bulk routine changes nothing that the inference reads.
  claim if is_bulk(event, @routines) {
    identical(self, Recorder { ..old self, bulk_log: @bulk_log })
  }

  // A helper changes nothing that the grouping reads.
  claim if event is :access(access) and @routines.kind_of(access.instruction) is :helper {
    @accesses.differs_only_in_helpers(old @accesses)
  }

  match event {
    :alloc(site, address, size) => @accesses.allocate(site, address, size)
    :free(address) => @accesses.free(address)
    :access(access) => @add_access(access)
    :bulk_copy(instruction, to, from, size) => {
      @add_bulk(instruction, :copy_out, from, size)
      @add_bulk(instruction, :copy_in, to, size)
    }
    :bulk_fill(instruction, to, size) => @add_bulk(instruction, :fill, to, size)
  }
}

fn Recorder.add_access(edit self, access: Access) {
  Access { instruction, is_store, address, width, .. } = access
  if @accesses.skips(address, width) { return }
  match @routines.kind_of(instruction) {
    :ordinary => {
      object = @accesses.add_access(access, is_helper: false)
      if edit @join_log is some(log) {
        (site, size) = @accesses.site_and_size(object)
        log.add(instruction, object, site, size)
      }
    }
    :helper => _ = @accesses.add_access(access, is_helper: true)
    :bulk => @add_bulk(instruction, if is_store { :store } else { :load }, address, width)
  }
}

// The same memcpy serves every type, so it groups nothing.
fn Recorder.add_bulk(edit self, instruction: u64, role: Role, address: u64, size: Size) {
  if size == 0 or @accesses.skips(address, size) { return }
  Place { object, offset } = @accesses.heap.locate(address, size)
  use = BulkUse { instruction, role, count: 1, start: offset, end: offset + size }
  @bulk_log.add(@accesses.anchor_of(object), use)
}

pub fn Recorder.finish(take self) -> Recording {
  // The groups don't depend on the bulk uses.
  claim identical(result.groups, (old @accesses).finish().groups)

  grouping = (take @accesses).finish()
  var bulk_uses = List.filled(grouping.groups.size, List<BulkUse>())
  for (group, use) in @bulk_log.by_group(grouping.group_of) { bulk_uses[group].push(use) }
  found: List<Join> = if @join_log is some(log) { log.joins(grouping.group_of) } else { [] }
  Recording { groups: take grouping.groups, bulk_uses, joins: found }
}

// No later event looks at the bulk uses either, so they can be left out of a whole trace.
pub fn ignores_earlier_copies(take a: Recorder, take b: Recorder, event: Event) -> ProofOnly<Bool> {
  proved require identical(a.accesses, b.accesses) and identical(a.routines, b.routines)
  claim result

  var has_a_failed = false, has_b_failed = false
  a.add(event) catch _ { has_a_failed = true }
  b.add(event) catch _ { has_b_failed = true }
  proof_only(has_a_failed == has_b_failed and identical(a.accesses, b.accesses))
}

// Nor does any later event look at the helpers' loads and stores.
pub fn ignores_earlier_helpers(
  take a: Recorder,
  take b: Recorder,
  event: Event,
) -> ProofOnly<Bool> {
  proved require a.accesses.differs_only_in_helpers(b.accesses)
  proved require identical(a.routines, b.routines)
  claim result

  var has_a_failed = false, has_b_failed = false
  a.add(event) catch _ { has_a_failed = true }
  b.add(event) catch _ { has_b_failed = true }
  prove has_a_failed == has_b_failed
  prove a.accesses.differs_only_in_helpers(b.accesses) by { cases event }
  proof_only(has_a_failed == has_b_failed and a.accesses.differs_only_in_helpers(b.accesses))
}

// So the same objects share types if they're left out of a whole trace.
pub fn groups_ignore_helpers(take a: AccessLog, take b: AccessLog) -> ProofOnly<Bool> {
  proved require a.differs_only_in_helpers(b)
  claim result

  (first, second) = (a.finish(), b.finish())
  proof_only(first.group_of == second.group_of)
}
