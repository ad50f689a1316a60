// Summarizes copies, fills and the loads and stores of bulk routines. They're reported beside a
// type, but the inference never sees them.

pub type Role = fill | copy_in | copy_out | store | load

// What one instruction did in one role. It stayed within the offsets `start..end`.
pub data BulkUse { instruction: u64, role: Role, count: Int, start: Size, end: Size }

// The owners are objects while a trace is replayed, and groups afterward.
pub type BulkLog { uses: Map<(Size, u64, Role), BulkUse> = Map() }

pub fn BulkLog.new() -> BulkLog { BulkLog {} }

pub fn BulkLog.add(edit self, owner: Size, use: BulkUse) {
  edit sum = @uses.get_or_insert((owner, use.instruction, use.role), BulkUse { ..use, count: 0 })
  sum.count += use.count
  sum.start = min(sum.start, use.start)
  sum.end = max(sum.end, use.end)
}

// Returns each group's uses, with one for each instruction and role.
pub fn BulkLog.by_group(self, group_of: [Size]) -> List<(Size, BulkUse)> {
  var merged = BulkLog()
  for (object, _, _), use in @uses { merged.add(group_of[object], use) }
  merged.uses.map((key, use) => (key.0, use))
}
