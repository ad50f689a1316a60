// The traced program's memory, which says what object an address is in at this point in the trace.
import sorted { SortedMap }

// Objects are numbered in the order of their allocations.
pub type ObjectId = Size

pub data Place { object: ObjectId, offset: Size }

pub table MemoryError | message: LogLine {
  overlap             | "the allocation overlaps one that hasn't been freed"
  wraps               | "the allocation runs past the end of the address space"
  bad_free            | "no live allocation starts at this address"
  unallocated         | "the address isn't in a live allocation"
  overrun             | "the bytes run past the end of their allocation"
}

type Block { object: ObjectId, base: u64, size: Size }

// An empty allocation still takes up its address, as with malloc(0).
fn Block.last_address(self) -> u64 { @base + u64(max(@size, 1) - 1) }

pub type Heap { blocks: SortedMap<u64, Block> }

pub fn Heap.new() -> Heap { Heap { blocks: SortedMap.new() } }

pub fn Heap.allocate(edit self, object: ObjectId, base: u64, size: Size) {
  last = base.checked_add(u64(max(size, 1) - 1)) else fail MemoryError.wraps
  if @block_at_or_before(last) is some(block) and block.last_address() >= base {
    fail MemoryError.overlap
  }

  _ = @blocks.put(base, Block { object, base, size })
}

// Freeing a null pointer does nothing, as in C.
pub fn Heap.free(edit self, base: u64) {
  if @blocks.remove(base) is none and base != 0 { fail MemoryError.bad_free }
}

// Returns where the `size` bytes at `address` are. They have to be inside one live object.
pub fn Heap.locate(self, address: u64, size: Size) -> Place {
  block = @block_at_or_before(address) else fail MemoryError.unallocated
  if address > block.last_address() { fail MemoryError.unallocated }
  offset = Int(address - block.base)
  if size > block.size - offset { fail MemoryError.overrun }
  Place { object: block.object, offset }
}

fn Heap.block_at_or_before(self, address: u64) -> Block? {
  (try @blocks.iter().at_most(address).descending().first()).value
}
