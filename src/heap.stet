// The traced program's memory, which says what object an address is in at this point in the trace.
import ./address_map { AddressMap }

// Objects are numbered in the order of their allocations.
pub type ObjectId = Size

pub data Place { object: ObjectId, offset: Size }

pub table MemoryError | message: LogLine {
  overlap             | "the allocation overlaps one that hasn't been freed"
  wraps               | "the allocation runs past the end of the address space"
  bad_free            | "no live allocation starts at this address"
  unallocated         | "the address isn't in a live allocation"
  overrun             | "the bytes run past the end of their allocation"
}

// What a value would point to, if it were a pointer.
pub type Pointee =
  | inside(Place)
  | just_past  // the address after a live object's last byte
  | freed
  | nothing

// A freed block is kept until its addresses are allocated again, to recognize dangling pointers.
type Block { object: ObjectId, base: u64, size: Size, is_live: Bool }

// An empty allocation still takes up its address, as with malloc(0).
fn Block.last_address(self) -> u64 { @base + u64(max(@size, 1) - 1) }

pub type Heap { blocks: AddressMap<Block> }

pub fn Heap.new() -> Heap { Heap { blocks: AddressMap() } }

pub fn Heap.allocate(edit self, object: ObjectId, base: u64, size: Size) {
  last = base.checked_add(u64(max(size, 1) - 1)) else fail MemoryError.wraps
  block = Block { object, base, size, is_live: true }

  // Allocators usually hand out a freed block again as it is.
  if edit @blocks.at_or_before(last) is some(same)
      and same.base == base
      and same.size == size
      and not same.is_live {
    same = block
    return
  }

  var covered = List<Block>(), next = last
  while @block_at_or_before(next) is some(other) and other.last_address() >= base {
    if other.is_live { fail MemoryError.overlap }
    covered.push(other)
    next = other.base.checked_sub(1) else break
  }

  for other in covered {
    @blocks.remove(other.base)
    if other.base < base { @put(Block { ..other, size: Int(base - other.base) }) }
    if other.last_address() > last {
      @put(Block { ..other, base: last + 1, size: Int(other.last_address() - last) })
    }
  }

  @put(block)
}

fn Heap.put(edit self, block: Block) { @blocks.insert(block.base, block) }

// Freeing a null pointer does nothing, as in C.
pub fn Heap.free(edit self, base: u64) {
  if edit @blocks.at_or_before(base) is some(block) and block.base == base and block.is_live {
    block.is_live = false
  } else if base != 0 {
    fail MemoryError.bad_free
  }
}

// Returns where the `size` bytes at `address` are. They have to be inside one live object.
pub fn Heap.locate(self, address: u64, size: Size) -> Place {
  block = @block_at_or_before(address) else fail MemoryError.unallocated
  if address > block.last_address() or not block.is_live { fail MemoryError.unallocated }
  offset = Int(address - block.base)
  if size > block.size - offset { fail MemoryError.overrun }
  Place { object: block.object, offset }
}

pub fn Heap.pointee(self, value: u64) -> Pointee {
  block = @block_at_or_before(value) else return :nothing
  offset = value - block.base
  if not block.is_live {
    return if offset <= u64(block.size) { :freed } else { :nothing }
  }

  if value <= block.last_address() {
    return :inside(Place { object: block.object, offset: Int(offset) })
  }

  if offset == u64(block.size) { :just_past } else { :nothing }
}

fn Heap.block_at_or_before(self, address: u64) -> Block? { @blocks.at_or_before(address) }
