// The traced program's memory, which says what object an address is in at this point in the trace.
import ./address_map { AddressMap }

// Objects are numbered in the order of their allocations.
pub type ObjectId = Size

pub data Place { object: ObjectId, offset: Size }
pub data Allocation { object: ObjectId, base: u64, size: Size }

// An empty allocation still takes up its address, as with malloc(0).
pub spec fn Allocation.end(self) -> Int { @base + max(@size, 1) }

pub spec fn Allocation.overlaps(self, other: Allocation) -> Bool {
  @base < other.end() and other.base < @end()
}

// Says whether the `size` bytes at `address` are all inside this allocation.
pub spec fn Allocation.holds(self, address: Int, size: Int) -> Bool {
  @base <= address and address + size <= @base + @size
}

pub table MemoryError | message: LogLine {
  overlap             | "the allocation overlaps one that hasn't been freed"
  wraps               | "the allocation runs past the end of the address space"
  bad_free            | "no live allocation starts at this address"
  unallocated         | "the address isn't in a live allocation"
  overrun             | "the bytes run past the end of their allocation"
}

// What a value would point to, if it were a pointer.
pub type Pointee =
  | inside(Place)
  | just_past  // the address after a live object's last byte
  | freed
  | nothing

// A freed block is kept until its addresses are allocated again, to recognize dangling pointers.
type Block { object: ObjectId, base: u64, size: Size, is_live: Bool }

fn Block.last_address(self) -> u64 { @base + u64(max(@size, 1) - 1) }
spec fn Block.end(self) -> Int { @base + max(@size, 1) }

pub type Heap { blocks: AddressMap<Block> }
  claim every base: u64 {
    if @blocks.entries.get(base) is some(block) { block.base == base and block.end() <= 1 << 64 }
  }
  // No two blocks overlap.
  claim every base: u64 {
    every later: u64 {
      if @blocks.entries.get(base) is some(block) and @blocks.entries.has(later) and base < later {
        block.end() <= later
      }
    }
  }

// Says whether this allocation has been made, and hasn't been freed.
pub spec fn Heap.is_live(self, it: Allocation) -> Bool {
  @blocks.entries.get(it.base) is some(block)
    and block.is_live
    and block.object == it.object
    and block.size == it.size
}

// Says whether an allocation would stay in the address space, and clear of every live one.
pub spec fn Heap.has_room_for(self, new: Allocation) -> Bool {
  new.end() <= 1 << 64 and every other: Allocation { not (@is_live(other) and other.overlaps(new)) }
}

pub spec fn Heap.has_live_base(self, base: u64) -> Bool {
  any live: Allocation { @is_live(live) and live.base == base }
}

// Says whether the `size` bytes at `address` are inside one live allocation.
pub spec fn Heap.is_allocated(self, address: u64, size: Int) -> Bool {
  any holder: Allocation { @is_live(holder) and holder.holds(address, size) }
}

// Says whether a live allocation takes up any of the `size` bytes at `address`.
pub spec fn Heap.has_live_byte(self, address: u64, size: Int) -> Bool {
  any live: Allocation {
    @is_live(live) and live.base < address + size and address < live.end()
  }
}

pub fn Heap.new() -> Heap {
  claim every other: Allocation { not result.is_live(other) }

  Heap { blocks: AddressMap() }
}

pub fn Heap.allocate(edit self, object: ObjectId, base: u64, size: Size) {
  spec new = Allocation { object, base, size }

  claim succeeds == (old self).has_room_for(new)
  claim every other: Allocation {
    @is_live(other) == ((old self).is_live(other) or (succeeds and other == new))
  }

  last = base.checked_add(u64(max(size, 1) - 1)) else fail MemoryError.wraps
  block = Block { object, base, size, is_live: true }

  // Allocators usually hand out a freed block again as it is.
  if @blocks.at_or_before(last) is some(same)
      and same.key == base
      and same.value.size == size
      and not same.value.is_live {
    return @blocks.update(same, block)
  }

  covered = @freed_blocks_within(base, last)
  for at, other in covered {
    invariant every each: Allocation { @is_live(each) == (old self).is_live(each) }
    invariant every j in at..covered.size { @blocks.entries.get(covered[j].base) == covered[j] }
    invariant every key: u64 {
      if @blocks.entries.get(key) is some(each) and key <= last and base < each.end() {
        any j in at..covered.size { covered[j].base == key }
      }
    }

    @blocks.remove(other.base)
    if other.base < base { @put(Block { ..other, size: Int(base - other.base) }) }
    if other.last_address() > last {
      @put(Block { ..other, base: last + 1, size: Int(other.last_address() - last) })
    }
  }

  @put(block)
}

// Returns the blocks that have an address in `first..=last`, and fails if one of them is live.
fn Heap.freed_blocks_within(self, first: u64, last: u64) -> List<Block> {
  claim fails == any other: Allocation {
    @is_live(other) and other.base <= last and first < other.end()
  }

  claim if succeeds {
    every block in result {
      @blocks.entries.get(block.base) == block
        and not block.is_live
        and block.base <= last
        and first < block.end()
    }
  }

  claim if succeeds {
    every j in 0..result.size {
      every i in 0..j { result[j].base < result[i].base }
    }
  }

  claim if succeeds {
    every base: u64 {
      if @blocks.entries.get(base) is some(block) and base <= last and first < block.end() {
        result.has(block)
      }
    }
  }

  var found = List<Block>(), next = last
  while @block_at_or_before(next) is some(other) and other.last_address() >= first {
    invariant next <= last
    invariant every block in found {
      @blocks.entries.get(block.base) == block
        and not block.is_live
        and next < block.base <= last
        and first < block.end()
    }

    invariant every base: u64 {
      if @blocks.entries.get(base) is some(block) and next < base <= last { found.has(block) }
    }

    prove @is_live(other.allocation()) == other.is_live
    if other.is_live { fail MemoryError.overlap }
    found.push(other)
    next = other.base.checked_sub(1) else break
  }

  found
}

spec fn Block.allocation(self) -> Allocation {
  Allocation { object: @object, base: @base, size: @size }
}

fn Heap.put(edit self, block: Block) {
  proved require block.end() <= 1 << 64
  proved require every base: u64 {
    if @blocks.entries.get(base) is some(other) { other.end() <= block.base or block.end() <= base }
  }

  @blocks.insert(block.base, block)
}

// Freeing a null pointer does nothing, as in C, unless an object was allocated there.
pub fn Heap.free(edit self, base: u64) {
  claim succeeds == (base == 0 or (old self).has_live_base(base))
  claim every other: Allocation {
    @is_live(other) == ((old self).is_live(other) and other.base != base)
  }

  if @blocks.at_or_before(base) is some(found) and found.key == base and found.value.is_live {
    prove @is_live(found.value.allocation())
    @blocks.update(found, Block { ..found.value, is_live: false })
  } else if base != 0 {
    fail MemoryError.bad_free
  }
}

// Returns where the `size` bytes at `address` are. They have to be inside one live object.
pub fn Heap.locate(self, address: u64, size: Size) -> Place {
  proved require size > 0
  claim succeeds == @is_allocated(address, size)
  claim every holder: Allocation {
    if @is_live(holder) and holder.holds(address, size) {
      succeeds and result.object == holder.object and result.offset == address - holder.base
    }
  }

  block = @block_at_or_before(address) else fail MemoryError.unallocated
  if address > block.last_address() or not block.is_live { fail MemoryError.unallocated }
  offset = Int(address - block.base)
  if size > block.size - offset { fail MemoryError.overrun }
  prove @is_live(block.allocation())
  Place { object: block.object, offset }
}

pub fn Heap.pointee(self, value: u64) -> Pointee {
  claim (result is :inside(_))
    == any target: Allocation { @is_live(target) and target.base <= value < target.end() }
  claim every target: Allocation {
    if @is_live(target) and target.base <= value < target.end() {
      result is :inside(place)
        and place.object == target.object
        and place.offset == value - target.base
    }
  }

  block = @block_at_or_before(value) else return :nothing
  offset = value - block.base
  if not block.is_live {
    return if offset <= u64(block.size) { :freed } else { :nothing }
  }

  if value <= block.last_address() {
    prove @is_live(block.allocation())
    return :inside(Place { object: block.object, offset: Int(offset) })
  }

  if offset == u64(block.size) { :just_past } else { :nothing }
}

fn Heap.block_at_or_before(self, address: u64) -> Block? { @blocks.at_or_before(address)?.value }
