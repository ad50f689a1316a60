test "an address belongs to the object that's there now" {
  var heap = Heap()
  heap.allocate(0, 100, 16)
  expect heap.locate(112, 4) == Place { object: 0, offset: 12 }
  expect heap.locate(113, 4) fails :overrun
  expect heap.locate(each(99, 116), 1) fails :unallocated

  heap.free(100)
  expect heap.locate(100, 1) fails :unallocated
  expect heap.free(100) fails :bad_free

  heap.allocate(1, 104, 16)
  expect heap.locate(112, 4) == Place { object: 1, offset: 8 }
}

test "the ends of the address space" {
  var heap = Heap()
  top = u64.max_value()
  expect heap.free(0) succeeds
  expect heap.allocate(0, top - 7, 9) fails :wraps
  heap.allocate(0, top - 7, 8)
  heap.allocate(1, 0, 1 << 56)
  expect heap.locate(top, 1) == Place { object: 0, offset: 7 }
  expect heap.locate(top, 2) fails :overrun
  expect heap.locate(0, 1 << 56) == Place { object: 1, offset: 0 }
}

test "a pointer is inside an object, just past one, dangling or wild" {
  var heap = Heap()
  heap.allocate(0, 100, 16)
  expect heap.pointee(115) == :inside(Place { object: 0, offset: 15 })
  expect heap.pointee(116) == :just_past
  expect heap.pointee(each(99, 117)) == :nothing

  // What's left on each side of a new object is still freed.
  heap.free(100)
  heap.allocate(1, 104, 4)
  expect heap.pointee(each(100, 103, 108, 116)) == :freed
  expect heap.pointee(104) == :inside(Place { object: 1, offset: 0 })
  expect heap.pointee(117) == :nothing
}

type Address = Int where 1 <= it <= 24
type Length = Int where 0 <= it <= 8
type Step = allocate(Address, Length) | free(Address)
data Live { object: Int, base: Int, size: Int }

fn Live.has(self, address: Int) -> Bool { address == @base or @base <= address < @base + @size }

test "the heap agrees with a plain list of allocations" (steps: List<Step>) {
  var heap = Heap(), model = List<Live>(), ever = List<Live>()
  for object, step in steps {
    match step {
      :allocate(base, size) => {
        new = Live { object, base, size }
        if model.any(live => live.has(base) or new.has(live.base)) {
          expect heap.allocate(object, u64(base), size) fails :overlap
        } else {
          heap.allocate(object, u64(base), size)
          model.push(new)
          ever.push(new)
        }
      }
      :free(base) => if model.any(live => live.base == base) {
        heap.free(u64(base))
        model.retain(live => live.base != base)
      } else {
        expect heap.free(u64(base)) fails :bad_free
      }
    }

    for address in 0..34 {
      pointee = heap.pointee(u64(address))
      if model.first_where(live => live.has(address)) is some(live) {
        expect pointee == :inside(Place { object: live.object, offset: address - live.base })
      } else if ever.any(past => past.has(address)) {
        expect pointee is :freed
      } else if not ever.any(past => past.base + past.size == address) {
        expect pointee is :nothing
      } else {
        expect pointee is not :inside(_)
      }

      match model.first_where(live => live.has(address)) {
        none => expect heap.locate(u64(address), 2) fails :unallocated
        some(live) if address + 2 > live.base + live.size =>
          expect heap.locate(u64(address), 2) fails :overrun
        some(live) => expect heap.locate(u64(address), 2)
          == Place { object: live.object, offset: address - live.base }
      }
    }
  }
}
