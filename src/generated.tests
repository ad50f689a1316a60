// Makes up valid traces, and remembers what each of their lines really did.
//
// Memory has three slots. Each holds one object at a time, so a slot's addresses are used again
// after a free.
import ./access_log { PointerSize }
import ./printed { Leaf, PrintedType, read_types }
import ./replay { output_for }

pub type Slot = Int where 0 <= it < 3
pub type Offset = Int where 0 <= it < 96
pub type Instruction = Int where 0 <= it < 8
type Stride = Int where 1 <= it <= 6
type Count = Int where 1 <= it <= 6
type Slack = Int where 0 <= it <= 9
type Turn = Int where 0 <= it < 10

pub table Bytes | width: Int {
  one           | 1
  two           | 2
  three         | 3
  four          | 4
  eight         | 8
  sixteen       | 16
}

// A pointer is to the latest object in its slot, which may have been freed.
pub type Value = absent | null | number | start_of(Slot) | middle_of(Slot) | end_of(Slot)

// Two nested loops of accesses. Their strides are multiples of the width.
pub data Loop {
  instruction: Instruction,
  slot: Slot,
  is_store: Bool,
  bytes: Bytes,
  start: Offset,
  is_aligned: Bool,
  outer: (Stride, Count),
  inner: (Stride, Count),
  value: Value,
}

// Frees a slot's object before the loop with this number. The next loop to use the slot gets a new
// object, which begins `shift` bytes into it.
pub data Free { turn: Turn, slot: Slot, shift: Slack }

type Loops = List<Loop> where it.size <= 10
type Frees = List<Free> where it.size <= 4

pub data Plan { loops: Loops, frees: Frees, slack: Slack, pointer_size: PointerSize }

// Returns the same plan, with every access as wide as a pointer.
pub fn Plan.of_pointers(self) -> Plan {
  bytes: Bytes = if @pointer_size == 4 { :four } else { :eight }
  Plan { ..self, loops: @loops.map(each => Loop { ..each, bytes }) }
}

// Returns the plan of pointers with just two instructions, so that each serves many fields.
pub fn Plan.of_setters(self) -> Plan {
  loops = @of_pointers().loops
    .map(each => Loop { ..each, instruction: each.instruction % 2, slot: 0, is_store: true })
  Plan { ..self, loops }
}

// `pointee` is the object that the value refers to. `target` is the same, if the value is as wide
// as a pointer and is inside a live object other than the one being accessed.
pub data Use {
  instruction: Text,
  object: Int,
  verb: Text,
  offset: Int,
  width: Int,
  value: Value,
  pointee: Int?,
  target: Int?,
}

// Says whether a leaf has just this use's bytes, and its comment names the use's instruction.
pub fn Use.fits(self, printed: PrintedType, leaf: Leaf) -> Bool {
  leaf.offset == @offset
    and leaf.size == @width
    and printed.lines[leaf.line].credits(@verb, @instruction)
}

pub data Object { base: Int, size: Int }
pub type Step = alloc(Int) | free(Int) | use(Use)

// Each object has a site of its own, which is its number.
pub data Run { pointer_size: PointerSize, objects: List<Object> = [], steps: List<Step> = [] }

type Tenant { object: Int, is_live: Bool = true, next_shift: Int = 0 }

pub fn Plan.run(self) -> Run {
  var run = Run { pointer_size: @pointer_size }
  var tenants = List.filled_by(3, slot => run.allocate(slot, 0))
  run.objects[0].size += @slack
  for turn, each in @loops {
    for free in @frees {
      if free.turn != turn or not tenants[free.slot].is_live { continue }
      run.steps.push(:free(tenants[free.slot].object))
      tenants[free.slot].is_live = false
      tenants[free.slot].next_shift = free.shift
    }

    if not tenants[each.slot].is_live {
      tenants[each.slot] = run.allocate(each.slot, tenants[each.slot].next_shift)
    }

    run.add_loop(each, tenants, @slack)
  }

  run
}

fn Run.allocate(edit self, slot: Int, shift: Int) -> Tenant {
  @steps.push(:alloc(@objects.size))
  @objects.push(Object { base: 1000 * (slot + 1) + shift, size: 2 })
  Tenant { object: @objects.size - 1 }
}

fn Run.add_loop(edit self, each: Loop, tenants: [Tenant], slack: Int) {
  object = tenants[each.slot].object
  width = each.bytes.width
  value = if width >= 2 { each.value } else { :absent }
  pointee: Int? = match value {
    :start_of(slot) | :middle_of(slot) | :end_of(slot) => tenants[slot].object
    else => none
  }

  target: Int? = match value {
    :start_of(slot) | :middle_of(slot)
      if width == @pointer_size and slot != each.slot and tenants[slot].is_live => pointee
    else => none
  }

  start = if each.is_aligned { each.start / width * width } else { each.start }
  row_size = width * (each.inner.0 * each.inner.1 + each.outer.0 - 1)
  for row in 0..each.outer.1 {
    for column in 0..each.inner.1 {
      offset = start + row * row_size + column * each.inner.0 * width
      if offset > 400 { continue }
      @objects[object].size = max(@objects[object].size, offset + width + slack)
      instruction = "0x{each.instruction}"
      verb = if each.is_store { "store" } else { "load" }
      @steps.push(:use(Use { instruction, object, verb, offset, width, value, pointee, target }))
    }
  }
}

pub fn Run.uses(self) -> List<Use> {
  @steps.filter_map(step => if step is :use(use) { use } else { none })
}

// Returns a line for each step.
pub fn Run.lines(self) -> List<Text> {
  @steps.map(step => match step {
    :alloc(object) => "alloc {object} {@objects[object].base} {@objects[object].size}"
    :free(object) => "free {@objects[object].base}"
    :use(use) => {
      address = @objects[use.object].base + use.offset
      "{use.verb} {use.instruction} {address} {use.width} {@value_text(use)}"
    }
  })
}

fn Run.value_text(self, use: Use) -> Text {
  Object { base, size } = @objects[use.pointee else use.object]
  match use.value {
    :absent => ""
    :null => "0"
    :number => "42"
    :start_of(_) => "{base}"
    :middle_of(_) => "{base + 1}"
    :end_of(_) => "{base + size}"
  }
}

pub fn Run.printed_types(self) -> List<PrintedType> {
  read_types(output_for(@lines(), @pointer_size))
}
