// Makes up an array of records with other members around it, and loops over only some of the
// element's fields, so that the steps alone don't show where the elements begin.
import random
import ./access_log { Accessor }
import ./layout
import ./links { Value }
import ./sketch { expect_records, sketch }
import ./tally { Hit }

data Scalar { offset: Int, width: Int, value: Value }

// A type without unions, as it's being made up, and the accesses to it.
data MadeUpType { size: Int = 0, accessors: List<Accessor> = [] }

// Adds an aligned field. One of eight bytes is a number or a link.
fn MadeUpType.add_scalar(edit self, edit rng: random.Rng) -> Scalar {
  width = 1 << rng.below(4)
  var value = Value.absent
  if width == 8 and rng.below(2) == 0 {
    value = :start_of(u32(rng.below(2)))
  } else if width == 8 {
    value = :number
  }

  offset = @size.round_up(width)
  @size = offset + width
  Scalar { offset, width, value }
}

// Adds an instruction that loads this field of the elements with these indexes.
fn MadeUpType.access(edit self, field: Scalar, stride: Int, indexes: [Int]) {
  @accessors.push(Accessor {
    instruction: u64(@accessors.size),
    is_store: false,
    width: field.width,
    hits: indexes.map(index => Hit {
      offset: field.offset + index * stride,
      count: 1,
      value: field.value,
    }),
  })
}

// Adds fields and arrays of them, each of which is used in full or not at all.
fn MadeUpType.add_neighbors(edit self, edit rng: random.Rng) {
  for _ in 0..rng.below(4) {
    field = @add_scalar(edit rng)
    count = if rng.below(3) == 0 { 2 + rng.below(8) } else { 1 }
    @size = field.offset + count * field.width
    if rng.below(4) > 0 { @access(field, field.width, List.filled_by(count, i => i)) }
  }
}

// Returns the array's count and stride.
fn MadeUpType.add_array(edit self, edit rng: random.Rng) -> (Int, Int) {
  start = @size.round_up(8)
  @size = start
  fields = List.filled_by(2 + rng.below(4), _ => @add_scalar(edit rng))
  (count, stride) = (3 + rng.below(4), @size.round_up(8) - start)
  @size = start + count * stride

  looped = rng.below(fields.size)
  for at, field in fields {
    if at == looped or rng.below(4) == 0 { @access(field, stride, List.filled_by(count, i => i)) }
    for _ in 0..rng.below(4) { @access(field, stride, [rng.below(count)]) }
    if rng.below(4) == 0 {
      indexes = Set.of(List.filled_by(count, _ => Int(rng.below(count))))
      @access(field, stride, indexes.keys().sorted())
    }
  }

  (count, stride)
}

// Returns a type, and the count and stride of its array of records.
fn draw_type(edit rng: random.Rng) -> (MadeUpType, Int, Int) {
  var made = MadeUpType {}
  made.add_neighbors(edit rng)
  (count, stride) = made.add_array(edit rng)
  made.add_neighbors(edit rng)
  (made, count, stride)
}

fn check_one_type(edit rng: random.Rng) {
  (made, count, stride) = draw_type(edit rng)
  found = layout.infer(made.size, made.accessors)
  expect_records(found, count, stride)

  // No loop is split between two declarations.
  for id in 0..made.accessors.size {
    expect found.fields.count(field => field.accessors.has(id)) == 1
  }
}

test "a partly looped array is found, and neither cuts nor overlaps its neighbors" (seed: u64) {
  var rng = random.new(seed)
  for _ in 0..50 { check_one_type(edit rng) }
}

// Has each instruction that moves values move this one too, through a distant field of its own.
fn MadeUpType.sketch_with_distant(self, value: Value) -> Text {
  var accessors = @accessors, size = @size
  for edit accessor in accessors {
    if accessor.width != 8 { continue }
    size += 100_003
    accessor.hits.push(Hit { offset: size - 8, count: 1, value })
  }

  sketch(layout.infer(size, accessors))
}

test "what's moved through a distant field doesn't move an array" (seed: u64) {
  var rng = random.new(seed)
  value = each(Value.number, Value.start_of(2))
  for _ in 0..20 {
    (made, _, _) = draw_type(edit rng)
    expect made.sketch_with_distant(value) == made.sketch_with_distant(:null)
  }
}
