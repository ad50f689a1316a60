import server/scenarios
import ./command { expect_types, run_tool }
import ./replay { output_for }

const twelve = Frame { start: 8, stride: 4, count: 12 }

fn whole(step: Size) -> Sweep { Sweep { step, first: 8, last: 52, count: 12, elements: 12 } }

test "a step of several elements is a row, if rows fill the array" {
  expect lengths(twelve, [whole(16)]) == [4, 3]
  expect lengths(twelve, [whole(each(4, 10, 20, 48))]) == [12]
}

test "rows nest where one divides another" {
  expect lengths(twelve, [whole(24), whole(8), whole(24)]) == [2, 3, 2]
  expect lengths(twelve, [whole(16), whole(12)]) == [3, 4]
}

test "one column is enough if it's in every row, and isn't just every second element" {
  expect lengths(twelve, [Sweep { step: 16, first: 12, last: 44, count: 3, elements: 3 }]) == [4, 3]
  expect lengths(twelve, [Sweep { step: 12, first: 8, last: 32, count: 3, elements: 3 }]) == [12]
  expect lengths(twelve, [Sweep { step: 24, first: 8, last: 32, count: 2, elements: 2 }]) == [12]
  expect lengths(twelve, [Sweep { step: 8, first: 8, last: 48, count: 6, elements: 6 }]) == [12]
}

type Side = Int where 3 <= it <= 9

// Goes down the first columns of a matrix of 16-byte records, and loads the first items of each.
fn down_columns(instruction: Int, count: Int, length: Int, columns: Int, items: Int) -> List<Text> {
  var lines = List<Text>()
  for column in 0..columns {
    for item in 0..items {
      for at in column..count by length { lines.push("load {instruction} {16 * at + 4 * item} 4") }
    }
  }

  lines
}

test "of two row lengths that don't nest, the one that's shown by more elements wins" (
  sides: (Side, Side),
  columns: (u8, u8),
) {
  (a, b) = sides
  if a % b == 0 or b % a == 0 { return }
  (count, a_columns, b_columns) = (a * b, 1 + Int(columns.0) % a, 1 + Int(columns.1) % b)
  (a_items, b_items) = each((1, 1), (1, 3))
  allocation: List<Text> = ["alloc 1 0 {16 * count}"]
  lines = allocation
    + down_columns(2, count, 1, 1, 3)
    + down_columns(3, count, a, a_columns, a_items)
    + down_columns(4, count, b, b_columns, b_items)

  lead = a_columns * b - b_columns * a
  length = if lead > 0 { a } else if lead < 0 { b } else { min(a, b) }
  expect output_for(lines, 8).contains("} array_0[{count / length}][{length}];")
}

test "an array has rows if an instruction goes down its columns" with scenarios {
  var by_rows = "alloc 1 0 48\n", by_columns = copy by_rows
  for i in 0..12 {
    by_rows.add("load 2 {4 * i} 4\n")
    by_columns.add("load 2 {16 * (i % 3) + 4 * (i / 3)} 4\n")
  }

  expect run_tool("", by_rows).stdout.contains("uint32_t array_0[12];")
  expect run_tool("", by_columns).stdout.contains("uint32_t array_0[3][4];")
}

fn stored_by_columns(row_count: Int, length: Int, width: Int) -> Text {
  var input = "alloc 1 0 {row_count * length * width}\n"
  for column in 0..length {
    for row in 0..row_count {
      input.add("store 2 {(row * length + column) * width} {width}\n")
    }
  }

  input
}

test "an unrolled pass doesn't change a matrix's rows" with scenarios {
  var input = stored_by_columns(10, 10, 4)
  for i in 0..100 { input.add("load {3 + i % 4} {4 * i} 4\n") }
  expected = """
    struct type_1 \{
      uint32_t array_0[10][10];         // 100 stores by 0x2; 100 loads by 0x3, 0x4, 0x5, 0x6
    };
    """
  expect run_tool("", input).stdout.contains(expected)
}

test "reading a board's diagonals doesn't change its rows" with scenarios {
  var input = stored_by_columns(6, 7, 1)
  for row in 3..6 {
    for column in 0..4 {
      for i in 0..4 { input.add("load 3 {7 * (row - i) + column + i} 1\n") }
    }
  }

  expected = """
    struct type_1 \{
      uint8_t array_0[6][7];            // 42 stores by 0x2; 48 loads by 0x3
    };
    """
  expect run_tool("", input).stdout.contains(expected)
}

test "the shorter rows win a tie, though the longer were shown first" with scenarios {
  var input = "alloc 1 0 12\n"
  for i in 0..12 { input.add("store 0x10 {4 * (i % 3) + i / 3} 1\n") }
  for i in 0..12 { input.add("load 0x14 {3 * (i % 4) + i / 4} 1\n") }
  types = """
    // 1 object of 12 bytes, allocated by 0x1
    struct type_1 \{
      uint8_t array_0[4][3];            // 12 stores by 0x10; 12 loads by 0x14
    };
    """
  expect_types("", input, types)
}
