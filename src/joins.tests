import server/scenarios { CommandResult }
import ./command { expect_refusal, mistakes, run_tool }
import ./printed { read_types }
import ./ranges { Range }
import ./recorder { Recorder }
import ./replay { recording_of }
import ./report
import ./routines { Routines }

test "--joins lists the ordinary instructions that touched unlike objects" with scenarios {
  input = """
    alloc 2 0x1000 24
    alloc 1 0x2000 16
    alloc 2 0x3000 2048
    alloc 3 0x4000 1
    alloc 3 0x5000 9
    alloc 1 0x6000 16
    load 0x30 0x4000 1
    load 0x30 0x5000 1
    load 0x20 0x1000 4
    store 0x20 0x2000 8 5
    load 0x20 0x3000 4
    store 0x10 0x2008 4 1
    store 0x10 0x6008 4 1
    copy 0x40 0x1000 0x5000 8
    """
  (arguments, stdout) = each(
    (
      "--joins",
      """
        0x20 in type_1: 16 bytes from 0x1, 24 to 2,048 bytes from 0x2
        0x30 in type_2: 1 to 9 bytes from 0x3

        """,
    ),
    ("--joins --helper 0x20", "0x30 in type_3: 1 to 9 bytes from 0x3\n"),
    ("--joins --helper 0x20 --bulk 0x30", ""),
  )
  expect run_tool(arguments, input) == CommandResult { stdout }
}

test "a join's sites stop at six without --full, but no line is left out" with scenarios {
  var input = ""
  for site in reverse 1..=8 {
    input.add("alloc {site} {site} 1\n")
    for instruction in reverse 1..=8 { input.add("load {instruction} {site} 1\n") }
  }

  start = List.filled_by(6, i => "1 byte from 0x{i + 1}").join(", ")
  (arguments, end) =
    each(("--joins", " and 2 more"), ("--joins --full", ", 1 byte from 0x7, 1 byte from 0x8"))
  stdout = List.filled_by(8, i => "0x{i + 1} in type_1: {start}{end}\n").join("")
  expect run_tool(arguments, input) == CommandResult { stdout }
}

test "a bad trace gets no report" with scenarios {
  input = "alloc 1 100 8\nalloc 2 300 8\nload 3 100 1\nload 3 300 1\n"
  for (line, message) in mistakes { expect_refusal("--joins", input + line, 5, message) }
}

type Few = Int where 0 <= it < 6
type Site = Int where 0 <= it < 3
type ObjectSize = Int where 2 <= it <= 4

// Instruction 4 is a helper, and 5 is bulk.
test "the report agrees with a plain search, and with the declarations' names" (
  objects: [(Site, ObjectSize); 6],
  accesses: [(Few, Few, Bool)],
) {
  var lines = List.filled_by(6, id => "alloc {objects[id].0} {8 * id} {objects[id].1}")
  for (instruction, id, is_store) in accesses {
    lines.push("{if is_store { "store" } else { "load" }} {instruction} {8 * id} {1 + id % 2}")
  }

  named = Routines([Range { first: 4, last: 4 }], [Range { first: 5, last: 5 }])
  recording = recording_of(lines, Recorder(8, named, finds_joins: true))
  types = read_types(report.write(recording, true))

  var expected = ""
  for instruction in 0..4 {
    touched = accesses.filter(access => access.0 == instruction).map(access => objects[access.1])
    if Set.of(touched).size < 2 { continue }

    var parts = List<Text>()
    for site in 0..3 {
      sizes = touched.filter(object => object.0 == site).map(object => object.1)
      (some(low), some(high)) = (sizes.min(), sizes.max()) else continue
      parts.push("{low}{if low == high { "" } else { " to {high}" }} bytes from 0x{site}")
    }

    own = types.first_where(printed => printed.lines.any(line => {
      ["load", "store"].any(verb => line.credits(verb, "0x{instruction}"))
    })) else panic("no type has the instruction")

    expected.add("0x{instruction} in {own.name}: {parts.join(", ")}\n")
  }

  expect report.write_joins(recording.joins, true) == expected
}
