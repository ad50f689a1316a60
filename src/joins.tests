import ./printed { read_types }
import ./ranges { Range }
import ./recorder { Recorder }
import ./replay { recording_of }
import ./report
import ./routines { Routines }

type Few = Int where 0 <= it < 6
type Site = Int where 0 <= it < 3
type ObjectSize = Int where 2 <= it <= 4

// Instruction 4 is a helper, and 5 is bulk.
test "the report agrees with a plain search, and with the declarations' names" (
  objects: [(Site, ObjectSize); 6],
  accesses: [(Few, Few, Bool)],
) {
  var lines = List.filled_by(6, id => "alloc {objects[id].0} {8 * id} {objects[id].1}")
  for (instruction, id, is_store) in accesses {
    lines.push("{if is_store { "store" } else { "load" }} {instruction} {8 * id} {1 + id % 2}")
  }

  named = Routines([Range { first: 4, last: 4 }], [Range { first: 5, last: 5 }])
  recording = recording_of(lines, Recorder(8, named, finds_joins: true))
  types = read_types(report.write(recording, true))

  var expected = ""
  for instruction in 0..4 {
    touched = accesses.filter(access => access.0 == instruction).map(access => objects[access.1])
    if Set.of(touched).size < 2 { continue }

    var parts = List<Text>()
    for site in 0..3 {
      sizes = touched.filter(object => object.0 == site).map(object => object.1)
      (some(low), some(high)) = (sizes.min(), sizes.max()) else continue
      parts.push("{low}{if low == high { "" } else { " to {high}" }} bytes from 0x{site}")
    }

    own = types.first_where(printed => printed.lines.any(line => {
      ["load", "store"].any(verb => line.credits(verb, "0x{instruction}"))
    })) else panic("no type has the instruction")

    expected.add("0x{instruction} in {own.name}: {parts.join(", ")}\n")
  }

  expect report.write_joins(recording.joins, true) == expected
}
