fn value_of(line: Str) -> u64? {
  some(:access(access)) = parse(line) else panic("the line is an access")
  access.value
}

test "each kind of line is read" {
  expect parse("alloc 0x400 0x1000 24") == :alloc(0x400, 0x1000, 24)
  expect parse("free 4096") == :free(0x1000)
  expect parse("copy 1 2 3 4") == :bulk_copy(1, 2, 3, 4)
  expect parse("fill 1 2 3") == :bulk_fill(1, 2, 3)
  expect parse("load 0X4aB 16 4")
    == :access(Access { instruction: 0x4ab, is_store: false, address: 16, width: 4, value: none })
  expect parse("store 1 16 8 0xff")
    == :access(Access { instruction: 1, is_store: true, address: 16, width: 8, value: 255 })
}

test "blanks and comments are skipped" {
  expect parse(each("", " \t", "# load 1 2 4", "  #")) is none
  expect parse(each("\t free  7 ", "free 7# why", "free 7 # why", "free 7\r")) == :free(7)
}

test "a value may be negative, and has to fit its width" {
  expect value_of("load 1 2 1 255") == 255
  expect value_of("load 1 2 1 -128") == 128
  expect value_of("load 1 2 8 -1") == u64.max_value()
  expect value_of("load 1 2 16 0xffffffffffffffff") == u64.max_value()
  expect parse(each("load 1 2 1 256", "load 1 2 1 -129", "load 1 2 4 0x100000000")) fails :bad_value
}

test "a malformed line is refused" {
  expect parse(each("read 1 2 4", "LOAD 1 2 4", "loads 1 2 4")) fails :unknown_event
  expect parse(each("free", "load 1 2", "alloc 1 2 # 3", "copy 1 2 3")) fails :missing_operand
  expect parse(each("free 1 2", "load 1 2 4 5 6")) fails :extra_operand
  expect parse("free {each("x", "0x", "-1", "+1", "1f", "0x1g", "1.5")}") fails :bad_number
  expect parse("free {each("18446744073709551616", "0x10000000000000000")}") fails :bad_number
  expect parse("alloc 1 2 0x100000000000001") fails :bad_size
  expect parse(each("load 1 2 0", "load 1 2 65")) fails :bad_width
}

test "a number reads back in either base" (number: u64) {
  expect parse("free {number}") == :free(number)
  expect parse("free 0x{number.hex(1)}") == :free(number)
}

// Words that are on one side or the other of each limit in the format.
table Word     | text: Str              | number: u64? {
  zero         | "0"                    | 0
  one          | "1"                    | 1
  two          | "0x2"                  | 2
  eight        | "08"                   | 8
  widest       | "64"                   | 64
  too_wide     | "0X41"                 | 65
  full_byte    | "0xfF"                 | 255
  past_byte    | "256"                  | 256
  largest_size | "0x100000000000000"    | 0x100_0000_0000_0000
  too_large    | "72057594037927937"    | 0x100_0000_0000_0001
  highest      | "18446744073709551615" | 0xffff_ffff_ffff_ffff
  too_high     | "0x10000000000000000"  | none
  no_digits    | "0x"                   | none
  separated    | "1_0"                  | none
  signed       | "+1"                   | none
  letters      | "1f"                   | none
}

// An operand is any number (n), a size (s), a width (w) or an optional value (v).
table Verb  | operands: Str {
  alloc     | "nns"
  free      | "n"
  load      | "nnwv"
  store     | "nnwv"
  bulk_copy | "nnns"
  bulk_fill | "nns"
}

// Says what README.md makes of a line, and returns none if it's malformed.
fn plain_parse(verb: Verb, words: [Word]) -> Event? {
  if not (verb.operands.trim_suffix("v").size <= words.size <= verb.operands.size) { return none }
  var n = List<u64>()
  for i, word in words {
    number = try word.number
    is_valid = match verb.operands[i] {
      's' => number <= 1 << 56
      'w' => 1 <= number <= 64
      'v' => n[2] >= 8 or number < u64(256).pow(Int(n[2]))
      else => true
    }

    if not is_valid { return none }
    n.push(number)
  }

  match verb {
    :alloc => :alloc(n[0], n[1], Int(n[2]))
    :free => :free(n[0])
    :load | :store => :access(Access {
      instruction: n[0],
      is_store: verb is :store,
      address: n[1],
      width: Int(n[2]),
      value: n.get(3),
    })
    :bulk_copy => :bulk_copy(n[0], n[1], n[2], Int(n[3]))
    :bulk_fill => :bulk_fill(n[0], n[1], Int(n[2]))
  }
}

fn check_line(verb: Verb, words: [Word]) {
  line = "{verb.name.trim_prefix("bulk_")} {words.map(word => word.text).join(" \t")}"
  match plain_parse(verb, words) {
    some(event) => expect parse(line) == event
    none => expect parse(line) fails SyntaxError(_)
  }
}

test "every line of a few such words is read as the format says" {
  verb = each(Verb.all)
  check_line(verb, [])
  for a in Word.all {
    check_line(verb, [a])
    for b in Word.all {
      check_line(verb, [a, b])
      check_line(verb, [:one, :two, a, b])
      check_line(verb, [a, b, :eight, :one])
      check_line(verb, [:one, :two, :eight, a, b])
      for c in Word.all { check_line(verb, [a, b, c]) }
    }
  }
}

test "a negative value fits if it's in the width's signed range" {
  width = each(1..=8)
  lowest = u64(1) << (8 * width - 1)
  expect value_of("load 1 2 {width} -{lowest}") == lowest
  expect value_of("load 1 2 {width} -1") == lowest + (lowest - 1)
  expect parse("load 1 2 {width} -{lowest + 1}") fails :bad_value
}
