fn value_of(line: Str) -> u64? {
  some(:access(access)) = parse(line) else panic("the line is an access")
  access.value
}

test "each kind of line is read" {
  expect parse("alloc 0x400 0x1000 24") == :alloc(0x400, 0x1000, 24)
  expect parse("free 4096") == :free(0x1000)
  expect parse("copy 1 2 3 4") == :bulk_copy(1, 2, 3, 4)
  expect parse("fill 1 2 3") == :bulk_fill(1, 2, 3)
  expect parse("load 0X4aB 16 4")
    == :access(Access { instruction: 0x4ab, is_store: false, address: 16, width: 4, value: none })
  expect parse("store 1 16 8 0xff")
    == :access(Access { instruction: 1, is_store: true, address: 16, width: 8, value: 255 })
}

test "blanks and comments are skipped" {
  expect parse(each("", " \t", "# load 1 2 4", "  #")) is none
  expect parse(each("\t free  7 ", "free 7# why", "free 7 # why", "free 7\r")) == :free(7)
}

test "a value may be negative, and has to fit its width" {
  expect value_of("load 1 2 1 255") == 255
  expect value_of("load 1 2 1 -128") == 128
  expect value_of("load 1 2 8 -1") == u64.max_value()
  expect value_of("load 1 2 16 0xffffffffffffffff") == u64.max_value()
  expect parse(each("load 1 2 1 256", "load 1 2 1 -129", "load 1 2 4 0x100000000")) fails :bad_value
}

test "a malformed line is refused" {
  expect parse(each("read 1 2 4", "LOAD 1 2 4", "loads 1 2 4")) fails :unknown_event
  expect parse(each("free", "load 1 2", "alloc 1 2 # 3", "copy 1 2 3")) fails :missing_operand
  expect parse(each("free 1 2", "load 1 2 4 5 6")) fails :extra_operand
  expect parse("free {each("x", "0x", "-1", "+1", "1f", "0x1g", "1.5")}") fails :bad_number
  expect parse("free {each("18446744073709551616", "0x10000000000000000")}") fails :bad_number
  expect parse("alloc 1 2 0x100000000000001") fails :bad_size
  expect parse(each("load 1 2 0", "load 1 2 65")) fails :bad_width
}

test "a number reads back in either base" (number: u64) {
  expect parse("free {number}") == :free(number)
  expect parse("free 0x{number.hex(1)}") == :free(number)
}
