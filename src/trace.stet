// Reads one line of a trace. README.md describes the format.

must not panic

// The widest access is that of a 512-bit vector.
pub const max_width = 64

pub type Width = Int where 1 <= it <= max_width

// A load or a store.
pub data Access { instruction: u64, is_store: Bool, address: u64, width: Width, value: u64? }

pub type Event =
  | alloc(site: u64, address: u64, size: Size)
  | free(address: u64)
  | access(Access)
  | bulk_copy(instruction: u64, to: u64, from: u64, size: Size)
  | bulk_fill(instruction: u64, to: u64, size: Size)

pub table SyntaxError | message: LogLine {
  unknown_event       | "expected alloc, free, load, store, copy or fill"
  missing_operand     | "an operand is missing"
  extra_operand       | "there are too many operands"
  bad_number          | "expected a 64-bit number, in decimal or in hex after 0x"
  bad_size            | "a size can't be above 2^56"
  bad_width           | "a width has to be from 1 to 64"
  bad_value           | "the value doesn't fit in the width"
}

// Returns none for a line that's blank, or is only a comment.
pub fn parse(line: [u8]) -> Event? {
  var words = Words { rest: line }
  event: Event = match try words.next() {
    "load" => :access(words.access(is_store: false))
    "store" => :access(words.access(is_store: true))
    "alloc" => :alloc(words.number(), words.number(), words.size())
    "free" => :free(words.number())
    "copy" => :bulk_copy(words.number(), words.number(), words.number(), words.size())
    "fill" => :bulk_fill(words.number(), words.number(), words.size())
    else => fail SyntaxError.unknown_event
  }

  if words.next() is not none { fail SyntaxError.extra_operand }
  event
}

const blanks = ascii_set(" \t\r")
const word_ends = ascii_set(" \t\r#")

type Words { rest: [u8] }

// Returns none at the end of the line, or at a comment.
fn Words.next(edit self) -> [u8]? {
  text = @rest[@rest.skip(0, blanks)..]
  end = text.find_in_or_end(word_ends)
  @rest = text[end..]
  if end == 0 { none } else { text[..end] }
}

fn Words.number(edit self) -> u64 { parse_number(@next() else fail SyntaxError.missing_operand) }

fn Words.size(edit self) -> Size { Size.of(@number()) else fail SyntaxError.bad_size }

fn Words.access(edit self, is_store: Bool) -> Access {
  instruction = @number()
  address = @number()
  width = Width.of(@number()) else fail SyntaxError.bad_width
  value: u64? = if @next() is some(word) { parse_value(word, width) } else { none }
  Access { instruction, is_store, address, width, value }
}

pub fn parse_number(word: [u8]) -> u64 {
  number = match word {
    ['0', 'x' | 'X', ..] => word[2..].parse_digits_u64(16)
    else => word.parse_digits_u64(10)
  }

  number else fail SyntaxError.bad_number
}

// A negative value stands for its two's complement.
fn parse_value(word: [u8], width: Width) -> u64 {
  largest = u64.max_value() >> (64 - 8 * min(width, 8))
  if word.strip_prefix("-") is some(digits) {
    magnitude = parse_number(digits)
    if magnitude > largest / 2 + 1 { fail SyntaxError.bad_value }
    return (u64(0) -% magnitude) & largest
  }

  value = parse_number(word)
  if value > largest { fail SyntaxError.bad_value }
  value
}
