// Reads a capture, which has one pulse on each line: how long the carrier was on, and then how long
// it was off, in microseconds. Blank lines are skipped, and # or ; begins a comment. A byte-order
// mark may come first.
//
// The parser takes chunks of any size and keeps none of their bytes, so even an endless line takes
// no memory.

// This is over 3,000 years. It leaves room in an Int to add times, and to append a digit to one.
pub const max_micros = 100_000_000_000_000_000

pub type Micros = Int where 0 <= it <= max_micros

// `start` is counted from the beginning of the capture.
pub data Pulse { start: Micros, on: Micros, off: Micros }

pub table Problem | message: Str {
  not_a_pulse     | "expected two whole numbers, the microseconds on and off"
  too_long        | "the capture would last for over 3,000 years"
}

pub data BadLine { number: Int, problem: Problem }

pub const byte_order_mark: [u8; 3] = [0xef, 0xbb, 0xbf]

// Where the parser is in the current line. Only the first line begins `in_mark`.
type Place = in_mark | before_on | in_on | before_off | in_off | after_off | in_comment

pub type Parser {
  place: Place = :in_mark,
  mark_bytes: Int = 0,
  on: Micros? = 0,  // This is none if it's too long, which is no mistake if the line is cut off.
  off: Micros = 0,
  line_number: Int = 1,
  pub readonly elapsed: Micros = 0,
} where 0 <= mark_bytes <= byte_order_mark.size

pub fn Parser.new() -> Parser { Parser {} }

// Calls `handle` with each pulse that this chunk completes.
pub fn Parser.feed<E>(edit self, chunk: [u8], handle: fn(Pulse) fails E) {
  var at = 0
  while at < chunk.size {
    // Nearly every line is two short numbers with one space between, which take a load each.
    while @place is :before_on and at <= chunk.size - 16 {
      on = short_number(chunk.load_le64(at), ' ') else break
      off = short_number(chunk.load_le64(at + on.size), '\n') else break
      pulse = @next_pulse(on.value, off.value)
      @line_number += 1
      at += on.size + off.size
      handle(pulse)
    }

    if at == chunk.size { break }
    if @step(chunk[at]) is some(pulse) { handle(pulse) }
    at += 1
  }
}

// `size` includes the byte that ends the number.
data ShortNumber { value: u32, size: Int } where 2 <= size <= 8

// Reads one to seven digits and then `terminator`, from eight bytes that were loaded lowest first.
inline fn short_number(word: u64, terminator: u8) -> ShortNumber? {
  // A digit's byte becomes 0 to 9. Any other has a high bit set, at least once 6 is added to it. A
  // carry can only spoil bytes after the first of those.
  values = word ^ 0x3030_3030_3030_3030
  not_digits = (values | (values +% 0x0606_0606_0606_0606)) & 0xf0f0_f0f0_f0f0_f0f0
  count = not_digits.trailing_zeros() / 8
  if count == 0 or count == 8 or u8.wrap(word >> (8 * count)) != terminator { return none }

  // Shifting pads the number with leading zeros. Each multiplication then joins neighboring groups.
  digits = values <<% (64 - 8 * count)
  pairs = ((digits *% (1 + (10 << 8))) >> 8) & 0x00ff_00ff_00ff_00ff
  fours = ((pairs *% (1 + (100 << 16))) >> 16) & 0x0000_ffff_0000_ffff
  ShortNumber { value: u32((fours *% (1 + (10_000 << 32))) >> 32), size: count + 1 }
}

// Ends the input, whose last line needs no line feed. If that has just one number, the recorder
// stopped in the middle of it, and it's skipped.
pub fn Parser.finish<E>(edit self, handle: fn(Pulse) fails E) {
  if @place is not :in_on | :before_off { @feed("\n", handle) }
}

fn Parser.step(edit self, byte: u8) -> Pulse? {
  claim never allocates

  if @place is :in_mark and @skips_as_mark(byte) { return none }
  if @place is :in_comment and byte != '\n' { return none }
  match byte {
    '0'..='9' => @add_digit(byte - '0')
    ' ' | '\t' | '\r' => {
      if @place is :in_on { @place = :before_off }
      if @place is :in_off { @place = :after_off }
    }
    '#' | ';' | '\n' => {
      pulse = @end_numbers()
      @place = if byte == '\n' { :before_on } else { :in_comment }
      if byte == '\n' { @line_number += 1 }
      return pulse
    }
    else => fail @bad_line(:not_a_pulse)
  }

  none
}

// Returns whether the byte is the next of a byte-order mark. Part of a mark is malformed.
fn Parser.skips_as_mark(edit self, byte: u8) -> Bool {
  if byte_order_mark.get(@mark_bytes) == byte {
    @mark_bytes += 1
    return true
  }

  if 0 < @mark_bytes < byte_order_mark.size { fail @bad_line(:not_a_pulse) }
  @place = :before_on
  false
}

fn Parser.add_digit(edit self, digit: u8) {
  match @place {
    :in_mark | :before_on | :in_on => {
      if @on is some(on) { @on = Micros.of(on * 10 + digit) }
      @place = :in_on
    }
    :before_off | :in_off => {
      @off = Micros.of(@off * 10 + digit) else fail @bad_line(:too_long)
      @place = :in_off
    }
    :after_off | :in_comment => fail @bad_line(:not_a_pulse)
  }
}

// Returns the pulse that the line holds, if there's one that hasn't been returned yet.
fn Parser.end_numbers(edit self) -> Pulse? {
  on = replace(edit @on, 0) else fail @bad_line(:too_long)
  match @place {
    :in_mark | :before_on | :in_comment => none
    :in_on | :before_off => fail @bad_line(:not_a_pulse)
    :in_off | :after_off => @next_pulse(on, replace(edit @off, 0))
  }
}

fn Parser.next_pulse(edit self, on: Micros, off: Micros) -> Pulse {
  start = @elapsed
  @elapsed = Micros.of(start + on + off) else fail @bad_line(:too_long)
  Pulse { start, on, off }
}

fn Parser.bad_line(self, problem: Problem) -> BadLine { BadLine { number: @line_number, problem } }
