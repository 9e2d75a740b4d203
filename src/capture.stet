// Reads a capture, which has one pulse on each line: how long the carrier was on, and then how long
// it was off, in microseconds. Blank lines are skipped, and # or ; begins a comment.
//
// The parser takes chunks of any size and keeps none of their bytes, so even an endless line takes
// no memory.

// This is over 3,000 years. It leaves room in an Int to add times, and to append a digit to one.
pub const max_micros = 100_000_000_000_000_000

pub type Micros = Int where 0 <= it <= max_micros

// `start` is counted from the beginning of the capture.
pub data Pulse { start: Micros, on: Micros, off: Micros }

pub table Problem | message: Str {
  not_a_pulse     | "expected two whole numbers, the microseconds on and off"
  too_long        | "the capture would last for over 3,000 years"
}

pub data BadLine { number: Int, problem: Problem }

// Where the parser is in the current line.
type Place = before_on | in_on | before_off | in_off | after_off | in_comment

pub type Parser {
  place: Place = :before_on,
  on: Micros = 0,
  off: Micros = 0,
  line_number: Int = 1,
  pub readonly elapsed: Micros = 0,
}

pub fn Parser.new() -> Parser { Parser {} }

// Calls `handle` with each pulse that this chunk completes.
pub fn Parser.feed<E>(edit self, chunk: [u8], handle: fn(Pulse) fails E) {
  for byte in chunk {
    if @step(byte) is some(pulse) { handle(pulse) }
  }
}

// Ends the input, whose last line needs no line feed.
pub fn Parser.finish<E>(edit self, handle: fn(Pulse) fails E) { @feed("\n", handle) }

fn Parser.step(edit self, byte: u8) -> Pulse? {
  if @place is :in_comment and byte != '\n' { return none }
  match byte {
    '0'..='9' => @add_digit(byte - '0')
    ' ' | '\t' | '\r' => {
      if @place is :in_on { @place = :before_off }
      if @place is :in_off { @place = :after_off }
    }
    '#' | ';' | '\n' => {
      pulse = @end_numbers()
      @place = if byte == '\n' { :before_on } else { :in_comment }
      if byte == '\n' { @line_number += 1 }
      return pulse
    }
    else => fail @bad_line(:not_a_pulse)
  }

  none
}

fn Parser.add_digit(edit self, digit: u8) {
  match @place {
    :before_on | :in_on => {
      @on = Micros.of(@on * 10 + digit) else fail @bad_line(:too_long)
      @place = :in_on
    }
    :before_off | :in_off => {
      @off = Micros.of(@off * 10 + digit) else fail @bad_line(:too_long)
      @place = :in_off
    }
    :after_off | :in_comment => fail @bad_line(:not_a_pulse)
  }
}

// Returns the pulse that the line holds, if there's one that hasn't been returned yet.
fn Parser.end_numbers(edit self) -> Pulse? {
  match @place {
    :before_on | :in_comment => none
    :in_on | :before_off => fail @bad_line(:not_a_pulse)
    :in_off | :after_off => @next_pulse(replace(edit @on, 0), replace(edit @off, 0))
  }
}

fn Parser.next_pulse(edit self, on: Micros, off: Micros) -> Pulse {
  start = @elapsed
  @elapsed = Micros.of(start + on + off) else fail @bad_line(:too_long)
  Pulse { start, on, off }
}

fn Parser.bad_line(self, problem: Problem) -> BadLine { BadLine { number: @line_number, problem } }
