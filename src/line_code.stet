// How a sensor turns bits into pulses.
import cli
import ./capture { Micros }

// What carries the bits. A 1 is a long pulse, a long gap, or a fall in the middle of the bit's time
// (Manchester code). A sensor may mean the opposite, which shows up as an inverted field.
pub table Scheme | label: Str    | varies_pulses: Bool | varies_gaps: Bool {
  pulse_width    | "pulse-width" | true                | false
  gap_width      | "gap-width"   | false               | true
  transitions    | "transitions" | true                | true
}

pub Scheme is cli.Cli

// The durations from `low` to `high`, including both.
pub data Range { low: Micros, high: Micros } where low <= high

// The one or two widths that a sensor uses for its pulses, or for its gaps.
pub data Widths { short: Range, long: Range? = none }
  where if long is some(range) { short.high < range.low }

pub inline fn Widths.longest(self) -> Range { @long else @short }

// What a duration means. An overlong one separates copies, and an odd one is damage.
pub type Symbol = short | long | odd | overlong

// Short and long are as unpredictable as the bits, so no branch depends on which one it is.
pub inline fn Widths.classify(self, duration: Micros) -> Symbol {
  claim (result is :short) == (@short.low <= duration <= @short.high)
  claim (result is :long) == (@long is some(range) and range.low <= duration <= range.high)
  claim (result is :overlong) == (duration > @short.high and duration > (@long?.high else 0))

  longest = @longest()
  if duration > longest.high { return :overlong }
  is_long = duration > @short.high
  if (duration < @short.low) | (is_long & (duration < longest.low)) { return :odd }
  if is_long { :long } else { :short }
}

// Whatever carries the bits needs two widths.
pub data LineCode { scheme: Scheme, on: Widths, off: Widths }
  where (on.long is not none or not scheme.varies_pulses),
    (off.long is not none or not scheme.varies_gaps)

test "a duration is classified by the range that it's in" {
  two = Widths { short: Range { low: 3, high: 5 }, long: Range { low: 7, high: 9 } }
  expect [2, 3, 5, 6, 7, 9, 10].map(duration => two.classify(duration))
    == [:odd, :short, :short, :odd, :long, :long, :overlong]
  one = Widths { short: two.short }
  expect [2, 3, 5, 6].map(duration => one.classify(duration)) == [:odd, :short, :short, :overlong]
}
