// How a sensor turns bits into pulses.
import cli

// What carries the bits. A 1 is a long pulse, a long gap, or a fall in the middle of the bit's time
// (Manchester code). A sensor may mean the opposite, which shows up as an inverted field.
pub table Scheme | label: Str {
  pulse_width    | "pulse-width"
  gap_width      | "gap-width"
  transitions    | "transitions"
}

pub Scheme is cli.Cli
