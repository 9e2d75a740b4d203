// What the tests of several modules share.
import ./capture { Pulse }
import ./line_code { LineCode, Range, Scheme, Widths }
import ./transmitter { Durations }

fn around(short: Int, long: Int) -> Widths {
  Widths {
    short: Range { low: short * 3 / 4, high: short * 5 / 4 },
    long: Range { low: long * 3 / 4, high: long * 5 / 4 },
  }
}

// The code that reads what `transmitter.typical` sends.
pub fn typical_code(scheme: Scheme) -> LineCode {
  widths = around(500, 1000)
  match scheme {
    :gap_width => LineCode { scheme, on: Widths { short: widths.short }, off: around(1000, 2000) }
    :pulse_width | :transitions => LineCode { scheme, on: widths, off: widths }
  }
}

pub fn timed(durations: [Durations]) -> List<Pulse> {
  var pulses = List<Pulse>(), start = 0
  for next in durations {
    pulses.push(Pulse { start, on: next.on, off: next.off })
    start += next.on + next.off
  }

  pulses
}
