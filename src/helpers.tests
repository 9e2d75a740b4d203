// What the tests of several modules share.
import random
import ./capture { Pulse }
import ./line_code { LineCode, Range, Scheme, Widths }
import ./transmitter { Durations, Length, Transmitter }

// These have the shapes of codes that real sensors use.
pub table Sensor | scheme: Scheme | on: [Length; 2] | off: [Length; 2] | pause: Length {
  fixed_period   | :pulse_width   | [500, 1000]     | [1000, 500]      | 8000
  fixed_gap      | :pulse_width   | [500, 1500]     | [1000, 1000]     | 3000
  matching_gap   | :pulse_width   | [250, 500]      | [250, 500]       | 2000
  gaps           | :gap_width     | [500, 500]      | [1000, 2000]     | 4000
  slow_gaps      | :gap_width     | [480, 480]      | [2000, 4000]     | 9000
  manchester     | :transitions   | [488, 976]      | [488, 976]       | 10000
  stretched      | :transitions   | [620, 1120]     | [380, 880]       | 5000
}

pub fn Sensor.radio(self) -> Transmitter {
  Transmitter { scheme: @scheme, on: @on, off: @off, pause: @pause }
}

// The stop pulse is where the pulse of one more 0 would be, or else the closing pulse.
pub fn Sensor.send_with_stop(self, bits: [Bool], width: Length) -> List<Durations> {
  var pulses = @radio().send(if @scheme is :gap_width { copy bits } else { bits + [false] })
  pulses[pulses.size - 1].on = width
  pulses
}

fn around(short: Int, long: Int) -> Widths {
  Widths {
    short: Range { low: short * 3 / 4, high: short * 5 / 4 },
    long: Range { low: long * 3 / 4, high: long * 5 / 4 },
  }
}

// The code that reads what `transmitter.typical` sends.
pub fn typical_code(scheme: Scheme) -> LineCode {
  widths = around(500, 1000)
  match scheme {
    :gap_width => LineCode { scheme, on: Widths { short: widths.short }, off: around(1000, 2000) }
    :pulse_width | :transitions => LineCode { scheme, on: widths, off: widths }
  }
}

pub fn timed(durations: [Durations]) -> List<Pulse> {
  var pulses = List<Pulse>(), start = 0
  for next in durations {
    pulses.push(Pulse { start, on: next.on, off: next.off })
    start += next.on + next.off
  }

  pulses
}

pub fn length_of(pulses: [Durations]) -> Int { pulses.sum(pulse => pulse.on + pulse.off) }

pub fn with_last_gap(take pulses: List<Durations>, gap: Int) -> List<Durations> {
  pulses[pulses.size - 1].off = gap
  pulses
}

// Moves a width by up to `percent`, either way.
pub fn with_jitter(width: Int, percent: Int, edit rng: random.Rng) -> Int {
  width + width * rng.between(-10 * percent, 10 * percent) / 1000
}

pub fn jittered(pulses: [Durations], percent: Int, edit rng: random.Rng) -> List<Durations> {
  pulses.map(pulse => Durations {
    on: with_jitter(pulse.on, percent, edit rng),
    off: with_jitter(pulse.off, percent, edit rng),
  })
}
