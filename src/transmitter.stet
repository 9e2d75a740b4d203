// Turns bits into pulses, as a sensor would. The simulator and the tests use it.
import ./line_code { Scheme }

// Nothing that's made up lasts longer than the minute between a probe's bursts.
pub type Length = Int where 0 <= it <= 60_000_000

pub data Durations { on: Length, off: Length }

// `on` and `off` each have the width for a 0 and then for a 1. For transitions, they have the width
// of half a bit and then of a whole one. `pause` follows each copy.
pub data Transmitter { scheme: Scheme, on: [Length; 2], off: [Length; 2], pause: Length }

pub table typical(scheme: Scheme) -> Transmitter {
  :pulse_width => Transmitter { scheme, on: [500, 1000], off: [1000, 500], pause: 8000 }
  :gap_width   => Transmitter { scheme, on: [500, 500], off: [1000, 2000], pause: 4000 }
  :transitions => Transmitter { scheme, on: [500, 1000], off: [500, 1000], pause: 8000 }
}

// Returns the low bits of a number, highest first.
pub fn bits_of(number: Int, width: Size) -> List<Bool> {
  require width <= 64
  claim result.size == width

  List.filled_by(width, at => (number >> (width - 1 - at)) & 1 == 1)
}

// Returns one copy of a message.
pub fn Transmitter.send(self, bits: [Bool]) -> List<Durations> {
  require not bits.is_empty()

  var pulses = match @scheme {
    :pulse_width | :gap_width =>
      bits.map(bit => Durations { on: @on[Int(bit)], off: @off[Int(bit)] })
    :transitions => @send_transitions(bits)
  }

  // It takes one more pulse to show where the last gap ends.
  if @scheme is :gap_width { pulses.push(Durations { on: @on[0], off: 0 }) }
  edit last = pulses.last() else panic("each bit is on for some of its time")
  last.off = @pause
  pulses
}

fn Transmitter.send_transitions(self, bits: [Bool]) -> List<Durations> {
  var halves = List<Bool>(), pulses = List<Durations>()
  for bit in bits { halves.extend([bit, not bit]) }
  for run in halves.chunks_by(is_on => is_on) {
    if run.size > 2 { panic("each bit has an edge in its middle") }
    if run[0] {
      pulses.push(Durations { on: @on[run.size - 1], off: 0 })
    } else if not pulses.is_empty() {
      pulses[pulses.size - 1].off = @off[run.size - 1]
    }
  }

  pulses
}
