// Turns bits into pulses, as a sensor would. The simulator and the tests use it.
import ./line_code { Scheme }

pub data Durations { on: Int, off: Int }

// `on` and `off` each have the width for a 0 and then for a 1. For transitions, they have the width
// of half a bit and then of a whole one. `pause` follows each copy.
pub data Transmitter { scheme: Scheme, on: [Int; 2], off: [Int; 2], pause: Int }

pub table typical(scheme: Scheme) -> Transmitter {
  :pulse_width => Transmitter { scheme, on: [500, 1000], off: [1000, 500], pause: 8000 }
  :gap_width   => Transmitter { scheme, on: [500, 500], off: [1000, 2000], pause: 4000 }
  :transitions => Transmitter { scheme, on: [500, 1000], off: [500, 1000], pause: 8000 }
}

// Returns the low bits of a number, highest first.
pub fn bits_of(number: Int, width: Size) -> List<Bool> {
  List.filled_by(width, at => (number >> (width - 1 - at)) & 1 == 1)
}

// Returns one copy of a message.
pub fn Transmitter.send(self, bits: [Bool]) -> List<Durations> {
  require not bits.is_empty()

  var pulses = match @scheme {
    :pulse_width | :gap_width =>
      bits.map(bit => Durations { on: @on[Int(bit)], off: @off[Int(bit)] })
    :transitions => @send_transitions(bits)
  }

  // It takes one more pulse to show where the last gap ends.
  if @scheme is :gap_width { pulses.push(Durations { on: @on[0], off: 0 }) }
  pulses[pulses.size - 1].off = @pause
  pulses
}

fn Transmitter.send_transitions(self, bits: [Bool]) -> List<Durations> {
  var halves = List<Bool>(), pulses = List<Durations>()
  for bit in bits { halves.extend([bit, not bit]) }
  for run in halves.chunks_by(is_on => is_on) {
    if run[0] {
      pulses.push(Durations { on: @on[run.size - 1], off: 0 })
    } else if not pulses.is_empty() {
      pulses[pulses.size - 1].off = @off[run.size - 1]
    }
  }

  pulses
}
