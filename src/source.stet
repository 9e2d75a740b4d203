// The passes over a capture. None of them keeps its pulses, so learning takes several.
import io
import ./burst { Burst }
import ./burst { Burst }
import ./capture { Micros, Parser, Pulse }
import ./gate { Gate }
import ./listener { Listener }
import ./output
import ./receiver { Signal }
import ./squelch { Setting }
import ./survey { Survey }

// Calls `handle` with each pulse that's left in the input, and returns how long they lasted.
fn each_pulse<E>(edit input: io.Reader, handle: fn(Pulse) fails E) -> Micros {
  // The reader's buffer only grows to what's asked of it, which is never more than a byte.
  claim before io.Reader.fill(_, wanted) { wanted == 1 }

  var parser = Parser.new()
  while input.fill(1) > 0 {
    parser.feed(input.buffered(), handle)
    input.skip(input.buffered().size)

    // A live stream never ends, so lost output has to stop it. The next read would flush anyway.
    output.flush()
  }

  parser.finish(handle)
  parser.elapsed
}

// Calls `handle` with each burst that's left in the input, as soon as it has ended. Returns how
// long the input lasted.
pub fn each_burst<E>(edit input: io.Reader, signal: Signal, handle: fn(Burst) fails E) -> Micros {
  var listener = Listener.new(signal)
  length = each_pulse(edit input, pulse => listener.push(pulse, handle))
  listener.finish(handle)
  length
}

// A pipe can't be read again.
pub data NotAFile {}

pub fn rewind(edit input: io.Reader) {
  if input.size() is none {
    _ = input.fill(1)  // A folder has no size either, and reading it gives the right failure.
    fail NotAFile {}
  }

  _ = input.seek(0)
}

// Which of a capture's pulses a pass gets: all of them, or just those that a Gate lets through.
pub type Scope = everything | around_bursts

// Reads the capture from its start, and returns how long it lasts.
pub fn replay(edit input: io.Reader, scope: Scope, handle: fn(Pulse)) -> Micros {
  rewind(edit input)
  if scope is :everything { return each_pulse(edit input, handle) }
  var gate = Gate.new()
  each_pulse(edit input, pulse => gate.push(pulse, handle))
}

// The survey of a capture, and how long the whole capture lasts.
pub data Overview { survey: Frozen<Survey>, length: Micros }

pub fn take_survey(
  edit input: io.Reader,
  scope: Scope = :everything,
  squelch: Setting = :loose,
) -> Overview {
  var survey = Survey.new(squelch)
  length = replay(edit input, scope, pulse => survey.add(pulse))
  Overview { survey: Frozen.of(survey), length }
}
