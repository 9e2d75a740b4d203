// Streams the pulses of a capture from a file or a pipe.
import io
import ./capture { Micros, Parser, Pulse }

// Calls `handle` with each pulse that's left in the input, and returns how long they lasted.
pub fn each_pulse<E>(edit input: io.Reader, handle: fn(Pulse) fails E) -> Micros {
  var parser = Parser.new()
  while input.fill(1) > 0 {
    parser.feed(input.buffered(), handle)
    input.skip(input.buffered().size)
  }

  parser.finish(handle)
  parser.elapsed
}
