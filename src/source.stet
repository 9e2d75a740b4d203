// The passes over a capture. None of them keeps its pulses, so working out a signal takes several.
import io
import ./capture { Micros, Parser, Pulse }
import ./counts { add_counts }
import ./frame { FrameSize, max_bits, min_bits }
import ./line_code { LineCode }
import ./listener { Listener }
import ./output
import ./receiver { Burst, Signal }
import ./rehearsal { Rehearsal }
import ./slicer { Piece, Slicer }
import ./survey { Survey }
import ./trial { Trial }

// Calls `handle` with each pulse that's left in the input, and returns how long they lasted.
fn each_pulse<E>(edit input: io.Reader, handle: fn(Pulse) fails E) -> Micros {
  // The reader's buffer only grows to what's asked of it, which is never more than a byte.
  claim before io.Reader.fill(_, wanted) { wanted == 1 }

  var parser = Parser.new()
  while input.fill(1) > 0 {
    parser.feed(input.buffered(), handle)
    input.skip(input.buffered().size)

    // A live stream never ends, so lost output has to stop it. The next read would flush anyway.
    output.flush()
  }

  parser.finish(handle)
  parser.elapsed
}

// Calls `handle` with each burst that's left in the input, as soon as it has ended. Returns how
// long the input lasted.
pub fn each_burst<E>(edit input: io.Reader, signal: Signal, handle: fn(Burst) fails E) -> Micros {
  var listener = Listener.new(signal)
  length = each_pulse(edit input, pulse => listener.push(pulse, handle))
  listener.finish(handle)
  length
}

pub table Unreadable | message: Str {
  not_a_file         | "the capture is read several times, so save it in a file first"
  no_code            | "neither the pulses nor the gaps come in two widths, so they carry no bits"
  no_frames          | "the capture has no undamaged frame of 8 to 256 bits"
}

pub fn rewind(edit input: io.Reader) {
  if input.size() is none {
    _ = input.fill(1)  // A folder has no size either, and reading it gives the right failure.
    fail Unreadable.not_a_file
  }

  _ = input.seek(0)
}

// Returns the survey of the whole capture, and how long the capture lasts.
pub fn take_survey(edit input: io.Reader) -> (Survey, Micros) {
  rewind(edit input)
  var survey = Survey.new()
  length = each_pulse(edit input, pulse => survey.add(pulse))
  (survey, length)
}

pub fn find_signal(edit input: io.Reader, survey: Survey, silence: Micros) -> Signal {
  code = find_code(edit input, survey) else fail Unreadable.no_code
  frame_size = find_frame_size(edit input, code) else fail Unreadable.no_frames
  signal = Signal { code, frame_size, silence }
  fullest_log(edit input, signal, [Signal { ..signal, code: survey.recentered(code) }])
}

// Returns the first signal, unless one of the others gives a better log of the whole capture.
fn fullest_log(edit input: io.Reader, first: Signal, others: [Signal]) -> Signal {
  var signals: List<Signal> = [first]
  for other in others { signals.push_unique(other) }
  if signals.size == 1 { return first }
  var rehearsals = signals.map(Rehearsal.new)
  rewind(edit input)
  _ = each_pulse(edit input, pulse => {
    for edit rehearsal in rehearsals { rehearsal.add(pulse) }
  })

  for edit rehearsal in rehearsals { rehearsal.finish() }
  (rehearsals.max_by(rehearsal => rehearsal.score()) else never).signal
}

// There can be nearly 200 guesses, so a long capture is only tried in evenly spaced stretches.
const stretch_pulses = 4096
const sample_pulses = 1 << 20

// Returns the guess that reads the capture best, or the likeliest of those that tie.
fn find_code(edit input: io.Reader, survey: Survey) -> LineCode? {
  rewind(edit input)
  period = stretch_pulses * (survey.pulse_count / sample_pulses + 1)
  var trials = survey.guesses().map(Trial.new), seen: Size = 0
  _ = each_pulse(edit input, pulse => {
    if seen < stretch_pulses {
      for edit trial in trials { trial.add(pulse) }
    }

    seen += 1
    if seen == period { seen = 0 }
  })

  for edit trial in trials { trial.finish() }
  trials.max_by(trial => trial.score())?.guess.code
}

// Returns the size of the undamaged pieces that hold the most bits between them. Counting pieces
// instead could choose a short preamble that's sent before each copy.
fn find_frame_size(edit input: io.Reader, code: LineCode) -> FrameSize? {
  rewind(edit input)
  var slicer = Slicer.new(code), bits_by_size: [Size; max_bits + 1] = [0; max_bits + 1]
  _ = each_pulse(edit input, pulse => count_bits(edit bits_by_size, slicer.push(pulse)))
  count_bits(edit bits_by_size, slicer.finish())
  size = min_bits + (bits_by_size[min_bits..].find_max_by(bits => bits) else never)
  if bits_by_size[size] > 0 { size } else { none }
}

fn count_bits(edit bits_by_size: [Size; max_bits + 1], piece: Piece?) {
  claim never allocates

  if piece?.frame is some(frame) {
    bits_by_size[frame.size] = add_counts(bits_by_size[frame.size], frame.size)
  }
}
