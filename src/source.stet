// The passes over a capture. None of them keeps its pulses, so working out a signal takes several.
import io
import ./burst { Burst }
import ./capture { Micros, Parser, Pulse }
import ./counts { add_counts }
import ./frame { FrameSize, max_bits, min_bits }
import ./gate { Gate }
import ./line_code { LineCode }
import ./listener { Listener }
import ./output
import ./receiver { Signal }
import ./rehearsal { Rehearsal }
import ./slicer { Piece, Slicer }
import ./squelch { Setting }
import ./survey { Survey }
import ./trial { Guess, Trial }

// Calls `handle` with each pulse that's left in the input, and returns how long they lasted.
fn each_pulse<E>(edit input: io.Reader, handle: fn(Pulse) fails E) -> Micros {
  // The reader's buffer only grows to what's asked of it, which is never more than a byte.
  claim before io.Reader.fill(_, wanted) { wanted == 1 }

  var parser = Parser.new()
  while input.fill(1) > 0 {
    parser.feed(input.buffered(), handle)
    input.skip(input.buffered().size)

    // A live stream never ends, so lost output has to stop it. The next read would flush anyway.
    output.flush()
  }

  parser.finish(handle)
  parser.elapsed
}

// Calls `handle` with each burst that's left in the input, as soon as it has ended. Returns how
// long the input lasted.
pub fn each_burst<E>(edit input: io.Reader, signal: Signal, handle: fn(Burst) fails E) -> Micros {
  var listener = Listener.new(signal)
  length = each_pulse(edit input, pulse => listener.push(pulse, handle))
  listener.finish(handle)
  length
}

pub table Unreadable | message: Str {
  not_a_file         | "the capture is read several times, so save it in a file first"
  no_code            | "neither the pulses nor the gaps come in two widths, so they carry no bits"
  no_frames          | "the capture has no undamaged frame of 8 to 256 bits"
}

pub fn rewind(edit input: io.Reader) {
  if input.size() is none {
    _ = input.fill(1)  // A folder has no size either, and reading it gives the right failure.
    fail Unreadable.not_a_file
  }

  _ = input.seek(0)
}

// Reads the capture from its start, and returns how long it lasts. With a tight setting, `handle`
// only gets the pulses in and around the bursts.
fn replay(edit input: io.Reader, setting: Setting, handle: fn(Pulse)) -> Micros {
  rewind(edit input)
  if setting is :loose { return each_pulse(edit input, handle) }
  var gate = Gate.new()
  each_pulse(edit input, pulse => gate.push(pulse, handle))
}

// The survey of a whole capture, and how long the capture lasts.
pub data Overview { survey: Survey, length: Micros }

pub fn take_survey(edit input: io.Reader, setting: Setting = :loose) -> Overview {
  var survey = Survey.new(setting)
  length = replay(edit input, setting, pulse => survey.add(pulse))
  Overview { survey, length }
}

pub fn find_signal(edit input: io.Reader, survey: Survey, silence: Micros) -> Signal {
  guesses = survey.guesses()
  trials = run_trials(edit input, survey, guesses)

  // Enough hiss has more frames than a sensor does, and two close widths can pass for one. A closer
  // survey sees through both, but can miss a short burst or split a jittery width.
  var closer = if survey.has_hiss() { take_survey(edit input, :tight).survey } else { copy survey }
  closer.sharpen()
  if survey.has_hiss() or closer.guesses() != guesses {
    first = best_of(trials)?.guess
    if look_again(edit input, closer, first, silence) is some(signal) { return signal }
  }

  if trials.is_empty() { fail Unreadable.no_code }
  settle(edit input, survey, finalists_in(trials), silence) else fail Unreadable.no_frames
}

// Sets the `first` guess against the best from a closer survey. Returns none if neither finds a
// frame in what that surveyed.
fn look_again(edit input: io.Reader, survey: Survey, first: Guess?, silence: Micros) -> Signal? {
  earlier: List<Guess> = if first is some(guess) { [guess] } else { [] }
  trials = run_trials(edit input, survey, earlier + survey.guesses())
  finalists = finalists_in(trials[..earlier.size]) + finalists_in(trials[earlier.size..])
  settle(edit input, survey, finalists, silence)
}

// Returns the best trial, and the best in Manchester code if that's another.
fn finalists_in(trials: [Trial]) -> List<Trial> {
  best = best_of(trials) else return []
  manchester = best_of(trials.filter(trial => trial.guess.code.scheme is :transitions))
  if manchester is some(other) and other.guess != best.guess { [best, other] } else { [best] }
}

// A code can gain a few points by taking a stop pulse for a bit, or Manchester code's long gaps for
// pauses. So their logs settle a close race. Returns none if no finalist finds a frame.
fn settle(edit input: io.Reader, survey: Survey, finalists: [Trial], silence: Micros) -> Signal? {
  top_score = (try best_of(finalists)).score()
  var signals = List<Signal>()
  for trial in finalists.sorted_by(trial => -trial.score()) {
    if 4 * trial.score() < 3 * top_score { continue }
    frame_size = find_frame_size(edit input, survey.setting, trial.guess.code) else continue
    signals.push(Signal { code: trial.guess.code, frame_size, silence })
  }

  variants = signals.flat_map(signal => variants_of(signal, survey))
  fullest_log(edit input, try signals.first(), signals + variants)
}

// Returns the signals that differ from this one in their ranges, and might log more.
fn variants_of(signal: Signal, survey: Survey) -> List<Signal> {
  var codes: List<LineCode> = [survey.recentered(signal.code)]
  if survey.setting is :tight { codes.push(survey.narrowed(signal.code)) }
  codes.map(code => Signal { ..signal, code })
}

// Returns the first signal, unless one of the others gives a better log of the whole capture.
fn fullest_log(edit input: io.Reader, first: Signal, others: [Signal]) -> Signal {
  var signals: List<Signal> = [first]
  for other in others { signals.push_unique(other) }
  if signals.size == 1 { return first }
  var rehearsals = signals.map(Rehearsal.new)
  rewind(edit input)
  _ = each_pulse(edit input, pulse => {
    for edit rehearsal in rehearsals { rehearsal.add(pulse) }
  })

  for edit rehearsal in rehearsals { rehearsal.finish() }
  (rehearsals.max_by(rehearsal => rehearsal.score()) else never).signal
}

// There can be nearly 200 guesses, so a long capture is only tried in evenly spaced stretches.
const stretch_pulses = 4096
const sample_pulses = 1 << 20

// Tries each guess on the pulses that were surveyed.
fn run_trials(edit input: io.Reader, survey: Survey, guesses: [Guess]) -> List<Trial> {
  claim if succeeds { result.size == guesses.size }

  period = stretch_pulses * (survey.pulse_count / sample_pulses + 1)
  var trials = guesses.map(Trial.new), seen: Size = 0
  _ = replay(edit input, survey.setting, pulse => {
    if seen < stretch_pulses {
      for edit trial in trials { trial.add(pulse) }
    }

    seen += 1
    if seen == period { seen = 0 }
  })

  for edit trial in trials { trial.finish() }
  trials
}

// Returns the earliest of those that tie, which is the likeliest.
fn best_of(trials: [Trial]) -> Trial? { trials.max_by(trial => trial.score()) }

// Returns the size of the undamaged pieces that hold the most bits between them. Counting pieces
// instead could choose a short preamble that's sent before each copy.
fn find_frame_size(edit input: io.Reader, setting: Setting, code: LineCode) -> FrameSize? {
  var slicer = Slicer.new(code), bits_by_size: [Size; max_bits + 1] = [0; max_bits + 1]
  _ = replay(edit input, setting, pulse => count_bits(edit bits_by_size, slicer.push(pulse)))
  count_bits(edit bits_by_size, slicer.end_piece())
  size = min_bits + (bits_by_size[min_bits..].find_max_by(bits => bits) else never)
  if bits_by_size[size] > 0 { size } else { none }
}

fn count_bits(edit bits_by_size: [Size; max_bits + 1], piece: Piece?) {
  claim never allocates

  if piece?.frame is some(frame) {
    bits_by_size[frame.size] = add_counts(bits_by_size[frame.size], frame.size)
  }
}
