// Chooses a capture's signal, in stages that each leave fewer candidates for a costlier test:
//
// 1. A look surveys the widths, and guesses every code that they allow.
// 2. Trials run the guesses on a sample of the pulses, and pick a few finalists.
// 3. Each finalist gets a frame size, and some other ranges to try. Those are the candidates.
// 4. Rehearsals log the whole capture with each candidate, and the fullest log wins.
//
// Enough hiss has more frames than a sensor does, and two close widths can pass for one. A closer
// look sees through both, so the candidates come from that if there's cause for one. But it can
// miss a short burst or split a jittery width, so the first look's best guess stays in the race.
import io
import ./capture { Micros }
import ./counts { add_counts }
import ./frame { FrameSize, max_bits, min_bits }
import ./guesser
import ./histogram { Resolution }
import ./line_code { LineCode }
import ./ranges
import ./receiver { Signal }
import ./rehearsal { Rehearsal }
import ./slicer { Piece, Slicer }
import ./source { Scope, replay, take_survey }
import ./survey { Survey }
import ./trial { Guess, Trial }

pub table NoSignal | message: Str {
  no_code          | "neither the pulses nor the gaps come in two widths, so they carry no bits"
  no_frames        | "the capture has no undamaged frame of 8 to 256 bits"
}

// `survey` is of all the capture's pulses.
pub fn find_signal(edit input: io.Reader, survey: Frozen<Survey>, silence: Micros) -> Signal {
  first = Look.new(:everything, survey, :coarse)
  finalists = finalists_in(run_trials(edit input, first, first.guesses))

  var candidates = List<Signal>()
  if closer_look(edit input, first) is some(closer) {
    closer_finalists = run_rematch(edit input, closer, finalists.first()?.guess)
    candidates = candidates_from(edit input, closer, closer_finalists, silence)
  }

  if candidates.is_empty() {
    candidates = candidates_from(edit input, first, finalists, silence)
  }

  if candidates.is_empty() and first.guesses.is_empty() { fail NoSignal.no_code }
  with_fullest_log(edit input, candidates) else fail NoSignal.no_frames
}

// Stage 1. The trials and the frame sizes come from the same pulses that the look surveyed.
data Look {
  scope: Scope,
  survey: Frozen<Survey>,
  resolution: Resolution,
  guesses: List<Guess>,
  tries_narrow_ranges: Bool = false,
}

fn Look.new(scope: Scope, survey: Frozen<Survey>, resolution: Resolution) -> Look {
  Look { scope, survey, resolution, guesses: guesser.guesses(survey, resolution) }
}

// Returns none if a closer look would see nothing new.
fn closer_look(edit input: io.Reader, first: Look) -> Look? {
  if first.survey.has_hiss() {
    // The gate keeps hiss out of the trials, a tight squelch keeps the hiss beside each burst out
    // of the histograms, and narrow ranges let less of it pass for bits in the log.
    survey = take_survey(edit input, :around_bursts, squelch: :tight).survey
    return Look { ..Look.new(:around_bursts, survey, :fine), tries_narrow_ranges: true }
  }

  finer = Look.new(first.scope, first.survey, :fine)
  if finer.guesses == first.guesses { none } else { finer }
}

// Stage 2. There can be nearly 200 guesses, so a long capture is only tried in evenly spaced
// stretches.
const stretch_pulses = 4096
const sample_pulses = 1 << 20

fn run_trials(edit input: io.Reader, look: Look, guesses: [Guess]) -> List<Trial> {
  claim if succeeds { result.size == guesses.size }

  period = stretch_pulses * (look.survey.pulse_count / sample_pulses + 1)
  var trials = guesses.map(Trial.new), seen: Size = 0
  _ = replay(edit input, look.scope, pulse => {
    if seen < stretch_pulses {
      for edit trial in trials { trial.add(pulse) }
    }

    seen += 1
    if seen == period { seen = 0 }
  })

  for edit trial in trials { trial.finish() }
  trials
}

// Returns the best trial, and then the best in Manchester code if that's another. A code that takes
// Manchester's long gaps for pauses gets points for each half of a copy, and can come out ahead.
fn finalists_in(trials: [Trial]) -> List<Trial> {
  best = best_of(trials) else return []
  manchester = best_of(trials.filter(trial => trial.guess.code.scheme is :transitions))
  if manchester is some(other) and other.guess != best.guess { [best, other] } else { [best] }
}

// Returns the earliest of those that tie, which is the likeliest.
fn best_of(trials: [Trial]) -> Trial? { trials.max_by(trial => trial.score()) }

// Returns the first look's winner, and then the closer look's own finalists. The winner is tried
// again, so that all their scores come from the same pulses.
fn run_rematch(edit input: io.Reader, closer: Look, winner: Guess?) -> List<Trial> {
  kept: List<Guess> = if winner is some(guess) { [guess] } else { [] }
  trials = run_trials(edit input, closer, kept + closer.guesses)
  trials[..kept.size] + finalists_in(trials[kept.size..])
}

// Stage 3. Returns the likeliest first, and none if no finalist finds a frame. The histograms can't
// tell a far probe's widths from a stop pulse or damage, so moved ranges come after all the
// finalists' own, and only win with a better log.
fn candidates_from(
  edit input: io.Reader,
  look: Look,
  finalists: [Trial],
  silence: Micros,
) -> List<Signal> {
  var signals = List<Signal>()
  for trial in close_to_best(finalists) {
    frame_size = find_frame_size(edit input, look.scope, trial.guess.code) else continue
    signals.push_unique(Signal { code: trial.guess.code, frame_size, silence })
  }

  var candidates = copy signals
  for signal in signals {
    for code in look.with_moved_ranges(signal.code) {
      candidates.push_unique(Signal { ..signal, code })
    }
  }

  candidates
}

// Returns the trials that have at least three quarters of the best score, best first. A wrong code
// can gain a few points, as by taking a stop pulse for a bit, so the logs settle a close race.
fn close_to_best(trials: [Trial]) -> List<Trial> {
  best = best_of(trials) else return []
  trials.filter(trial => 4 * trial.score() >= 3 * best.score()).sorted_by(trial => -trial.score())
}

fn Look.with_moved_ranges(self, code: LineCode) -> List<LineCode> {
  var codes: List<LineCode> = [ranges.recentered(code, @survey, @resolution)]
  if @tries_narrow_ranges { codes.push(ranges.narrowed(code, @survey, @resolution)) }
  codes
}

// Returns the size of the undamaged pieces that hold the most bits between them. Counting pieces
// instead could choose a short preamble that's sent before each copy.
fn find_frame_size(edit input: io.Reader, scope: Scope, code: LineCode) -> FrameSize? {
  var slicer = Slicer.new(code), bits_by_size: [Size; max_bits + 1] = [0; max_bits + 1]
  _ = replay(edit input, scope, pulse => count_bits(edit bits_by_size, slicer.push(pulse)))
  count_bits(edit bits_by_size, slicer.end_piece())
  size = min_bits + (bits_by_size[min_bits..].find_max_by(bits => bits) else never)
  if bits_by_size[size] > 0 { size } else { none }
}

fn count_bits(edit bits_by_size: [Size; max_bits + 1], piece: Piece?) {
  claim never allocates

  if piece?.frame is some(frame) {
    bits_by_size[frame.size] = add_counts(bits_by_size[frame.size], frame.size)
  }
}

// Stage 4. Returns the earliest of those that tie.
fn with_fullest_log(edit input: io.Reader, candidates: [Signal]) -> Signal? {
  if candidates.size <= 1 { return candidates.first() }
  var rehearsals = candidates.map(Rehearsal.new)
  _ = replay(edit input, :everything, pulse => {
    for edit rehearsal in rehearsals { rehearsal.add(pulse) }
  })

  for edit rehearsal in rehearsals { rehearsal.finish() }
  rehearsals.max_by(rehearsal => rehearsal.score())?.signal
}
