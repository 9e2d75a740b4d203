// Tells a wrecked copy from hiss. Both have many odd widths, but a copy has a pause on each side,
// and just a frame's number of bits between them.
//
// An odd pulse at either end of a run may be a bit that was spoiled, or a sync or stop pulse that
// never had one. Nothing says which, so the run is a copy if it has the right size either way.
import ./capture { Pulse }
import ./frame { FrameSize }
import ./line_code { LineCode }

// Where a copy's own pulses are in a run, from `first` up to but not including `end`.
pub data Span { first: Size, end: Size } where first < end

spec fn has_odd_width(pulse: Pulse, code: LineCode) -> Bool {
  (code.on.classify(pulse.on), code.off.classify(pulse.off)) is (:odd, _) | (:short | :long, :odd)
}

spec fn bits_in(run: [Pulse], code: LineCode) -> Int {
  last = run.last() else return 0
  run.size - Int(code.scheme is :gap_width and code.off.classify(last.off) is :overlong)
}

// Takes the pulses from one pause to the next. Returns the copy that they hold, if it has an odd
// width in it.
pub fn wreck_in(run: [Pulse], code: LineCode, frame_size: FrameSize) -> Span? {
  // A run of a frame's bits with up to half of its pulses odd is never missed.
  claim if bits_in(run, code) == frame_size
      and 2 * run.count(pulse => has_odd_width(pulse, code)) <= run.size
      and (any at in 0..run.size - 1 { has_odd_width(run[at], code) })
      and (every pulse in run { code.on.classify(pulse.on) is not :overlong }) {
    result is not none
  }

  // The harm would be a flawless copy that loses its vote, or hiss that counts against the rest.
  // Only a stop pulse may take the odd ones past half.
  claim if result is some(span) {
    span.end <= run.size
      and bits_in(run[span.first..span.end], code) == frame_size
      and (any pulse in run[span.first..span.end] { has_odd_width(pulse, code) })
      and 2 * run.count(pulse => has_odd_width(pulse, code)) <= run.size + 1
  }

  if not run.any(pulse => is_odd(pulse, code)) { return none }
  last = run[run.size - 1]
  has_stop = code.on.classify(last.on) is :odd and code.off.classify(last.off) is :overlong
  span = try (copy_in(run[..run.size - Int(has_stop)], code, frame_size)
    else copy_in(run, code, frame_size))
  if run[span.first..span.end].any(pulse => is_odd(pulse, code)) { span } else { none }
}

// Finds a frame's worth of pulses that have only sync pulses before them, and only overlong ones
// after. An overlong pulse among them rules that out, since hiss is full of those.
fn copy_in(run: [Pulse], code: LineCode, frame_size: FrameSize) -> Span? {
  end = 1 + try run.find_last_where(pulse => not is_overlong(pulse, code))

  // In a gap-width code, the pause is no bit, so it takes one more pulse.
  has_closing = code.scheme is :gap_width and code.off.classify(run[end - 1].off) is :overlong
  first = try Size.of(end - frame_size - Int(has_closing))
  is_copy = run[..first].all(pulse => code.on.classify(pulse.on) is :odd | :overlong)
    and not run[first..end].any(pulse => is_overlong(pulse, code))
    and 2 * run.count(pulse => is_odd(pulse, code))
      <= run.count(pulse => not is_overlong(pulse, code))
  if is_copy { Span { first, end } } else { none }
}

inline fn is_overlong(pulse: Pulse, code: LineCode) -> Bool {
  code.on.classify(pulse.on) is :overlong
}

// As in the slicer, an overlong pulse's gap doesn't matter.
inline fn is_odd(pulse: Pulse, code: LineCode) -> Bool {
  code.on.classify(pulse.on) is :odd
    or (code.off.classify(pulse.off) is :odd and not is_overlong(pulse, code))
}
