// Gathers the timing of a whole capture in fixed histograms.
import ./capture { Pulse }
import ./counts { add_counts }
import ./histogram { Bin, Histogram, Width, bin_count, bin_of, middle_of }
import ./line_code { Symbol, Widths }
import ./squelch { Setting, Squelch }

pub type Survey {
  pub readonly pulse_count: Size = 0,
  pub readonly on: Histogram = Histogram.new(),
  pub readonly off: Histogram = Histogram.new(),
  gap_after: Pairs = Pairs {},
  gap_before: Pairs = Pairs {},
  previous_gap: Bin? = none,
  squelch: Squelch,
}

pub fn Survey.new(setting: Setting = :loose) -> Survey { Survey { squelch: Squelch.new(setting) } }

pub fn Survey.add(edit self, pulse: Pulse) {
  claim never allocates

  @pulse_count += 1
  previous_gap = @previous_gap.take()

  // This leaves out lone blips and hiss, which could otherwise outnumber the sensor's pulses.
  on = Width.of(pulse.on) else return
  off = Width.of(pulse.off) else return
  if not @squelch.admit(bin_of(on), bin_of(off)) { return }
  @on.add(on)
  @off.add(off)
  @gap_after.add(bin_of(on), bin_of(off))
  if previous_gap is some(gap) { @gap_before.add(bin_of(on), gap) }
  @previous_gap = bin_of(off)
}

// Whether there's so much hiss that what gets past a loose squelch could mislead.
pub fn Survey.has_hiss(self) -> Bool { 2 * @on.count(_ => true) < @pulse_count }

// Whether a pulse's width nearly always tells that of the gap after it, or else the gap before it.
pub fn Survey.pulses_settle_gaps(self, on: Widths, off: Widths) -> Bool {
  @gap_after.are_tied(on, off) or @gap_before.are_tied(on, off)
}

// Counts how often each width of pulse is beside each width of gap.
type Pairs { counts: Box<[[Size; bin_count]; bin_count]> = Box.of([[0; bin_count]; bin_count]) }

fn Pairs.add(edit self, pulse: Bin, gap: Bin) { @counts[pulse][gap] += 1 }

// Whether short pulses nearly always go with one of the two gaps, and long ones with the other.
fn Pairs.are_tied(self, on: Widths, off: Widths) -> Bool {
  beside_short = @usual_gap(on, off, :short) else return false
  beside_long = @usual_gap(on, off, :long) else return false
  beside_short != beside_long
}

// Returns the gap that's beside this kind of pulse over nine times as often as the other is.
fn Pairs.usual_gap(self, on: Widths, off: Widths, pulse: Symbol) -> Symbol? {
  var short: Size = 0, long: Size = 0
  for pulse_bin, row in @counts {
    if on.classify(middle_of(pulse_bin)) != pulse { continue }
    for gap_bin, count in row {
      gap = off.classify(middle_of(gap_bin))
      if gap is :short { short = add_counts(short, count) }
      if gap is :long { long = add_counts(long, count) }
    }
  }

  if short > 9 * long { :short } else if long > 9 * short { :long } else { none }
}
