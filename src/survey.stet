// Gathers the timing of a whole capture in fixed histograms, and guesses what carries the bits.
import ./capture { Pulse }
import ./counts { add_counts }
import ./histogram {
  Bin, Cluster, Histogram, Resolution, Width, are_distinct, bin_count, bin_of, middle_of,
}
import ./line_code { LineCode, Range, Symbol, Widths }
import ./squelch { Setting, Squelch }
import ./trial { Guess }

// How far a duration may be from its cluster's mean, if no other cluster is in the way.
const tolerance_percent = 40
const tolerance_percent_in_hiss = 20

// The bits' two widths may be outnumbered by a sync's and a hum's, and their gaps by a pause too.
const pulses_tried = 4
const gaps_tried = 5

// A receiver stretches a near probe's pulses and shrinks a far one's, by up to 100 us, and the gaps
// make up the difference. So one width can have clusters that are 200 us apart, or a little more.
const max_spread = 220

pub type Survey {
  pub readonly pulse_count: Size = 0,
  pub readonly on: Histogram = Histogram.new(),
  pub readonly off: Histogram = Histogram.new(),
  gap_after: Pairs = Pairs {},
  gap_before: Pairs = Pairs {},
  previous_gap: Bin? = none,
  squelch: Squelch,
}

pub fn Survey.new(setting: Setting = :loose) -> Survey { Survey { squelch: Squelch.new(setting) } }

pub fn Survey.add(edit self, pulse: Pulse) {
  claim never allocates

  @pulse_count += 1
  previous_gap = @previous_gap.take()

  // This leaves out lone blips and hiss, which could otherwise outnumber the sensor's pulses.
  on = Width.of(pulse.on) else return
  off = Width.of(pulse.off) else return
  if not @squelch.admit(bin_of(on), bin_of(off)) { return }
  @on.add(on)
  @off.add(off)
  @gap_after.add(bin_of(on), bin_of(off))
  if previous_gap is some(gap) { @gap_before.add(bin_of(on), gap) }
  @previous_gap = bin_of(off)
}

// Whether there's so much hiss that what gets past a loose squelch could mislead.
pub fn Survey.has_hiss(self) -> Bool { 2 * @on.count(_ => true) < @pulse_count }

// Returns the codes that are worth a trial, likeliest first. There are none if neither the pulses
// nor the gaps come in two widths.
pub fn Survey.guesses(self, resolution: Resolution) -> List<Guess> {
  likeliest = @line_code(resolution) else return []
  var codes: List<LineCode> = [likeliest]
  gap_choices = choices_in(@off.clusters(resolution), gaps_tried)
  for on in choices_in(@on.clusters(resolution), pulses_tried) {
    for off in gap_choices {
      if on.long is not none {
        codes.push_unique(LineCode { scheme: :pulse_width, on, off })
        if off.long is not none {
          codes.push_unique(LineCode { scheme: :transitions, on, off })
        }
      } else if off.long is not none {
        codes.push_unique(LineCode { scheme: :gap_width, on, off })
      }
    }
  }

  codes.map(code => Guess { code, explains_gaps: @explains_gaps(code) })
}

// Returns each of the `count` commonest widths by itself, and then each pair of them.
fn choices_in(take clusters: List<Cluster>, count: Size) -> List<Widths> {
  proved require are_distinct(clusters)

  side = Side.of(clusters) else return []
  means = means_of(side.clusters.first_items(count))
  var choices = means.map(mean => Widths { short: side.range_around(mean) })
  for a in 0..means.size {
    for b in 0..a {
      choices.push(Widths {
        short: side.range_around(min(means[a], means[b])),
        long: side.range_around(max(means[a], means[b])),
      })
    }
  }

  choices
}

// A code may fit just the near probes, or just the far ones. Returns one that's centered between
// them.
pub fn Survey.recentered(self, code: LineCode, resolution: Resolution) -> LineCode {
  LineCode {
    scheme: code.scheme,
    on: recentered(code.on, @on, resolution),
    off: recentered(code.off, @off, resolution),
  }
}

// Moves the short width to where its range takes in the most, if that's more than it does now. The
// probes' long widths are near enough to each other to make one cluster.
fn recentered(widths: Widths, durations: Histogram, resolution: Resolution) -> Widths {
  claim (result.long is none) == (widths.long is none)

  means = means_of(durations.clusters(resolution))
  short = commonest_in(widths.short, means) else return widths
  long = commonest_in(widths.long else widths.short, means) else return widths

  var best = List<Widths>(), most = taken_in(widths.short, short, widths, durations) + 1
  for shift in -max_spread..max_spread by 20 {
    invariant every each in best { (each.long is none) == (widths.long is none) }

    center = Width.of(short + shift) else continue

    // The ranges still stop short of a pause or a sync, but not of another probe's clusters.
    var others = means.filter(mean => mean > long + long / 10 + max_spread)
    moved = if widths.long is none {
      Widths { short: range_around(center, others) }
    } else {
      if center >= long { break }
      others.extend([center, long])
      Widths { short: range_around(center, others), long: range_around(long, others) }
    }

    count = taken_in(moved.short, short, widths, durations)
    if count > most { best.clear() }
    if count >= most { best.push(moved) }
    most = max(most, count)
  }

  best.get(best.size / 2) else widths
}

// Counts the durations that could be some probe's `short` width, and are in the range with half a
// bin to spare.
fn taken_in(range: Range, short: Width, widths: Widths, durations: Histogram) -> Size {
  durations.count(width => {
    (width - short).abs() <= max_spread
      and widths.classify(width) is not :long
      and range.low + width / 16 <= width <= range.high - width / 16
  })
}

fn commonest_in(range: Range, means: [Width]) -> Width? {
  means.first_where(mean => range.low <= mean <= range.high)
}

// Returns the code with less room around its widths, so that less hiss passes for bits.
pub fn Survey.narrowed(self, code: LineCode, resolution: Resolution) -> LineCode {
  LineCode {
    scheme: code.scheme,
    on: narrowed(code.on, @on, resolution),
    off: narrowed(code.off, @off, resolution),
  }
}

fn narrowed(widths: Widths, durations: Histogram, resolution: Resolution) -> Widths {
  means = means_of(durations.clusters(resolution))
  Widths {
    short: narrowed_range(widths.short, means),
    long: widths.long.map(range => narrowed_range(range, means)),
  }
}

fn narrowed_range(range: Range, means: [Width]) -> Range {
  claim range.low <= result.low and result.high <= range.high

  mean = commonest_in(range, means) else return range
  margin = mean * tolerance_percent_in_hiss / 100
  Range { low: max(range.low, mean - margin), high: min(range.high, mean + margin) }
}

fn Survey.explains_gaps(self, code: LineCode) -> Bool {
  code.scheme.varies_gaps or code.off.long is none or @pulses_settle_gaps(code.on, code.off)
}

fn Survey.pulses_settle_gaps(self, on: Widths, off: Widths) -> Bool {
  @gap_after.are_tied(on, off) or @gap_before.are_tied(on, off)
}

// Returns the code that the commonest widths suggest.
fn Survey.line_code(self, resolution: Resolution) -> LineCode? {
  pulses = try Side.of(@on.clusters(resolution))
  gaps = try Side.of(@off.clusters(resolution))
  on = pulses.two_widths()
  off = gaps.two_widths()

  // Both sides vary in a pulse-width code that pads each bit to the same length, and in Manchester
  // code. Only in the first does a pulse settle the gap beside it.
  if pulses.variety() > 0 and gaps.variety() > 0 {
    if @pulses_settle_gaps(on, off) { return LineCode { scheme: :pulse_width, on, off } }

    if are_halves_and_wholes(pulses, gaps) { return LineCode { scheme: :transitions, on, off } }
  }

  // The side that varies less has only sync pulses, pauses or noise for a second width.
  if pulses.variety() > gaps.variety() {
    LineCode { scheme: :pulse_width, on, off: gaps.one_width() }
  } else if gaps.variety() > 0 {
    LineCode { scheme: :gap_width, on: pulses.one_width(), off }
  } else {
    none
  }
}

// Whether the widths are those of Manchester code. A receiver often stretches the pulses and
// shrinks the gaps by the same amount, so this compares sums and differences, and not ratios.
fn are_halves_and_wholes(pulses: Side, gaps: Side) -> Bool {
  (short_on, long_on) = pulses.two_means() else return false
  (short_off, long_off) = gaps.two_means() else return false
  half_bit = (short_on + short_off) / 2
  [long_on - short_on, long_off - short_off].all(step => 4 * (step - half_bit).abs() <= half_bit)
    and 4 * min(pulses.variety(), gaps.variety()) >= max(pulses.variety(), gaps.variety())
}

// The clusters of the pulses, or of the gaps. Those likeliest to carry the bits come first.
type Side { clusters: List<Cluster> } where clusters.size > 0
  claim are_distinct(@clusters)

fn Side.of(take clusters: List<Cluster>) -> Side? {
  proved require are_distinct(clusters)

  if clusters.is_empty() { none } else { Side { clusters } }
}

// How often the second commonest width occurs.
fn Side.variety(self) -> Size {
  if @clusters.get(1) is some(second) { second.count } else { 0 }
}

// Returns the two commonest widths, shorter first.
fn Side.two_means(self) -> (Width, Width)? {
  first = @clusters[0].mean()
  second = (try @clusters.get(1)).mean()
  (min(first, second), max(first, second))
}

fn Side.one_width(self) -> Widths { Widths { short: @range_around(@clusters[0].mean()) } }

// Returns a single width if there's no second one.
fn Side.two_widths(self) -> Widths {
  (short, long) = @two_means() else return @one_width()
  Widths { short: @range_around(short), long: @range_around(long) }
}

fn Side.range_around(self, mean: Width) -> Range {
  claim result.low <= mean <= result.high
  claim every other in @clusters { stops_short(result.low, result.high, mean, other.mean()) }

  range_around(mean, means_of(@clusters))
}

fn means_of(clusters: [Cluster]) -> List<Width> {
  proved require every cluster in clusters { cluster.count > 0 }

  clusters.map(cluster => cluster.mean())
}

// The range stops at the geometric mean of this width and a neighbor, so that ranges never overlap.
fn range_around(mean: Width, others: [Width]) -> Range {
  claim result.low <= mean <= result.high
  claim every other in others { stops_short(result.low, result.high, mean, other) }

  margin = mean * tolerance_percent / 100
  var low = mean - margin, high = mean + margin
  for other in others {
    border = geometric_mean(mean, other)
    if other < mean { low = max(low, border + 1) }
    if other > mean { high = min(high, border) }
  }

  Range { low, high }
}

spec fn stops_short(low: Int, high: Int, mean: Width, other: Width) -> Bool {
  border = geometric_mean(min(mean, other), max(mean, other))
  (other >= mean or low > border) and (other <= mean or high <= border)
}

fn geometric_mean(a: Width, b: Width) -> Int {
  claim min(a, b) <= result and (a == b or result < max(a, b))

  (a * b).isqrt()
}

// Counts how often each width of pulse is beside each width of gap.
type Pairs { counts: Box<[[Size; bin_count]; bin_count]> = Box.of([[0; bin_count]; bin_count]) }

fn Pairs.add(edit self, pulse: Bin, gap: Bin) { @counts[pulse][gap] += 1 }

// Whether short pulses nearly always go with one of the two gaps, and long ones with the other.
fn Pairs.are_tied(self, on: Widths, off: Widths) -> Bool {
  beside_short = @usual_gap(on, off, :short) else return false
  beside_long = @usual_gap(on, off, :long) else return false
  beside_short != beside_long
}

// Returns the gap that's beside this kind of pulse over nine times as often as the other is.
fn Pairs.usual_gap(self, on: Widths, off: Widths, pulse: Symbol) -> Symbol? {
  var short: Size = 0, long: Size = 0
  for pulse_bin, row in @counts {
    if on.classify(middle_of(pulse_bin)) != pulse { continue }
    for gap_bin, count in row {
      gap = off.classify(middle_of(gap_bin))
      if gap is :short { short = add_counts(short, count) }
      if gap is :long { long = add_counts(long, count) }
    }
  }

  if short > 9 * long { :short } else if long > 9 * short { :long } else { none }
}
