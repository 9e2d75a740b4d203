// Puts a range around each of a code's widths, and moves the ranges for far probes or for hiss.
import ./histogram { Histogram, Resolution, Width, means_of }
import ./line_code { LineCode, Range, Widths }
import ./survey { Survey }

// How far a duration may be from its cluster's mean, if no other cluster is in the way.
const tolerance_percent = 40
const tolerance_percent_in_hiss = 20

// A receiver stretches a near probe's pulses and shrinks a far one's, by up to 100 us, and the gaps
// make up the difference. So one width can have clusters that are 200 us apart, or a little more.
const max_spread = 220

// How far apart the centers that are tried are. A range takes in whole bins, which are 32 or 64 us
// wide around 500 us, so a smaller step would find little more.
const center_step = 20

// The range stops at the geometric mean of this width and a neighbor, so that ranges never overlap.
pub fn range_around(mean: Width, others: [Width]) -> Range {
  claim result.low <= mean <= result.high
  claim every other in others { stops_short(result.low, result.high, mean, other) }

  margin = mean * tolerance_percent / 100
  var low = mean - margin, high = mean + margin
  for other in others {
    border = geometric_mean(mean, other)
    if other < mean { low = max(low, border + 1) }
    if other > mean { high = min(high, border) }
  }

  Range { low, high }
}

pub spec fn stops_short(low: Int, high: Int, mean: Width, other: Width) -> Bool {
  border = geometric_mean(min(mean, other), max(mean, other))
  (other >= mean or low > border) and (other <= mean or high <= border)
}

fn geometric_mean(a: Width, b: Width) -> Int {
  claim min(a, b) <= result and (a == b or result < max(a, b))

  (a * b).isqrt()
}

// A code may fit just the near probes, or just the far ones. Returns one that's centered between
// them.
pub fn recentered(code: LineCode, survey: Survey, resolution: Resolution) -> LineCode {
  LineCode {
    scheme: code.scheme,
    on: recentered_widths(code.on, survey.on, resolution),
    off: recentered_widths(code.off, survey.off, resolution),
  }
}

// Moves the short width to where its range takes in the most, if that's more than it does now. The
// probes' long widths are near enough to each other to make one cluster.
fn recentered_widths(widths: Widths, durations: Histogram, resolution: Resolution) -> Widths {
  claim (result.long is none) == (widths.long is none)

  means = means_of(durations.clusters(resolution))
  short = commonest_in(widths.short, means) else return widths
  long = commonest_in(widths.long else widths.short, means) else return widths

  // The ranges still stop short of a pause or a sync, but not of another probe's clusters. Those
  // reach as far as the long width with its 10% of jitter, and then the spread.
  beyond = means.filter(mean => mean > long + long / 10 + max_spread)

  var best = List<Widths>(), most = taken_in(widths.short, short, widths, durations) + 1
  for shift in -max_spread..max_spread by center_step {
    invariant every each in best { (each.long is none) == (widths.long is none) }

    center = Width.of(short + shift) else continue
    moved = if widths.long is none {
      Widths { short: range_around(center, beyond) }
    } else {
      if center >= long { break }
      others = copy beyond + [center, long]
      Widths { short: range_around(center, others), long: range_around(long, others) }
    }

    count = taken_in(moved.short, short, widths, durations)
    if count > most { best.clear() }
    if count >= most { best.push(moved) }
    most = max(most, count)
  }

  // Neighboring centers often take in the same bins. The middle one leaves the most room on both
  // sides, for the widths of a later capture.
  best.get(best.size / 2) else widths
}

// Counts the durations that could be some probe's `short` width, and are in the range with half a
// bin to spare.
fn taken_in(range: Range, short: Width, widths: Widths, durations: Histogram) -> Size {
  durations.count(width => {
    (width - short).abs() <= max_spread
      and widths.classify(width) is not :long
      and range.low + width / 16 <= width <= range.high - width / 16
  })
}

fn commonest_in(range: Range, means: [Width]) -> Width? {
  means.first_where(mean => range.low <= mean <= range.high)
}

// Returns the code with less room around its widths, so that less hiss passes for bits.
pub fn narrowed(code: LineCode, survey: Survey, resolution: Resolution) -> LineCode {
  LineCode {
    scheme: code.scheme,
    on: narrowed_widths(code.on, survey.on, resolution),
    off: narrowed_widths(code.off, survey.off, resolution),
  }
}

fn narrowed_widths(widths: Widths, durations: Histogram, resolution: Resolution) -> Widths {
  means = means_of(durations.clusters(resolution))
  Widths {
    short: narrowed_range(widths.short, means),
    long: widths.long.map(range => narrowed_range(range, means)),
  }
}

fn narrowed_range(range: Range, means: [Width]) -> Range {
  claim range.low <= result.low and result.high <= range.high

  mean = commonest_in(range, means) else return range
  margin = mean * tolerance_percent_in_hiss / 100
  Range { low: max(range.low, mean - margin), high: min(range.high, mean + margin) }
}
