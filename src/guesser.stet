// Guesses what carries the bits, from a survey's commonest widths.
import ./histogram { Cluster, Resolution, Width, are_distinct, means_of }
import ./line_code { LineCode, Range, Widths }
import ./ranges { range_around, stops_short }
import ./survey { Survey }
import ./trial { Guess }

// The bits' two widths may be outnumbered by a sync's and a hum's, and their gaps by a pause too.
const pulses_tried = 4
const gaps_tried = 5

// Returns the codes that are worth a trial, likeliest first. There are none if neither the pulses
// nor the gaps come in two widths.
pub fn guesses(survey: Survey, resolution: Resolution) -> List<Guess> {
  likeliest = likeliest_code(survey, resolution) else return []
  var codes: List<LineCode> = [likeliest]
  gap_choices = choices_in(survey.off.clusters(resolution), gaps_tried)
  for on in choices_in(survey.on.clusters(resolution), pulses_tried) {
    for off in gap_choices {
      if on.long is not none {
        codes.push_unique(LineCode { scheme: :pulse_width, on, off })
        if off.long is not none {
          codes.push_unique(LineCode { scheme: :transitions, on, off })
        }
      } else if off.long is not none {
        codes.push_unique(LineCode { scheme: :gap_width, on, off })
      }
    }
  }

  codes.map(code => Guess { code, explains_gaps: explains_gaps(survey, code) })
}

// Returns each of the `count` commonest widths by itself, and then each pair of them.
fn choices_in(take clusters: List<Cluster>, count: Size) -> List<Widths> {
  proved require are_distinct(clusters)

  side = Side.of(clusters) else return []
  means = means_of(side.clusters.first_items(count))
  var choices = means.map(mean => Widths { short: side.range_around(mean) })
  for a in 0..means.size {
    for b in 0..a {
      choices.push(Widths {
        short: side.range_around(min(means[a], means[b])),
        long: side.range_around(max(means[a], means[b])),
      })
    }
  }

  choices
}

// Returns the code that the commonest widths suggest.
fn likeliest_code(survey: Survey, resolution: Resolution) -> LineCode? {
  pulses = try Side.of(survey.on.clusters(resolution))
  gaps = try Side.of(survey.off.clusters(resolution))
  on = pulses.two_widths()
  off = gaps.two_widths()

  // Both sides vary in a pulse-width code that pads each bit to the same length, and in Manchester
  // code. Only in the first does a pulse settle the gap beside it.
  if pulses.variety() > 0 and gaps.variety() > 0 {
    if survey.pulses_settle_gaps(on, off) { return LineCode { scheme: :pulse_width, on, off } }

    if are_halves_and_wholes(pulses, gaps) { return LineCode { scheme: :transitions, on, off } }
  }

  // The side that varies less has only sync pulses, pauses or noise for a second width.
  if pulses.variety() > gaps.variety() {
    LineCode { scheme: :pulse_width, on, off: gaps.one_width() }
  } else if gaps.variety() > 0 {
    LineCode { scheme: :gap_width, on: pulses.one_width(), off }
  } else {
    none
  }
}

fn explains_gaps(survey: Survey, code: LineCode) -> Bool {
  code.scheme.varies_gaps or code.off.long is none or survey.pulses_settle_gaps(code.on, code.off)
}

// Whether the widths are those of Manchester code. A receiver often stretches the pulses and
// shrinks the gaps by the same amount, so this compares sums and differences, and not ratios.
fn are_halves_and_wholes(pulses: Side, gaps: Side) -> Bool {
  (short_on, long_on) = pulses.two_means() else return false
  (short_off, long_off) = gaps.two_means() else return false
  half_bit = (short_on + short_off) / 2
  [long_on - short_on, long_off - short_off].all(step => 4 * (step - half_bit).abs() <= half_bit)
    and 4 * min(pulses.variety(), gaps.variety()) >= max(pulses.variety(), gaps.variety())
}

// The clusters of the pulses, or of the gaps. Those likeliest to carry the bits come first.
type Side { clusters: List<Cluster> } where clusters.size > 0
  claim are_distinct(@clusters)

fn Side.of(take clusters: List<Cluster>) -> Side? {
  proved require are_distinct(clusters)

  if clusters.is_empty() { none } else { Side { clusters } }
}

// How often the second commonest width occurs.
fn Side.variety(self) -> Size {
  if @clusters.get(1) is some(second) { second.count } else { 0 }
}

// Returns the two commonest widths, shorter first.
fn Side.two_means(self) -> (Width, Width)? {
  first = @clusters[0].mean()
  second = (try @clusters.get(1)).mean()
  (min(first, second), max(first, second))
}

fn Side.one_width(self) -> Widths { Widths { short: @range_around(@clusters[0].mean()) } }

// Returns a single width if there's no second one.
fn Side.two_widths(self) -> Widths {
  (short, long) = @two_means() else return @one_width()
  Widths { short: @range_around(short), long: @range_around(long) }
}

fn Side.range_around(self, mean: Width) -> Range {
  claim result.low <= mean <= result.high
  claim every other in @clusters { stops_short(result.low, result.high, mean, other.mean()) }

  range_around(mean, means_of(@clusters))
}
