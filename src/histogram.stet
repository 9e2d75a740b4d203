// A histogram of durations that has a fixed size, and the clusters in it.
//
// A radio's timing errors grow with the duration, so the bins do too: there are eight to each
// doubling.
import ./counts { add_counts }

// A sensor's pulses, and the gaps inside its messages, are far shorter than this 131 ms.
pub const max_width = (1 << 17) - 1
pub const bin_count = 120

pub type Width = Int where 0 <= it <= max_width
pub type Bin = Int where 0 <= it < bin_count

// Returns the position of the top bit and the three bits below it, as a float would store them.
pub fn bin_of(width: Width) -> Bin {
  shift = u64(width | 8).bit_width() - 4
  shift * 8 + (width >> shift)
}

pub fn middle_of(bin: Bin) -> Width {
  if bin < 16 { bin } else { (2 * (8 + bin % 8) + 1) << (bin / 8 - 2) }
}

// Some durations: how many there are, and their sum.
pub data Cluster { count: Size = 0, total: i128 = 0 } where 0 <= total <= i128(count) * max_width

pub fn Cluster.mean(self) -> Width {
  require @count > 0

  Int(@total / @count)
}

pub fn means_of(clusters: [Cluster]) -> List<Width> {
  proved require every cluster in clusters { cluster.count > 0 }

  clusters.map(cluster => cluster.mean())
}

fn Cluster.absorb(edit self, other: Cluster) {
  self = Cluster { count: add_counts(@count, other.count), total: @total + other.total }
}

// Whether each cluster has a mean, and no two have the same one.
pub spec fn are_distinct(clusters: [Cluster]) -> Bool {
  (every cluster in clusters { cluster.count > 0 })
    and every a in 0..clusters.size, b in 0..a { clusters[a].mean() != clusters[b].mean() }
}

// Widths that are within 30% of each other are too alike for a sensor to use as different symbols.
fn Cluster.is_near(self, other: Cluster) -> Bool {
  require @count > 0, other.count > 0

  10 * max(@mean(), other.mean()) <= 13 * min(@mean(), other.mean())
}

pub type Histogram { bins: [Cluster; bin_count] }

pub fn Histogram.new() -> Histogram { Histogram { bins: [Cluster {}; bin_count] } }

pub fn Histogram.add(edit self, width: Width) {
  @bins[bin_of(width)].absorb(Cluster { count: 1, total: width })
}

// Counts the durations in the bins whose means pass the test.
pub fn Histogram.count(self, is_wanted: fn(Width) -> Bool) -> Size {
  var count: Size = 0
  for bin in @bins {
    if bin.count > 0 and is_wanted(bin.mean()) { count = add_counts(count, bin.count) }
  }

  count
}

// Fine clusters tell closer widths apart than coarse ones do, but may split a jittery width.
pub type Resolution = coarse | fine

// Returns the clusters, largest first. It leaves out those with under 1/128 of the durations, which
// are noise. No two of them are near each other.
pub fn Histogram.clusters(self, resolution: Resolution) -> List<Cluster> {
  claim are_distinct(result)

  var left = if resolution is :fine { @gathered() } else { @bins }, found = List<Cluster>()
  while left.find_max_by(bin => bin.count) is some(peak) and left[peak].count > 0 {
    var hill = Cluster {}
    for at in foot_of_hill(left, peak, -1)..foot_of_hill(left, peak, 1) + 1 {
      invariant if at <= peak { left[peak].count > 0 } else { hill.count > 0 }

      hill.absorb(replace(edit left[at], Cluster {}))
    }

    // A coarse timer or a short capture can leave empty bins in the middle of a cluster.
    while found.find_where(cluster => cluster.is_near(hill)) is some(at) {
      invariant are_distinct(found) and hill.count > 0

      hill.absorb(found.remove(at))
    }

    found.push(hill)
  }

  least = @least_count()
  found.filter(cluster => cluster.count >= least).sorted_by(cluster => -cluster.count)
}

fn Histogram.least_count(self) -> Int { @bins.sum(bin => bin.count).ceil_div(128) }

// Two widths that are 40% apart, with 10% of jitter, may have no empty bin between them, nor even a
// dip. But each spans at most 23%, and there's a step of at least 14% from one to the other, which
// the bins' means show. This moves each such width into its middle bin, so that it's a hill by
// itself.
fn Histogram.gathered(self) -> [Cluster; bin_count] {
  // Bins that hold only noise are passed over, so that strays can't hide a step.
  least = @least_count()
  var busy = List<Busy>()
  for at, bin in @bins {
    if bin.count > 0 and bin.count >= least { busy.push(Busy { at, mean: bin.mean() }) }
  }

  var bins = @bins, first = 0
  while first < busy.size {
    var last = first
    while last + 1 < busy.size and 100 * busy[last + 1].mean <= 123 * busy[first].mean { last += 1 }
    if has_step_before(busy, first) and has_step_before(busy, last + 1) {
      var width = Cluster {}
      for at in busy[first].at..=busy[last].at { width.absorb(replace(edit bins[at], Cluster {})) }
      bins[(busy[first].at + busy[last].at) / 2] = width
      first = last
    }

    first += 1
  }

  bins
}

data Busy { at: Bin, mean: Width }

fn has_step_before(busy: [Busy], next: Size) -> Bool {
  next == 0 or next >= busy.size or 100 * busy[next].mean >= 114 * busy[next - 1].mean
}

// Walks away from a peak, and returns the last bin that belongs to it. A dip only ends the hill
// once it has fallen to a quarter of its height.
fn foot_of_hill(bins: [Cluster; bin_count], peak: Bin, step: Int) -> Bin {
  require step is -1 | 1
  claim if step < 0 { result <= peak } else { result >= peak }

  var at = peak
  while bins.get(at + step) is some(next) and next.count > 0 {
    if next.count > bins[at].count and bins[at].count * 4 <= bins[peak].count { break }
    at += step
  }

  at
}
