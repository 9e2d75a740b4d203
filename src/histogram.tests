import random
import ./helpers { with_jitter }

fn means(widths: [Width], resolution: Resolution = :coarse) -> List<Int> {
  var histogram = Histogram.new()
  for width in widths { histogram.add(width) }
  histogram.clusters(resolution).map(cluster => cluster.mean())
}

test "the bins are in order, and each is within 7% of its widths" {
  for width in 1..=max_width {
    bin = bin_of(width)
    expect 0 <= bin - bin_of(width - 1) <= 1
    expect (middle_of(bin) - width).abs() * 100 <= width * 7
  }

  expect bin_of(max_width) == bin_count - 1
}

test "the largest cluster comes first" {
  expect means([]) == []
  expect means([500, 1000, 1010, 990, 4000, 4000]) == [1000, 4000, 500]
}

test "a coarse timer doesn't split a cluster" {
  expect means([250, 300, 300, 350, 900]) == [300, 900]
}

test "a dip only ends a hill once it's down to a quarter of the peak" {
  // These widths are in five neighboring bins.
  dip = each(10, 11)
  var widths = List<Width>()
  for at, count in [40, dip, dip, dip, 30] { widths.grow_by(count, 512 + 64 * at) }
  expect means(widths).size == if dip == 10 { 2 } else { 1 }
}

test "a rare width is noise" { expect means(List.filled(200, 500) + [60]) == [500] }

test "two widths are found through 20% of jitter" (seed: u32, short: u8) {
  var rng = random.new(seed)
  centers = [200 + 10 * Int(short), 400 + 20 * Int(short)]
  found = means(List.filled_by(600, i => with_jitter(centers[i % 2], 20, edit rng))).sorted()
  expect found.size == 2
  for at, center in centers { expect (found[at] - center).abs() * 20 < center }
}

test "fine clusters split widths 40% apart, wherever they fall in the bins, despite a stray" {
  for short in 500..1000 by 10 {
    shorts: List<Width> = List.filled_by(201, at => short * (900 + at) / 1000)
    longs: List<Width> = List.filled_by(201, at => short * 14 * (900 + at) / 10_000)
    stray: List<Width> = [short * 118 / 100]
    found = means(shorts + longs + stray, :fine).sorted()
    expect found.size == 2

    // The stray, and the few widths that spill into a bin of their own, may join either side.
    for at, own in means(shorts) + means(longs) { expect (found[at] - own).abs() * 200 < own }
  }
}
