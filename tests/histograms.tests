import uncertain { Bin, Histogram, Quantity, Samples, exactly, one_of, uniform }

type BinCount = Int where 1 <= it <= 40
type Places = Int where 0 <= it <= 10
type Power = Int where -300 <= it <= 285  // Times up to 15 digits, these reach 1e300.

fn one_to_seven() -> Quantity { one_of("d", [1, 2, 3, 4, 5, 6, 7]) }

// Counts each part of the histogram again, the slow way.
fn describes(histogram: Histogram, samples: Samples) -> Bool {
  bins = histogram.bins
  for at, bin in bins {
    is_last = at == bins.size - 1
    inside = samples.values.count(x => bin.low <= x < bin.high or (is_last and x == bin.high))
    if bin.count != inside or not bin.low <= bin.high { return false }
    if not is_last and bin.high != bins[at + 1].low { return false }
  }

  histogram.below == samples.values.count(x => x < bins[0].low)
    and histogram.above == samples.values.count(x => x > bins[bins.size - 1].high)
    and histogram.below + bins.sum(bin => bin.count) + histogram.above == samples.kept()
}

test "each world is counted in the bin that it belongs to" (
  numbers: List<F64>,
  a: F64,
  b: F64,
  bins: BinCount,
) {
  samples = one_of("x", numbers.filter(x => x.is_finite()) + [1.0]).sample(100)
  whole = samples.histogram(bins)
  expect describes(whole, samples) and whole.below == 0 and whole.above == 0
  if a.is_finite() and b.is_finite() {
    expect describes(samples.histogram_between(min(a, b), max(a, b), bins), samples)
  }
}

test "bins are equally wide, and what's outside them is counted" {
  histogram = uniform("x", 0, 10).sample().histogram_between(2, 9, bins: 7)
  expect histogram.bins.map(bin => bin.low) == [2.0, 3.0, 4.0, 5.0, 6.0, 7.0, 8.0]
  expect histogram.bins.all(bin => 900 < bin.count < 1100)
  expect 1850 < histogram.below < 2150 and 900 < histogram.above < 1100
}

test "a whole number lands in the bin that starts at it" {
  for n in 0..100 {
    expect exactly(F64(n)).sample(1).histogram_between(0, 100, bins: 100).bins[n].count == 1
  }
}

test "a price lands in the bin that starts at it" {
  prices = one_of("price", [0.1, 0.2, 0.3, 0.4, 0.5, 0.6, 0.7, 0.8]).sample()
  for bin in prices.histogram_between(0.1, 0.9, bins: 8).bins { expect 1100 < bin.count < 1400 }
}

test "breaking even isn't counted as a loss" {
  (most, bins) = each((1.0 / 9.0, 20), (0.1, 6))
  expect exactly(0).sample(1).histogram_between(-most, most, bins).bins[bins / 2].count == 1
}

test "a range can be as wide or as narrow as floats allow" {
  wide = one_of("x", [F64.min_value(), 0, F64.max_value()]).sample(100)
  narrow = one_of("x", [1, 1.0 + F64.epsilon()]).sample(100)
  expect describes(wide.histogram(4), wide) and wide.histogram(4).bins[2].low == 0.0
  expect describes(narrow.histogram(9), narrow)
}

test "a value that never varies gets one bin" {
  expect exactly(3).sample(10).histogram().bins == [Bin { low: 3, high: 3, count: 10 }]
}

test "infinite values are counted outside the bins" {
  samples = one_of("x", [-1, 1]).over(one_of("y", [0, 1])).sample(100)
  histogram = samples.histogram(2)
  expect describes(histogram, samples) and histogram.below > 0 and histogram.above > 0
  expect exactly(1).over(0.0).sample(5).histogram() == Histogram { below: 0, bins: [], above: 5 }
}

test "a histogram needs a bin, and finite ends that are in order" {
  samples = exactly(1).sample(1)
  expect samples.histogram(0) fails :bad_question(_)
  expect samples.histogram_between(0, 1, bins: -1) fails :bad_question(_)
  expect samples.histogram_between(0, each(-1.0, F64.infinity(), F64.nan())) fails :bad_question(_)
}

test "bins are equally wide over any range" (a: i32, b: i32, bins: BinCount) {
  (low, high) = (F64(min(a, b)) / 7.0, F64(max(a, b)) / 7.0 + 0.001)
  rounding = 8.0 * F64.epsilon() * max(low.abs(), high.abs())
  for bin in exactly(0).sample(1).histogram_between(low, high, bins).bins {
    expect (bin.high - bin.low - (high - low) / F64(bins)).abs() <= rounding
  }
}

test "each edge is exactly the decimal that a person would work out" (
  start: i32,
  step: u16,
  places: Places,
  bins: BinCount,
) {
  edges = List.filled_by(bins + 1, at => F64.from_decimal(start + (Int(step) + 1) * at, -places))
  histogram = exactly(0).sample(1).histogram_between(edges[0], edges[bins], bins)
  expect histogram.bins.map(bin => bin.low) == edges[..bins]
}

test "an edge can have more decimal places than the ends do" (start: i32, places: Places) {
  edges = List.filled_by(9, at => F64.from_decimal(Int(start) * 1000 + 125 * at, -places - 3))
  histogram = exactly(0).sample(1).histogram_between(edges[0], edges[8], bins: 8)
  expect histogram.bins.map(bin => bin.low) == edges[..8]
}

test "whole edges are exact however far they are from zero" (step: u16, bins: BinCount) {
  start = each(-9_000_000_000_000_000, 1_800_000_000_000_001)
  edges = List.filled_by(bins + 1, at => F64(start + (Int(step) + 1) * at))
  histogram = exactly(0).sample(1).histogram_between(edges[0], edges[bins], bins)
  expect histogram.bins.map(bin => bin.low) == edges[..bins]
}

test "any range that's centered on zero is split at zero" (end: F64, half: BinCount) {
  if not end.is_finite() or end == 0.0 { return }

  histogram = exactly(0).sample(1).histogram_between(-end.abs(), end.abs(), 2 * half)
  expect histogram.bins[half].low == 0.0
}

test "a list counts the same in any units" {
  power = each(0, -16, -300, -20, 22, 299)
  values = List.filled_by(7, at => F64.from_decimal(at + 1, power))
  bins = one_of("d", values).sample().histogram(6).bins
  expect bins.map(bin => bin.count) == [1443, 1382, 1502, 1399, 1419, 2855]
  expect bins.map(bin => bin.low) == values[..6]
}

test "a round value lands in the bin that starts at it, between tiny or huge ends" {
  (value, low, high) = each((0.0, -3e-20, 7e-20), (3e25, 0.0, 1e26))
  fourth = exactly(value).sample(1).histogram_between(low, high, bins: 10).bins[3]
  expect fourth.low == value and fourth.count == 1
}

// True if each of these evenly spaced values is the low of its own bin, and is counted there.
fn are_edges(edges: [F64], histogram: Histogram, samples: Samples) -> Bool {
  histogram.bins.map(bin => bin.low) == edges[..edges.size - 1] and describes(histogram, samples)
}

test "a round edge is exact at any power of ten, whoever gives the ends" (
  start: i32,
  step: u16,
  power: Power,
  bins: BinCount,
) {
  edges = List.filled_by(bins + 1, at => F64.from_decimal(start + (Int(step) + 1) * at, power))
  samples = one_of("x", edges).sample(100)
  expect are_edges(edges, samples.histogram_between(edges[0], edges[bins], bins), samples)

  ends = one_of("x", [edges[0], edges[bins]]).sample(100)
  expect are_edges(edges, ends.histogram(bins), ends)
}

test "every power of ten has exact edges, even with more digits than the ends have" {
  samples = exactly(0).sample(1)
  for power in -303..=297 {
    for (start, step, bins) in [
      (0, 125, 8),
      (-3000, 1000, 10),
      (-7000, 875, 8),
      (1000, 375, 16),
      (12_345_678_901_234, 1_111_111_111_111, 40),
    ] {
      edges = List.filled_by(bins + 1, at => F64.from_decimal(start + step * at, power))
      if not edges[bins].is_finite() { continue }  // The longest ends overflow first.

      expect are_edges(edges, samples.histogram_between(edges[0], edges[bins], bins), samples)
    }
  }
}

test "an end that's next to nothing beside the other doesn't spoil round edges" (
  step: u16,
  power: Power,
  bins: BinCount,
) {
  (sign, side) = each((1.0, 1), (-1.0, 1), (1.0, -1), (-1.0, -1))
  var edges = List.filled_by(bins + 1, at => F64.from_decimal(side * (Int(step) + 1) * at, power))
  edges[0] = sign * F64.from_decimal(1, power - 20)
  edges.sort()
  samples = one_of("x", edges).sample(100)
  expect are_edges(edges, samples.histogram_between(edges[0], edges[bins], bins), samples)
}

test "ends with too many digits aren't taken for round ones" {
  histogram = one_to_seven().times(0.1).sample().histogram(6)
  expect histogram.bins.map(bin => bin.count) == [1443, 1382, 1502, 2818, 0, 2855]
}

test "an edge that isn't round is the nearest float, between short ends" {
  histogram = exactly(0).sample().histogram_between(0.1, 0.2, bins: 3)
  expect histogram.bins.map(bin => bin.low) == [0.1, 0.13333333333333333, 0.16666666666666666]
  expect histogram.below == 10_000
  expect exactly(0).sample(1).histogram_between(0.1, 0.2, bins: 3).below == 1
}

test "equal ends get one bin, and the other values are counted outside it" {
  expect one_to_seven().sample().histogram_between(3, 3, bins: 4)
    == Histogram { below: 2825, bins: [Bin { low: 3, high: 3, count: 1502 }], above: 5673 }
}

test "a sample of only infinities has no bins, and still has percentiles" {
  samples = one_to_seven().minus(2.5).over(0.0).sample()
  expect samples.histogram() == Histogram { below: 2825, bins: [], above: 7175 }
  expect samples.percentile(28.25) == -F64.infinity()
  expect samples.percentile(28.26) == F64.infinity()
}
