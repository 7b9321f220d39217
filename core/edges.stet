// Works out where the bins of a histogram meet.
//
// Values often fall right on an edge, so it matters that a round edge is exact. A 0.3 mustn't land
// in a bin that ends at 0.300…04. So the ends are written as whole numbers where they can be, and
// each edge comes from the first of these ways that serves it:
// 1. `nearest_point`, for ends with few digits even if their zeros count, such as 0.1 and 250.
// 2. `round_point`, for a round edge between ends with few significant digits, such as 0 and 3e25.
// 3. `rough_point`, for all the rest, such as any edge between 0 and 0.7000000000000001.

import ./floats { exact_limit }

pub type Edges {
  low: F64,
  high: F64,
  pub readonly bin_count: Int,
  by_places: WholeEnds?,  // For `nearest_point`.
  by_digits: WholeEnds?,  // For `round_point`.
}
  claim @low.is_finite() and @high.is_finite()

// Both ends, as whole numbers times the same power of ten.
data WholeEnds { start: Whole, end: Whole, exponent: Int } where -400 <= exponent <= 400

type Whole = Int where -exact_limit <= it <= exact_limit

// Any decimal of up to 15 digits can be read back from a float, so it's known as it was written.
type Short = Int where -1_000_000_000_000_000 < it < 1_000_000_000_000_000

pub fn Edges.new(low: F64, high: F64, bin_count: Int) -> Edges {
  proved require low.is_finite() and high.is_finite() and bin_count >= 1

  // One bin meets no other, so it needn't wait for a search.
  if bin_count == 1 {
    return Edges { low, high, bin_count, by_places: none, by_digits: none }
  }

  // No edge has a larger `whole` than the first, so a way that serves that one serves them all.
  by_places = ends_by_places(low, high)
  serves_all = by_places is some(ends) and ends.nearest_point(1, bin_count) is not none
  by_digits = if serves_all { none } else { ends_by_digits(low, high, bin_count) }
  Edges { low, high, bin_count, by_places, by_digits }
}

// Returns where the bin at this position starts, for any bin but the first.
pub fn Edges.low_of(self, at: Int) -> F64 {
  proved require 1 <= at < @bin_count

  claim not result.is_nan()

  // In lowest terms the middle edge is 1 part in 2, so a range that's centered on 0 is split there.
  common = at.gcd(@bin_count)
  (part, whole) = (at / common, @bin_count / common)
  if @by_places is some(ends) and ends.nearest_point(part, whole) is some(point) { return point }
  if @by_digits is some(ends) and ends.round_point(part, whole) is some(point) { return point }

  rough_point(@low, @high, part, whole)
}

// The ends as whole numbers

// Neither search covers the other. The first takes some ends of 16 digits, and the second takes any
// power of ten.

// Counts the ends in ones, tenths, hundredths and so on, with as few places as will do. So 0.5 and
// 300 are 5 and 3,000 tenths. Returns none if that takes too many digits.
fn ends_by_places(low: F64, high: F64) -> WholeEnds? {
  var scale = 1.0
  for places in 0..=15 {
    start = try (low * scale).round().to_int(-exact_limit, exact_limit)
    end = try (high * scale).round().to_int(-exact_limit, exact_limit)
    if F64(start) / scale == low and F64(end) / scale == high {
      return WholeEnds { start, end, exponent: -places }
    }

    scale *= 10.0
  }

  none
}

// Takes the ends' significant digits, at any power of ten. So 5e20 and 3e22 are 5 and 300 times
// 1e20. Returns none if there are too many.
fn ends_by_digits(low: F64, high: F64, bin_count: Int) -> WholeEnds? {
  (start, low_exponent) = try short_decimal(low)
  (end, high_exponent) = try short_decimal(high)
  if is_negligible(low, high, bin_count) {
    return WholeEnds { start: 0, end, exponent: high_exponent }
  }

  if is_negligible(high, low, bin_count) {
    return WholeEnds { start, end: 0, exponent: low_exponent }
  }

  exponent = min(low_exponent, high_exponent)
  WholeEnds {
    start: try with_zeros(start, low_exponent - exponent),
    end: try with_zeros(end, high_exponent - exponent),
    exponent,
  }
}

// An end counts as 0 if it's too small to move any edge, as 1 is beside 1e26.
fn is_negligible(end: F64, other_end: F64, bin_count: Int) -> Bool {
  other_end + end * F64(bin_count) == other_end
}

fn short_decimal(value: F64) -> (Short, Int)? {
  (digits, exponent) = try value.decimal_digits()
  (try Short.of(digits), exponent)
}

fn with_zeros(digits: Short, count: Int) -> Short? {
  Short.of(try digits.checked_mul(try (10).checked_pow(count)))
}

// Three ways to find the point that's `part / whole` of the way from one end to the other

// Divides one exact float by another, so that only the answer is rounded. Returns none if either
// would be too large to be exact.
fn WholeEnds.nearest_point(self, part: Int, whole: Int) -> F64? {
  proved require 1 <= part < whole

  claim if result is some(point) { not point.is_nan() }

  scale = try (10).checked_pow(-@exponent)
  divisor = try Whole.of(try scale.checked_mul(whole))
  prove scale >= 1 and divisor >= 1
  F64(try @weighted_sum(part, whole)) / F64(divisor)
}

// Does long division, which works at any power of ten. Returns none unless the point is a short
// decimal itself.
fn WholeEnds.round_point(self, part: Int, whole: Int) -> F64? {
  proved require 1 <= part < whole

  claim if result is some(point) { not point.is_nan() }

  sum = try @weighted_sum(part, whole)
  var quotient = sum / whole, remainder = sum % whole

  // It gives up after 15 digits, and at most 15 zeros come before those.
  for places in 0..=30 {
    if remainder == 0 { return F64.from_decimal(quotient, @exponent - places) }

    quotient = try Short.of(quotient * 10 + remainder * 10 / whole)
    remainder = remainder * 10 % whole
  }

  none
}

// Returns `whole` times the point, in the ends' units, or none if a float might not hold that
// exactly. This is why the ends need fewer digits when there are many bins.
fn WholeEnds.weighted_sum(self, part: Int, whole: Int) -> Int? {
  proved require 1 <= part < whole

  if whole > exact_limit / max(max(@start.abs(), @end.abs()), 1) { return none }

  @start * (whole - part) + @end * part
}

// Works in floats, which serves any ends but may be off by a rounding error.
fn rough_point(low: F64, high: F64, part: Int, whole: Int) -> F64 {
  proved require low.is_finite() and high.is_finite() and 1 <= part < whole

  claim not result.is_nan()

  // Dividing last keeps whole edges whole.
  scaled = (high - low) * F64(part)
  if scaled.is_finite() { return low + scaled / F64(whole) }

  fraction = F64(part) / F64(whole)
  low * (1.0 - fraction) + high * fraction
}
