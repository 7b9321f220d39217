// Counts values in bins of equal width.

import ./floats { exact_limit }

// Any decimal of up to 15 digits can be read back from a float, so it's known as it was written.
type Short = Int where -1_000_000_000_000_000 < it < 1_000_000_000_000_000

// A range's ends, as whole numbers of the same power of ten.
data Digits { start: Short, end: Short, exponent: Int } where -400 <= exponent <= 400

// A bin has the values from its low up to its high. Only the last bin includes its high.
pub data Bin { low: F64, high: F64, count: Int }

// Each value is counted once: below the first bin, in one bin, or above the last.
pub data Histogram { below: Int, bins: List<Bin>, above: Int }

pub spec fn Histogram.total(self) -> Int { @below + @bins.sum(bin => bin.count) + @above }

// True if the bins run from low to high with no gap or overlap, and each count is the number of
// values that belong there.
pub spec fn Histogram.describes(self, values: [F64], low: F64, high: F64) -> Bool {
  @bins.last() is some(last)
    and are_counted(@bins[..@bins.size - 1], values, low, last.low)
    and last.low <= last.high
    and last.high == high
    and last.count == values.count(value => last.low <= value <= high)
    and @below == values.count(value => value < low)
    and @above == values.count(value => value > high)
}

// The same, of just some bins that don't include their highs.
spec fn are_counted(bins: [Bin], values: [F64], low: F64, high: F64) -> Bool {
  high == (if bins.is_empty() { low } else { bins[bins.size - 1].high }) and every at, bin in bins {
    bin.low == (if at == 0 { low } else { bins[at - 1].high })
      and bin.low <= bin.high
      and bin.count == values.count(value => bin.low <= value < bin.high)
  }
}

// True if the bins run from the lowest finite value to the highest, so that only infinities are
// outside them, or if there are no bins and no finite values.
pub spec fn Histogram.spans(self, values: [F64], bin_count: Int) -> Bool {
  if @bins.is_empty() {
    return values.all(value => not value.is_finite())
      and @below == values.count(value => value < 0.0)
      and @above == values.count(value => value > 0.0)
  }

  (low, high) = (@bins[0].low, @bins[@bins.size - 1].high)
  @describes(values, low, high)
    and @bins.size == (if low < high { bin_count } else { 1 })
    and low.is_finite()
    and high.is_finite()
    and values.has(low)
    and values.has(high)
    and every value in values {
      if value.is_finite() { low <= value <= high }
    }
}

// True if each value is at most those that come after it, and none is a NaN.
pub spec fn is_ascending(values: [F64]) -> Bool {
  every j in 0..values.size {
    every i in 0..=j { values[i] <= values[j] }
  }
}

// Spreads the bins from the lowest finite value to the highest. If those are the same there's just
// one bin, and if no value is finite there are none.
pub fn spanning(ascending: [F64], bin_count: Int) -> Histogram {
  require bin_count >= 1
  proved require is_ascending(ascending)

  claim result.total() == ascending.size
  claim result.spans(ascending, bin_count)

  start = ascending.partition_point(value => value < F64.min_value())
  end = ascending.partition_point(value => value <= F64.max_value())
  if start >= end {
    return Histogram { below: start, bins: [], above: ascending.size - start }
  }

  between(ascending, ascending[start], ascending[end - 1], bin_count)
}

// Spreads the bins from low to high, which are finite and in order. If they're the same, there's
// just one bin.
pub fn between(ascending: [F64], low: F64, high: F64, bin_count: Int) -> Histogram {
  require bin_count >= 1
  proved require is_ascending(ascending) and low.is_finite() and high.is_finite() and low <= high

  claim result.total() == ascending.size
  claim result.bins.size == if low < high { bin_count } else { 1 }
  claim result.describes(ascending, low, high)

  digits = digits_of(low, high, bin_count)
  below = ascending.partition_point(value => value < low)
  var bins = List<Bin>(), bin_low = low, counted = below
  for at in 1..if low < high { bin_count } else { 1 } {
    invariant low <= bin_low <= high and bins.size == at - 1
    invariant is_cut(ascending, counted, bin_low)
    invariant are_counted(bins, ascending, low, bin_low)
    invariant counted == below + bins.sum(bin => bin.count)

    // Rounding mustn't put an edge before the one to its left, or past the end.
    bin_high = min(max(edge(low, high, digits, at, bin_count), bin_low), high)
    count = ascending[counted..].partition_point(value => value < bin_high)
    prove is_cut(ascending, counted + count, bin_high)
    proof count_of_run(ascending, counted, counted + count, value => bin_low <= value < bin_high)
    bins.push(Bin { low: bin_low, high: bin_high, count })
    bin_low = bin_high
    counted += count
  }

  last_count = ascending[counted..].partition_point(value => value <= high)
  spec end = counted + last_count
  prove every at, value in ascending { (value <= high) == (at < end) }
  proof count_of_run(ascending, 0, below, value => value < low)
  proof count_of_run(ascending, counted, end, value => bin_low <= value <= high)
  proof count_of_run(ascending, end, ascending.size, value => value > high)
  bins.push(Bin { low: bin_low, high, count: last_count })
  Histogram { below, bins, above: ascending.size - counted - last_count }
}

// True if the values before this position are the ones that are below the limit.
spec fn is_cut(values: [F64], position: Int, limit: F64) -> Bool {
  0 <= position <= values.size and every at, value in values { (value < limit) == (at < position) }
}

proof fn count_of_run(values: [F64], start: Int, end: Int, test: fn(F64) -> Bool) {
  require 0 <= start <= end <= values.size
  require every at, value in values { test(value) == (start <= at < end) }

  claim values.count(test) == end - start
}

// Returns where the bin at this position starts. Values often fall right on an edge, so it matters
// that a round edge is exact. A 0.3 mustn't land in a bin that ends at 0.300…04.
fn edge(low: F64, high: F64, digits: Digits?, at: Int, bin_count: Int) -> F64 {
  proved require low.is_finite() and high.is_finite() and 1 <= at < bin_count

  claim not result.is_nan()

  // In lowest terms the middle edge is 1 part in 2, so a range that's centered on 0 is split there.
  common = at.gcd(bin_count)
  (part, whole) = (at / common, bin_count / common)
  if between_decimals(low, high, part, whole) is some(point) { return point }
  if digits is some(ends) and ends.round_point(part, whole) is some(point) { return point }

  between_floats(low, high, part, whole)
}

// Returns the point that's `part / whole` of the way between two decimals, or none if they have too
// many digits, counting zeros. It counts in tenths, hundredths and so on, so that only the answer
// is rounded.
fn between_decimals(low: F64, high: F64, part: Int, whole: Int) -> F64? {
  proved require 1 <= part < whole

  claim if result is some(point) { not point.is_nan() }

  limit = exact_limit / whole
  var scale = 1
  while scale <= limit {
    invariant scale >= 1
    decreases limit - scale

    start = try (low * F64(scale)).round().to_int(-limit, limit)
    end = try (high * F64(scale)).round().to_int(-limit, limit)
    if F64(start) / F64(scale) == low and F64(end) / F64(scale) == high {
      return F64(start * (whole - part) + end * part) / F64(scale * whole)
    }

    scale *= 10
  }

  none
}

// The same, at any power of ten, but only if the point is a short decimal itself.
fn Digits.round_point(self, part: Int, whole: Int) -> F64? {
  proved require 1 <= part < whole

  claim if result is some(point) { not point.is_nan() }

  // With many bins the ends need fewer digits, as in `between_decimals`.
  if whole > exact_limit / max(max(@start.abs(), @end.abs()), 1) { return none }

  // This is long division. It gives up after 15 digits, and at most 15 zeros come before those.
  sum = @start * (whole - part) + @end * part
  var quotient = sum / whole, remainder = sum % whole
  for places in 0..=30 {
    if remainder == 0 { return F64.from_decimal(quotient, @exponent - places) }

    quotient = try Short.of(quotient * 10 + remainder * 10 / whole)
    remainder = remainder * 10 % whole
  }

  none
}

// Returns none if the ends have too many significant digits.
fn digits_of(low: F64, high: F64, bin_count: Int) -> Digits? {
  (start, low_exponent) = try short_decimal(low)
  (end, high_exponent) = try short_decimal(high)

  // An end counts as 0 if it's too small to move any edge, as 1 is beside 1e26.
  if high + low * F64(bin_count) == high {
    return Digits { start: 0, end, exponent: high_exponent }
  }

  if low + high * F64(bin_count) == low { return Digits { start, end: 0, exponent: low_exponent } }

  exponent = min(low_exponent, high_exponent)
  Digits {
    start: try with_zeros(start, low_exponent - exponent),
    end: try with_zeros(end, high_exponent - exponent),
    exponent,
  }
}

fn short_decimal(value: F64) -> (Short, Int)? {
  (digits, exponent) = try value.decimal_digits()
  (try Short.of(digits), exponent)
}

fn with_zeros(digits: Short, count: Int) -> Short? {
  Short.of(try digits.checked_mul(try (10).checked_pow(count)))
}

// Returns the point that's `part / whole` of the way between any ends. It may be off by a rounding
// error.
fn between_floats(low: F64, high: F64, part: Int, whole: Int) -> F64 {
  proved require low.is_finite() and high.is_finite() and 1 <= part < whole

  claim not result.is_nan()

  // Dividing last keeps whole edges whole.
  scaled = (high - low) * F64(part)
  if scaled.is_finite() { return low + scaled / F64(whole) }

  fraction = F64(part) / F64(whole)
  low * (1.0 - fraction) + high * fraction
}
