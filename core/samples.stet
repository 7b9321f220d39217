// A quantity's values in many worlds, and what a caller can ask of them.

import sorted/numbers
import ./floats { with_plain_zero }
import ./histogram { Histogram, between, is_ascending, spanning }
import ./percentile { is_enough, rank }
import ./problem { Problem }

pub type Samples {
  pub readonly values: List<F64>,  // There's one for each kept world, from lowest to highest.
  pub readonly excluded: Int,      // This many other worlds violated a condition.
}
  claim not @values.is_empty() and is_ascending(@values)
  claim @values.all(value => not identical(value, -0.0))

// Takes the kept worlds' values in any order. It isn't `Samples.new`, which importers could call.
pub fn of(take values: List<F64>, excluded: Int) -> Samples {
  proved require not values.is_empty() and values.all(value => not value.is_nan())

  Samples { values: sorted_with_plain_zeros(values), excluded }
}

// Sorts the values, and drops the sign of any zero, which would show in a caller's own arithmetic.
pub fn sorted_with_plain_zeros(take values: List<F64>) -> List<F64> {
  claim never panics
  claim terminates
  claim if (old values).all(value => not value.is_nan()) {
    is_permutation(result, with_plain_zeros(old values)) and is_ascending(result)
  }

  claim result.all(value => not identical(value, -0.0))

  for edit value in values { value = with_plain_zero(value) }
  prove identical(values, with_plain_zeros(old values))
  prove values.all(value => not identical(value, -0.0))
  numbers.sort_floats(edit values)
  values
}

pub spec fn with_plain_zeros(values: [F64]) -> [F64] {
  claim result.size == values.size
  claim every at, value in values { identical(result[at], with_plain_zero(value)) }
  claim every at, value in values { result[at] == value or value.is_nan() }

  values.map(value => with_plain_zero(value))
}

// The number of worlds that met every condition.
pub fn Samples.kept(self) -> Int { @values.size }

// Returns the lowest value that at least this percent of the kept worlds don't exceed. It's always
// one that a world had, since a point between two values may be impossible, as it is after a
// branch.
pub fn Samples.percentile(self, percent: F64) -> F64 fails Problem {
  claim succeeds == (0.0 <= percent <= 100.0)
  claim if succeeds {
    any value in @values { identical(value, result) }
  }

  // Enough worlds don't exceed it, and that's true of no lower value.
  claim if succeeds {
    is_enough(@values.count(value => value <= result), @values.size, percent)
  }

  claim if succeeds {
    not is_enough(@values.count(value => value < result), @values.size, percent)
  }

  if not 0.0 <= percent <= 100.0 { fail :bad_question("a percentile must be from 0 to 100") }

  at = rank(percent, @values.size) - 1
  spec found = @values[at]
  prove @values[at..].count(value => value < found) == 0
  prove @values.count(value => value <= found) >= at + 1
  @values[at]
}

// Counts the kept worlds in equal bins, from the lowest finite value to the highest.
pub fn Samples.histogram(self, bins: Int = 20) -> Histogram fails Problem {
  claim succeeds == (bins >= 1)
  claim if succeeds { result.total() == @values.size }
  claim if succeeds { result.spans(@values, bins) }

  check_bin_count(bins)
  spanning(@values, bins)
}

// Counts the kept worlds in equal bins from low to high, which suits a quantity with a long tail.
pub fn Samples.histogram_between(self, low: F64, high: F64, bins: Int = 20) -> Histogram
    fails Problem {
  claim succeeds == (bins >= 1 and low.is_finite() and high.is_finite() and low <= high)
  claim if succeeds { result.total() == @values.size }
  claim if succeeds { result.describes(@values, low, high) }
  claim if succeeds {
    result.bins.size == if low < high { bins } else { 1 }
  }

  check_bin_count(bins)
  if not (low.is_finite() and high.is_finite() and low <= high) {
    fail :bad_question("a histogram's ends must be finite, with the lower one first")
  }

  between(@values, low, high, bins)
}

fn check_bin_count(bins: Int) fails Problem {
  if bins < 1 { fail :bad_question("a histogram must have at least 1 bin") }
}
