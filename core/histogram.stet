// Counts values in bins of equal width.

// A bin has the values from its low up to its high. Only the last bin includes its high.
pub data Bin { low: F64, high: F64, count: Int }

// Each value is counted once: below the first bin, in one bin, or above the last.
pub data Histogram { below: Int, bins: List<Bin>, above: Int }

pub spec fn Histogram.total(self) -> Int { @below + @bins.sum(bin => bin.count) + @above }

// True if each value is at most those that come after it, and none is a NaN.
pub spec fn is_ascending(values: [F64]) -> Bool {
  every j in 0..values.size {
    every i in 0..=j { values[i] <= values[j] }
  }
}

// Spreads the bins from the lowest finite value to the highest. If those are the same there's just
// one bin, and if no value is finite there are none.
pub fn spanning(ascending: [F64], bin_count: Int) -> Histogram {
  require bin_count >= 1

  start = ascending.partition_point(value => value < F64.min_value())
  end = ascending.partition_point(value => value <= F64.max_value())
  if start >= end {
    return Histogram { below: start, bins: [], above: ascending.size - start }
  }

  between(ascending, ascending[start], ascending[end - 1], bin_count)
}

// Spreads the bins from low to high, which are finite and in order. If they're the same, there's
// just one bin.
pub fn between(ascending: [F64], low: F64, high: F64, bin_count: Int) -> Histogram {
  require bin_count >= 1

  below = ascending.partition_point(value => value < low)
  var bins = List<Bin>(), bin_low = low, counted = below
  for at in 1..if low < high { bin_count } else { 1 } {
    // Rounding mustn't put an edge before the one to its left, or past the end.
    bin_high = min(max(edge(low, high, at, bin_count), bin_low), high)
    count = ascending[counted..].partition_point(value => value < bin_high)
    bins.push(Bin { low: bin_low, high: bin_high, count })
    bin_low = bin_high
    counted += count
  }

  last_count = ascending[counted..].partition_point(value => value <= high)
  bins.push(Bin { low: bin_low, high, count: last_count })
  Histogram { below, bins, above: ascending.size - counted - last_count }
}

// Returns where the bin at this position starts.
fn edge(low: F64, high: F64, at: Int, bin_count: Int) -> F64 {
  // Dividing last keeps whole edges whole, so that a 7 doesn't land in a bin that ends at 7.000…1.
  scaled = (high - low) * F64(at)
  if scaled.is_finite() { return low + scaled / F64(bin_count) }

  fraction = F64(at) / F64(bin_count)
  low * (1.0 - fraction) + high * fraction
}
