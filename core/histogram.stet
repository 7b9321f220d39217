// Counts values in bins of equal width.

import ./edges { Edges }

// A bin has the values from its low up to its high. Only the last bin includes its high.
pub data Bin { low: F64, high: F64, count: Int }

// Each value is counted once: below the first bin, in one bin, or above the last.
pub data Histogram { below: Int, bins: List<Bin>, above: Int }

pub spec fn Histogram.total(self) -> Int { @below + @bins.sum(bin => bin.count) + @above }

// True if the bins run from low to high with no gap or overlap, and each count is the number of
// values that belong there.
pub spec fn Histogram.describes(self, values: [F64], low: F64, high: F64) -> Bool {
  @bins.last() is some(last)
    and are_counted(@bins[..@bins.size - 1], values, low, last.low)
    and last.low <= last.high
    and last.high == high
    and last.count == values.count(value => last.low <= value <= high)
    and @below == values.count(value => value < low)
    and @above == values.count(value => value > high)
}

// The same, of just some bins that don't include their highs.
spec fn are_counted(bins: [Bin], values: [F64], low: F64, high: F64) -> Bool {
  high == (if bins.is_empty() { low } else { bins[bins.size - 1].high }) and every at, bin in bins {
    bin.low == (if at == 0 { low } else { bins[at - 1].high })
      and bin.low <= bin.high
      and bin.count == values.count(value => bin.low <= value < bin.high)
  }
}

// True if the bins run from the lowest finite value to the highest, so that only infinities are
// outside them, or if there are no bins and no finite values.
pub spec fn Histogram.spans(self, values: [F64], bin_count: Int) -> Bool {
  if @bins.is_empty() {
    return values.all(value => not value.is_finite())
      and @below == values.count(value => value < 0.0)
      and @above == values.count(value => value > 0.0)
  }

  (low, high) = (@bins[0].low, @bins[@bins.size - 1].high)
  @describes(values, low, high)
    and @bins.size == (if low < high { bin_count } else { 1 })
    and low.is_finite()
    and high.is_finite()
    and values.has(low)
    and values.has(high)
    and every value in values {
      if value.is_finite() { low <= value <= high }
    }
}

// True if each value is at most those that come after it, and none is a NaN.
pub spec fn is_ascending(values: [F64]) -> Bool {
  every j in 0..values.size {
    every i in 0..=j { values[i] <= values[j] }
  }
}

// Spreads the bins from the lowest finite value to the highest. If those are the same there's just
// one bin, and if no value is finite there are none.
pub fn spanning(ascending: [F64], bin_count: Int) -> Histogram {
  require bin_count >= 1
  proved require is_ascending(ascending)

  claim result.total() == ascending.size
  claim result.spans(ascending, bin_count)

  start = ascending.partition_point(value => value < F64.min_value())
  end = ascending.partition_point(value => value <= F64.max_value())
  if start >= end {
    return Histogram { below: start, bins: [], above: ascending.size - start }
  }

  between(ascending, ascending[start], ascending[end - 1], bin_count)
}

// Spreads the bins from low to high, which are finite and in order. If they're the same, there's
// just one bin.
pub fn between(ascending: [F64], low: F64, high: F64, bin_count: Int) -> Histogram {
  require bin_count >= 1
  proved require is_ascending(ascending) and low.is_finite() and high.is_finite() and low <= high

  claim result.total() == ascending.size
  claim result.bins.size == if low < high { bin_count } else { 1 }
  claim result.describes(ascending, low, high)

  edges = Edges(low, high, if low < high { bin_count } else { 1 })
  below = ascending.partition_point(value => value < low)
  var bins = List<Bin>(), bin_low = low, counted = below
  for at in 1..edges.bin_count {
    invariant low <= bin_low <= high and bins.size == at - 1
    invariant is_cut(ascending, counted, bin_low)
    invariant are_counted(bins, ascending, low, bin_low)
    invariant counted == below + bins.sum(bin => bin.count)

    // Rounding mustn't put an edge before the one to its left, or past the end.
    bin_high = min(max(edges.low_of(at), bin_low), high)
    count = ascending[counted..].partition_point(value => value < bin_high)
    proof count_of_run(ascending, counted, counted + count, value => bin_low <= value < bin_high)
    bins.push(Bin { low: bin_low, high: bin_high, count })
    bin_low = bin_high
    counted += count
  }

  last_count = ascending[counted..].partition_point(value => value <= high)
  spec end = counted + last_count
  proof count_of_run(ascending, 0, below, value => value < low)
  proof count_of_run(ascending, counted, end, value => bin_low <= value <= high)
  proof count_of_run(ascending, end, ascending.size, value => value > high)
  bins.push(Bin { low: bin_low, high, count: last_count })
  Histogram { below, bins, above: ascending.size - counted - last_count }
}

// True if the values before this position are the ones that are below the limit.
spec fn is_cut(values: [F64], position: Int, limit: F64) -> Bool {
  0 <= position <= values.size and every at, value in values { (value < limit) == (at < position) }
}

proof fn count_of_run(values: [F64], start: Int, end: Int, test: fn(F64) -> Bool) {
  require 0 <= start <= end <= values.size
  require every at, value in values { test(value) == (start <= at < end) }

  claim values.count(test) == end - start
}
