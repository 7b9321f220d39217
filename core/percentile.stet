// Finds where a percentile is among values that are in order.

// True if this many worlds make up the percent of them all. None never do, and all always do.
pub spec fn is_enough(worlds: Int, all: Int, percent: F64) -> Bool {
  worlds >= 1 and (worlds >= all or 100.0 * F64(worlds) / F64(all) >= percent)
}

// Returns how many values, at least one, it takes to make up this percent of them all. It searches
// because a product can round past a whole number: 1.1 percent of 3,000 would come to 34.
pub fn rank(percent: F64, count: Size) -> Size {
  require count >= 1

  claim 1 <= result <= count
  claim is_enough(result, count, percent) and not is_enough(result - 1, count, percent)

  var low = 1, high = count
  while low < high {
    middle = (low + high) / 2
    if 100.0 * F64(middle) / F64(count) >= percent { high = middle } else { low = middle + 1 }
  }

  low
}
