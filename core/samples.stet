// A quantity's values in many worlds.

import sorted/numbers
import ./floats { with_plain_zero }
import ./graph { Node, has_no_collision }
import ./histogram { Histogram, between, is_ascending, spanning }
import ./input { batch_size }
import ./meaning {
  excluded_count, has_problem, is_conflict_in, is_kept, is_sound, kept_or_excluded, kept_values,
  kept_values_join,
}
import ./problem { Problem, TooRare }
import ./worlds { Worlds }

pub type Samples {
  pub readonly values: List<F64>,  // There's one for each kept world, from lowest to highest.
  pub readonly excluded: Int,      // This many other worlds violated a condition.
}
  claim not @values.is_empty() and is_ascending(@values)
  claim @values.all(value => not identical(value, -0.0))

pub fn draw(formula: Frozen<Node>, count: Int, seed: Int) -> Samples fails Problem {
  require count >= 1

  claim if succeeds {
    result.excluded >= 0 and result.values.size + result.excluded == count
  }

  claim never fails :bad_question(_)
  claim if succeeds and has_no_collision(formula) { is_drawn_from(result, formula, seed, count) }
  claim if fails problem and has_no_collision(formula) {
    has_problem(formula, seed, count, problem)
  }

  var source = Worlds.new(formula, seed), values = List<F64>(), drawn = 0
  while drawn < count {
    invariant 0 <= values.size <= drawn <= count and (drawn % batch_size == 0 or drawn == count)
    invariant values.all(value => not value.is_nan())
    invariant if has_no_collision(formula) {
      identical(values, kept_values(formula, seed, 0, drawn)) and is_sound(formula, seed, drawn)
    }

    stage = min(batch_size, count - drawn)
    proof kept_values_join(formula, seed, drawn, drawn + stage)
    values.append(source.draw(drawn / batch_size, stage))
    drawn += stage
  }

  proof kept_or_excluded(formula, seed, count)
  if values.is_empty() { fail :all_excluded(count) }

  Samples { values: sorted_with_plain_zeros(values), excluded: count - values.size }
}

pub fn draw_until(formula: Frozen<Node>, kept: Int, seed: Int, patience: Int) -> Samples
    fails Problem {
  require kept >= 1, patience >= 1

  claim if succeeds {
    result.values.size == kept and 0 <= result.excluded <= Int.max_value() - kept
  }

  claim if succeeds { kept + result.excluded <= kept * patience }
  claim if fails :too_rare(rare) { rare.kept < kept and rare.drawn <= kept * patience }
  claim never fails :bad_question(_)
  claim if succeeds and has_no_collision(formula) {
    is_drawn_from(result, formula, seed, kept + result.excluded)
      and goes_on_until(kept + result.excluded, formula, kept, seed, patience)
  }

  claim if fails problem and has_no_collision(formula) {
    is_stopped_by(problem, formula, kept, seed, patience)
  }

  var source = Worlds.new(formula, seed), values = List<F64>()
  var drawn = 0, excluded_in_a_row = 0
  while values.size < kept {
    invariant values.size <= kept and values.size <= drawn and 0 <= excluded_in_a_row <= patience
    invariant excluded_in_a_row <= drawn <= values.size * patience + excluded_in_a_row
    invariant values.all(value => not value.is_nan())

    // The next world either begins a batch, or has been worked out already.
    invariant drawn % batch_size == 0 or source.holds(drawn / batch_size, batch_size)
    invariant if has_no_collision(formula) {
      identical(values, kept_values(formula, seed, 0, drawn)) and is_sound(formula, seed, drawn)
    }

    invariant if has_no_collision(formula) {
      ends_in_exclusions(drawn, excluded_in_a_row, formula, seed)
        and (excluded_in_a_row == drawn or is_kept(formula, seed, drawn - excluded_in_a_row - 1))
    }

    invariant if has_no_collision(formula) { goes_on_until(drawn, formula, kept, seed, patience) }
    decreases Int.max_value() - drawn

    if excluded_in_a_row == patience or drawn == Int.max_value() {
      fail :too_rare(TooRare { kept: values.size, drawn, patience })
    }

    proof kept_values_join(formula, seed, drawn, drawn + 1)
    if source.draw_one(drawn) is some(value) {
      values.push(value)
      excluded_in_a_row = 0
    } else {
      excluded_in_a_row += 1
    }

    drawn += 1
  }

  proof kept_or_excluded(formula, seed, drawn)
  Samples { values: sorted_with_plain_zeros(values), excluded: drawn - kept }
}

// True if these are exactly the formula's first `count` worlds, and nothing is wrong with them.
pub spec fn is_drawn_from(samples: Samples, formula: Frozen<Node>, seed: Int, count: Int) -> Bool {
  is_permutation(samples.values, with_plain_zeros(kept_values(formula, seed, 0, count)))
    and samples.excluded == excluded_count(formula, seed, count)
    and is_sound(formula, seed, count)
    // From this, the prover can tell that two such samples are identical.
    and any values: List<F64> {
      identical(values, kept_values(formula, seed, 0, count))
        and identical(samples.values, sorted_with_plain_zeros(values))
    }
}

// True if a sample by kept worlds has no reason to stop before it has drawn this many.
pub spec fn goes_on_until(
  count: Int,
  formula: Frozen<Node>,
  kept: Int,
  seed: Int,
  patience: Int,
) -> Bool {
  every drawn in 0..count { goes_on_after(drawn, formula, kept, seed, patience) }
}

spec fn goes_on_after(
  drawn: Int,
  formula: Frozen<Node>,
  kept: Int,
  seed: Int,
  patience: Int,
) -> Bool {
  kept_values(formula, seed, 0, drawn).size < kept
    and not ends_in_exclusions(drawn, patience, formula, seed)
}

// True if the first `drawn` worlds end with this many in a row that violate a condition.
spec fn ends_in_exclusions(drawn: Int, count: Int, formula: Frozen<Node>, seed: Int) -> Bool {
  count <= drawn and every world in drawn - count..drawn { not is_kept(formula, seed, world) }
}

// True if the problem is a conflict, or the first thing that stops a sample by kept worlds.
pub spec fn is_stopped_by(
  problem: Problem,
  formula: Frozen<Node>,
  kept: Int,
  seed: Int,
  patience: Int,
) -> Bool {
  match problem {
    :undefined_in_world(world) => has_problem(formula, seed, world + 1, problem)
      and goes_on_until(world + 1, formula, kept, seed, patience)
    :too_rare(rare) => rare.patience == patience
      and rare.kept == kept_values(formula, seed, 0, rare.drawn).size
      and (ends_in_exclusions(rare.drawn, patience, formula, seed) or rare.drawn == Int.max_value())
      and is_sound(formula, seed, rare.drawn)
      and goes_on_until(rare.drawn, formula, kept, seed, patience)
    else => is_conflict_in(problem, formula)
  }
}

// Sorts the values, and drops the sign of any zero, which would show in a caller's own arithmetic.
fn sorted_with_plain_zeros(take values: List<F64>) -> List<F64> {
  claim never panics
  claim terminates
  claim if (old values).all(value => not value.is_nan()) {
    is_permutation(result, with_plain_zeros(old values)) and is_ascending(result)
  }

  claim result.all(value => not identical(value, -0.0))

  for edit value in values { value = with_plain_zero(value) }
  prove identical(values, with_plain_zeros(old values))
  prove values.all(value => not identical(value, -0.0))
  numbers.sort_floats(edit values)
  values
}

pub spec fn with_plain_zeros(values: [F64]) -> [F64] {
  claim result.size == values.size
  claim every at, value in values { identical(result[at], with_plain_zero(value)) }
  claim every at, value in values { result[at] == value or value.is_nan() }

  values.map(value => with_plain_zero(value))
}

// The number of worlds that met every condition.
pub fn Samples.kept(self) -> Int {
  claim result == @values.size

  @values.size
}

// Returns the lowest value that at least this percent of the kept worlds don't exceed. It's always
// one that a world had, since a point between two values may be impossible, as it is after a
// branch.
pub fn Samples.percentile(self, percent: F64) -> F64 fails Problem {
  claim succeeds == (0.0 <= percent <= 100.0)
  claim if succeeds {
    any value in @values { identical(value, result) }
  }

  // Enough worlds don't exceed it, and that's true of no lower value.
  claim if succeeds {
    is_enough(@values.count(value => value <= result), @values.size, percent)
  }

  claim if succeeds {
    not is_enough(@values.count(value => value < result), @values.size, percent)
  }

  if not 0.0 <= percent <= 100.0 { fail :bad_question("a percentile must be from 0 to 100") }

  at = rank(percent, @values.size) - 1
  spec found = @values[at]
  prove @values[at..].count(value => value < found) == 0
  prove @values.count(value => value <= found) >= at + 1
  @values[at]
}

// True if this many worlds make up the percent of them all. None never do, and all always do.
spec fn is_enough(worlds: Int, all: Int, percent: F64) -> Bool {
  worlds >= 1 and (worlds >= all or 100.0 * F64(worlds) / F64(all) >= percent)
}

// Returns how many values, at least one, it takes to make up this percent of them all. It searches
// because a product can round past a whole number: 1.1 percent of 3,000 would come to 34.
fn rank(percent: F64, count: Size) -> Size {
  require count >= 1

  claim 1 <= result <= count
  claim is_enough(result, count, percent) and not is_enough(result - 1, count, percent)

  var low = 1, high = count
  while low < high {
    middle = (low + high) / 2
    if 100.0 * F64(middle) / F64(count) >= percent { high = middle } else { low = middle + 1 }
  }

  low
}

// Counts the kept worlds in equal bins, from the lowest finite value to the highest.
pub fn Samples.histogram(self, bins: Int = 20) -> Histogram fails Problem {
  claim succeeds == (bins >= 1)
  claim if succeeds { result.total() == @values.size }
  claim if succeeds { result.spans(@values, bins) }

  check_bin_count(bins)
  spanning(@values, bins)
}

// Counts the kept worlds in equal bins from low to high, which suits a quantity with a long tail.
pub fn Samples.histogram_between(self, low: F64, high: F64, bins: Int = 20) -> Histogram
    fails Problem {
  claim succeeds == (bins >= 1 and low.is_finite() and high.is_finite() and low <= high)
  claim if succeeds { result.total() == @values.size }
  claim if succeeds { result.describes(@values, low, high) }
  claim if succeeds {
    result.bins.size == if low < high { bins } else { 1 }
  }

  check_bin_count(bins)
  if not (low.is_finite() and high.is_finite() and low <= high) {
    fail :bad_question("a histogram's ends must be finite, with the lower one first")
  }

  between(@values, low, high, bins)
}

fn check_bin_count(bins: Int) fails Problem {
  if bins < 1 { fail :bad_question("a histogram must have at least 1 bin") }
}
