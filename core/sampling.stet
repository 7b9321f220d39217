// Draws a sample, either of a number of worlds or until enough of them are kept.

import ./graph { Node, has_no_collision }
import ./input { batch_size }
import ./meaning {
  excluded_count, has_problem, is_conflict_in, is_kept, is_sound, kept_or_excluded, kept_values,
  kept_values_join,
}
import ./problem { Problem, TooRare }
import ./samples { Samples, sorted_with_plain_zeros, with_plain_zeros }
import ./worlds { Worlds }

pub fn draw(formula: Frozen<Node>, count: Int, seed: Int) -> Samples fails Problem {
  require count >= 1

  claim if succeeds {
    result.excluded >= 0 and result.values.size + result.excluded == count
  }

  claim never fails :bad_question(_)
  claim if succeeds and has_no_collision(formula) { is_drawn_from(result, formula, seed, count) }
  claim if fails problem and has_no_collision(formula) {
    has_problem(formula, seed, count, problem)
  }

  var source = Worlds.new(formula, seed), values = List<F64>(), drawn = 0
  while drawn < count {
    invariant 0 <= values.size <= drawn <= count and (drawn % batch_size == 0 or drawn == count)
    invariant if has_no_collision(formula) {
      identical(values, kept_values(formula, seed, 0, drawn)) and is_sound(formula, seed, drawn)
    }

    stage = min(batch_size, count - drawn)
    proof kept_values_join(formula, seed, drawn, drawn + stage)
    values.append(source.draw(drawn / batch_size, stage))
    drawn += stage
  }

  proof kept_or_excluded(formula, seed, count)
  if values.is_empty() { fail :all_excluded(count) }

  excluded = count - values.size
  samples.of(values, excluded)
}

pub fn draw_until(formula: Frozen<Node>, kept: Int, seed: Int, patience: Int) -> Samples
    fails Problem {
  require kept >= 1, patience >= 1

  claim if succeeds {
    result.values.size == kept and 0 <= result.excluded <= Int.max_value() - kept
  }

  claim if succeeds { kept + result.excluded <= kept * patience }
  claim if fails :too_rare(rare) { rare.kept < kept and rare.drawn <= kept * patience }
  claim never fails :bad_question(_)
  claim if succeeds and has_no_collision(formula) {
    is_drawn_from(result, formula, seed, kept + result.excluded)
      and goes_on_until(kept + result.excluded, formula, kept, seed, patience)
  }

  claim if fails problem and has_no_collision(formula) {
    is_stopped_by(problem, formula, kept, seed, patience)
  }

  var source = Worlds.new(formula, seed), values = List<F64>()
  var drawn = 0, excluded_in_a_row = 0
  while values.size < kept {
    invariant values.size <= kept and values.size <= drawn and 0 <= excluded_in_a_row <= patience
    invariant excluded_in_a_row <= drawn <= values.size * patience + excluded_in_a_row

    // The next world either begins a batch, or has been worked out already.
    invariant drawn % batch_size == 0 or source.holds(drawn / batch_size, batch_size)
    invariant if has_no_collision(formula) {
      identical(values, kept_values(formula, seed, 0, drawn)) and is_sound(formula, seed, drawn)
    }

    invariant if has_no_collision(formula) {
      ends_in_exclusions(drawn, excluded_in_a_row, formula, seed)
        and (excluded_in_a_row == drawn or is_kept(formula, seed, drawn - excluded_in_a_row - 1))
    }

    invariant if has_no_collision(formula) { goes_on_until(drawn, formula, kept, seed, patience) }
    decreases Int.max_value() - drawn

    if excluded_in_a_row == patience or drawn == Int.max_value() {
      fail :too_rare(TooRare { kept: values.size, drawn, patience })
    }

    proof kept_values_join(formula, seed, drawn, drawn + 1)
    if source.draw_one(drawn) is some(value) {
      values.push(value)
      excluded_in_a_row = 0
    } else {
      excluded_in_a_row += 1
    }

    drawn += 1
  }

  proof kept_or_excluded(formula, seed, drawn)
  samples.of(values, excluded: drawn - kept)
}

// The claims' terms

// True if these are exactly the formula's first `count` worlds, and nothing is wrong with them.
pub spec fn is_drawn_from(drawn: Samples, formula: Frozen<Node>, seed: Int, count: Int) -> Bool {
  is_permutation(drawn.values, with_plain_zeros(kept_values(formula, seed, 0, count)))
    and drawn.excluded == excluded_count(formula, seed, count)
    and is_sound(formula, seed, count)
    // From this, the prover can tell that two such samples are identical.
    and any values: List<F64> {
      identical(values, kept_values(formula, seed, 0, count))
        and identical(drawn.values, sorted_with_plain_zeros(values))
    }
}

// True if a sample by kept worlds has no reason to stop before it has drawn this many.
pub spec fn goes_on_until(
  count: Int,
  formula: Frozen<Node>,
  kept: Int,
  seed: Int,
  patience: Int,
) -> Bool {
  every drawn in 0..count { goes_on_after(drawn, formula, kept, seed, patience) }
}

spec fn goes_on_after(
  drawn: Int,
  formula: Frozen<Node>,
  kept: Int,
  seed: Int,
  patience: Int,
) -> Bool {
  kept_values(formula, seed, 0, drawn).size < kept
    and not ends_in_exclusions(drawn, patience, formula, seed)
}

// True if the first `drawn` worlds end with this many in a row that violate a condition.
spec fn ends_in_exclusions(drawn: Int, count: Int, formula: Frozen<Node>, seed: Int) -> Bool {
  count <= drawn and every world in drawn - count..drawn { not is_kept(formula, seed, world) }
}

// True if the problem is a conflict, or the first thing that stops a sample by kept worlds.
pub spec fn is_stopped_by(
  problem: Problem,
  formula: Frozen<Node>,
  kept: Int,
  seed: Int,
  patience: Int,
) -> Bool {
  match problem {
    :undefined_in_world(world) => has_problem(formula, seed, world + 1, problem)
      and goes_on_until(world + 1, formula, kept, seed, patience)
    :too_rare(rare) => rare.patience == patience
      and rare.kept == kept_values(formula, seed, 0, rare.drawn).size
      and (ends_in_exclusions(rare.drawn, patience, formula, seed) or rare.drawn == Int.max_value())
      and is_sound(formula, seed, rare.drawn)
      and goes_on_until(rare.drawn, formula, kept, seed, patience)
    else => is_conflict_in(problem, formula)
  }
}
