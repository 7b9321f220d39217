// Draws worlds, and works out a formula's value in each.
//
// Worlds are drawn a batch at a time, and each step of the plan fills a column with its values in
// that batch. An input or a group has one step, so everything that uses it reads the same column.
//
// A `world` is always a world's number, and a `row` is its position in its batch.
//
// What's drawn is claimed once, against core/meaning.stet, which takes `has_no_collision`. The
// other claims on `draw` and `draw_one` add what callers need even if hashes collide, so that a
// sample never has an undefined value and its counts add up. Those on `fill`, `combine` and
// `all_conditions` describe one loop each, for the proofs above them.

import ./graph { Name, Node, has_no_collision }
import ./group { draws, score, widen }
import ./input { Column, batch_size }
import ./meaning {
  has_conflict, is_conflict_in, is_first_undefined, is_kept, is_undefined, kept_values, value_in,
}
import ./operation { Binary, branch, truth }
import ./plan { Plan, Step, has_the_conditions, is_flattening, reads_below, stands_for }
import ./problem { Problem }

pub type BatchCount = Int where 1 <= it <= batch_size

pub type Worlds {
  pub readonly formula: ProofOnly<Frozen<Node>>,
  pub readonly seed: ProofOnly<Int>,
  plan: Plan,
  own_seeds: List<u64>,  // These and the columns have the same positions as the steps.
  columns: List<Column>,
}
  claim @own_seeds.size == @plan.steps.size and @columns.size == @plan.steps.size
  claim if has_no_collision(@formula) { is_flattening(@plan.steps, @plan.nodes, @formula) }
  claim every at, step in @plan.steps { @own_seeds[at] == step.own_seed(@seed) }

pub fn Worlds.new(formula: Frozen<Node>, seed: Int) -> Worlds fails Problem {
  claim if succeeds { identical(result.formula, formula) and result.seed == seed }
  claim if succeeds and has_no_collision(formula) {
    every name: Name { not has_conflict(formula, name) }
  }

  claim if fails problem {
    problem is :conflicting_inputs(_) | :conflicting_groups(_)
      and if has_no_collision(formula) { is_conflict_in(problem, formula) }
  }

  plan = Plan.new(formula)
  own_seeds = plan.steps.map(step => step.own_seed(seed))
  columns = List.filled(plan.steps.size, [0.0; batch_size])
  Worlds { formula: proof_only(formula), seed: proof_only(seed), plan, own_seeds, columns }
}

// Draws the first `count` worlds of a batch, and returns the formula's value in each one that's
// kept. The others violated a condition.
pub fn Worlds.draw(edit self, batch: Int, count: BatchCount) -> List<F64> fails Problem {
  require 0 <= batch <= Int.max_value() / batch_size

  claim identical(@formula, old @formula) and @seed == old @seed
  claim if succeeds {
    result.size <= count and result.all(value => not value.is_nan())
  }

  claim if fails problem { problem is :undefined_in_world(_) }

  spec start = batch * batch_size

  claim if succeeds and has_no_collision(@formula) {
    identical(result, kept_values(@formula, @seed, start, start + count))
      and every world in start..start + count { not is_undefined(@formula, @seed, world) }
  }

  claim if fails problem and has_no_collision(@formula) {
    problem is :undefined_in_world(world)
      and is_first_undefined(world, @formula, @seed, start, start + count)
  }

  @evaluate(batch, count)

  var values = List<F64>()
  values.reserve(count)
  for row in 0..count {
    invariant if has_no_collision(@formula) {
      identical(values, kept_values(@formula, @seed, start, start + row))
        and every earlier in start..start + row { not is_undefined(@formula, @seed, earlier) }
    }

    if @value_if_kept(batch, row) is some(value) { values.push(value) }
  }

  values
}

// Draws one world, and returns the formula's value there if it's kept. Worlds have to be asked for
// in order, since the first of a batch works out the rest.
pub fn Worlds.draw_one(edit self, world: Int) -> F64? fails Problem {
  require world >= 0
  proved require world % batch_size == 0 or @holds(world / batch_size, batch_size)

  claim identical(@formula, old @formula) and @seed == old @seed
  claim @holds(world / batch_size, batch_size)
  claim if succeeds and result is some(value) { not value.is_nan() }
  claim if fails problem { problem == :undefined_in_world(world) }
  claim if has_no_collision(@formula) { fails == is_undefined(@formula, @seed, world) }
  claim if succeeds and has_no_collision(@formula) { is_outcome(result, @formula, @seed, world) }

  (batch, row) = (world / batch_size, world % batch_size)
  if row == 0 { @evaluate(batch, batch_size) }

  @value_if_kept(batch, row)
}

// Reads one world from the columns.
fn Worlds.value_if_kept(self, batch: Int, row: Size) -> F64? fails Problem {
  require row < batch_size, 0 <= batch <= Int.max_value() / batch_size
  proved require @holds(batch, row + 1)

  spec world = batch * batch_size + row

  claim if has_no_collision(@formula) {
    fails == is_undefined(@formula, @seed, world)
      and if succeeds { is_outcome(result, @formula, @seed, world) }
  } by {
    has_the_conditions(@plan, @formula)
  }

  conditions = @all_conditions(row)
  if conditions == 0.0 { return none }

  value = @columns[@columns.size - 1][row]
  if conditions.is_nan() or value.is_nan() { fail :undefined_in_world(batch * batch_size + row) }

  value
}

// Returns the value, in one row, of the event that every condition holds.
fn Worlds.all_conditions(self, row: Size) -> F64 {
  require row < batch_size

  claim (result != 0.0) == every condition in @plan.conditions { @columns[condition][row] != 0.0 }
  claim if result != 0.0 {
    result.is_nan() == any condition in @plan.conditions { @columns[condition][row].is_nan() }
  }

  var all = truth(true)
  for condition in @plan.conditions { all = Binary.both.apply(all, @columns[condition][row]) }
  all
}

// Fills the first `count` rows of every column.
fn Worlds.evaluate(edit self, batch: Int, count: BatchCount) {
  proved require 0 <= batch <= Int.max_value() / batch_size

  claim identical(self, Worlds { ..old self, columns: @columns })
  claim @holds(batch, count)

  for at, step in @plan.steps {
    invariant if has_no_collision(@formula) {
      every done in 0..at {
        every row in 0..count {
          identical(
            @columns[done][row],
            value_in(@plan.nodes[done], @seed, batch * batch_size + row),
          )
        }
      }
    }

    fill(edit @columns[at][..count], step, @plan.steps, @columns[..at], @own_seeds[at], batch)
    prove if has_no_collision(@formula) { stands_for(step, @plan.nodes[at], @plan.nodes) }
    prove if has_no_collision(@formula) {
      every row in 0..count {
        identical(@columns[at][row], value_in(@plan.nodes[at], @seed, batch * batch_size + row))
      }
    } by {
      cases step
    }
  }
}

// Works out one step's values, from the columns before it and the seed of its own draws.
fn fill(edit values: [F64], step: Step, steps: [Step], earlier: [Column], seed: u64, batch: Int) {
  require values.size <= batch_size
  proved require reads_below(step, earlier.size), earlier.size <= steps.size

  claim every row in 0..values.size {
    identical(values[row], step_value(step, steps, earlier, seed, batch, row))
  }

  match step {
    :constant(value) => values.fill(value)
    :input(input) => values.copy_from(input.draw(seed, batch)[..values.size])
    :group(inner, outer) => {
      (own, around) = (draws(seed, batch), steps[outer].correlation())
      for row in 0..values.size {
        values[row] = widen(earlier[outer][row], own[row], around, inner.correlation)
      }
    }
    :member(input, direction, group) => {
      (own, correlation) = (draws(seed, batch), steps[group].correlation())
      for row in 0..values.size {
        own_score = score(earlier[group][row], own[row], correlation, direction)
        values[row] = input.distribution.at_score(own_score)
      }
    }
    :given(a, _) => values.copy_from(earlier[a][..values.size])
    :unary(operation, a) => {
      for row in 0..values.size { values[row] = operation.apply(earlier[a][row]) }
    }
    :binary(operation, a, b) => combine(edit values, operation, earlier[a], earlier[b])
    :branch(test, a, b) => {
      for row in 0..values.size {
        values[row] = branch(earlier[test][row], earlier[a][row], earlier[b][row])
      }
    }
  }
}

// Written out in `fill`, this loop makes every formula several percent slower.
fn combine(edit values: [F64], operation: Binary, a: Column, b: Column) {
  require values.size <= batch_size

  claim every row in 0..values.size { identical(values[row], operation.apply(a[row], b[row])) }

  for row in 0..values.size { values[row] = operation.apply(a[row], b[row]) }
}

// The claims' terms

// True if the columns have each step's value in the first `count` worlds of this batch.
pub spec fn Worlds.holds(self, batch: Int, count: Int) -> Bool {
  require count <= batch_size

  if has_no_collision(@formula) {
    every at, node in @plan.nodes {
      every row in 0..count {
        identical(@columns[at][row], value_in(node, @seed, batch * batch_size + row))
      }
    }
  }
}

// True if this is the formula's value in a kept world, or none for an excluded one.
pub spec fn is_outcome(outcome: F64?, formula: Frozen<Node>, seed: Int, world: Int) -> Bool {
  match outcome {
    none => not is_kept(formula, seed, world)
    some(value) =>
      is_kept(formula, seed, world) and identical(value, value_in(formula, seed, world))
  }
}

// What a step makes of its operands' values and its own draw, in one row. Unlike `value_in` it
// looks only one step down, which lets `evaluate` be proved a step at a time.
spec fn step_value(
  step: Step,
  steps: [Step],
  earlier: [Column],
  seed: u64,
  batch: Int,
  row: Int,
) -> F64 {
  require reads_below(step, earlier.size), earlier.size <= steps.size, 0 <= row < batch_size
  require Int.min_value() <= batch <= Int.max_value()

  match step {
    :constant(value) => value
    :input(input) => input.draw(seed, batch)[row]
    :group(inner, outer) => widen(
      earlier[outer][row],
      draws(seed, batch)[row],
      steps[outer].correlation(),
      inner.correlation,
    )
    :member(input, direction, group) => input.distribution.at_score(
      score(earlier[group][row], draws(seed, batch)[row], steps[group].correlation(), direction)
    )
    :given(a, _) => earlier[a][row]
    :unary(operation, a) => operation.apply(earlier[a][row])
    :binary(operation, a, b) => operation.apply(earlier[a][row], earlier[b][row])
    :branch(test, a, b) => branch(earlier[test][row], earlier[a][row], earlier[b][row])
  }
}
