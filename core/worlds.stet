// Draws worlds, and works out a formula's value in each.
//
// Worlds are drawn a batch at a time, and each step of the plan fills a column with its values in
// that batch. An input or a group has one step, so everything that uses it reads the same column.

import ./graph { Name, Node, has_no_collision }
import ./group { draws, score, widen }
import ./input { Column, batch_size }
import ./meaning {
  has_conflict, is_conflict_in, is_first_undefined, is_kept, is_undefined, kept_values, value_in,
}
import ./operation { Binary, branch, truth }
import ./plan { Plan, Step, has_the_conditions, is_flattening, reads_below, stands_for }
import ./problem { Problem }

pub type BatchCount = Int where 1 <= it <= batch_size

pub type Worlds {
  pub readonly formula: ProofOnly<Frozen<Node>>,
  pub readonly seed: ProofOnly<Int>,
  plan: Plan,
  own_seeds: List<u64>,  // These and the columns have the same positions as the steps.
  columns: List<Column>,
}
  claim @own_seeds.size == @plan.steps.size and @columns.size == @plan.steps.size
  claim if has_no_collision(@formula) { is_flattening(@plan.steps, @plan.nodes, @formula) }
  claim every at, step in @plan.steps { @own_seeds[at] == step.own_seed(@seed) }

pub fn Worlds.new(formula: Frozen<Node>, seed: Int) -> Worlds fails Problem {
  claim if succeeds { identical(result.formula, formula) and result.seed == seed }
  claim if succeeds and has_no_collision(formula) {
    every name: Name { not has_conflict(formula, name) }
  }

  claim if fails problem {
    problem is :conflicting_inputs(_) | :conflicting_groups(_)
      and if has_no_collision(formula) { is_conflict_in(problem, formula) }
  }

  plan = Plan.new(formula)
  own_seeds = plan.steps.map(step => step.own_seed(seed))
  columns = List.filled(plan.steps.size, [0.0; batch_size])
  Worlds { formula: proof_only(formula), seed: proof_only(seed), plan, own_seeds, columns }
}

// Draws the first `count` worlds of a batch, and returns the formula's value in each one that's
// kept. The others violated a condition.
pub fn Worlds.draw(edit self, batch: Int, count: BatchCount) -> List<F64> fails Problem {
  require 0 <= batch <= Int.max_value() / batch_size

  claim if succeeds {
    result.size <= count and result.all(value => not value.is_nan())
  }

  claim if succeeds { identical(result, @kept_values(count)) }
  claim fails == any world in 0..count { @is_kept(world) and @is_undefined(world) }
  claim if fails problem { problem is :undefined_in_world(_) }
  claim identical(@formula, old @formula) and @seed == old @seed

  // The same is true of the formula itself.
  spec start = batch * batch_size

  claim if succeeds and has_no_collision(@formula) {
    identical(result, kept_values(@formula, @seed, start, start + count))
      and every world in start..start + count { not is_undefined(@formula, @seed, world) }
  }

  claim if fails problem and has_no_collision(@formula) {
    problem is :undefined_in_world(world)
      and is_first_undefined(world, @formula, @seed, start, start + count)
  }

  @evaluate(batch, count)
  prove if has_no_collision(@formula) {
    every world in 0..count { @agrees(world, start + world) }
  } by {
    prove every world in 0..count { @agrees(world, start + world) } by {
      columns_agree(self, world, start + world)
    }
  }

  var values = List<F64>()
  values.reserve(count)
  for world in 0..count {
    invariant identical(values, @kept_values(world))
    invariant if has_no_collision(@formula) {
      identical(values, kept_values(@formula, @seed, start, start + world))
        and every earlier in start..start + world { not is_undefined(@formula, @seed, earlier) }
    }

    prove if has_no_collision(@formula) { @agrees(world, start + world) }
    if @value_if_kept(batch * batch_size, world) is some(value) { values.push(value) }
  }

  values
}

// Draws one world, and returns the formula's value there if it's kept. Worlds have to be asked for
// in order, since the first of a batch works out the rest.
pub fn Worlds.draw_one(edit self, world: Int) -> F64? fails Problem {
  require world >= 0
  proved require world % batch_size == 0 or @holds(world / batch_size)

  claim identical(@formula, old @formula) and @seed == old @seed and @holds(world / batch_size)
  claim if succeeds and result is some(value) { not value.is_nan() }
  claim if fails problem { problem == :undefined_in_world(world) }
  claim if has_no_collision(@formula) { fails == is_undefined(@formula, @seed, world) }
  claim if succeeds and has_no_collision(@formula) {
    match result {
      none => not is_kept(@formula, @seed, world)
      some(value) =>
        is_kept(@formula, @seed, world) and identical(value, value_in(@formula, @seed, world))
    }
  }

  in_batch = world % batch_size
  if in_batch == 0 { @evaluate(world / batch_size, batch_size) }
  prove if has_no_collision(@formula) { @agrees(in_batch, world) } by {
    columns_agree(self, in_batch, world)
  }

  @value_if_kept(world - in_batch, in_batch)
}

// Looks at one world of the latest batch, which begins with the world `start`.
fn Worlds.value_if_kept(self, start: Int, in_batch: Size) -> F64? fails Problem {
  require in_batch < batch_size, start <= Int.max_value() - in_batch

  conditions = @all_conditions(in_batch)
  if conditions == 0.0 { return none }

  value = @columns[@columns.size - 1][in_batch]
  if conditions.is_nan() or value.is_nan() { fail :undefined_in_world(start + in_batch) }

  value
}

// True if the columns have each step's value in every world of this batch.
pub spec fn Worlds.holds(self, batch: Int) -> Bool {
  if has_no_collision(@formula) {
    every at, node in @plan.nodes {
      every world in 0..batch_size {
        identical(@columns[at][world], value_in(node, @seed, batch * batch_size + world))
      }
    }
  }
}

// These three describe the latest batch.
spec fn Worlds.is_kept(self, world: Int) -> Bool {
  require 0 <= world < batch_size

  every condition in @plan.conditions { @columns[condition][world] != 0.0 }
}

spec fn Worlds.is_undefined(self, world: Int) -> Bool {
  require 0 <= world < batch_size

  @columns[@columns.size - 1][world].is_nan()
    or any condition in @plan.conditions { @columns[condition][world].is_nan() }
}

spec fn Worlds.kept_values(self, count: Int) -> [F64] {
  require 0 <= count <= batch_size

  range_list(0, count)
    .filter(world => @is_kept(world))
    .map(world => @columns[@columns.size - 1][world])
}

// True if one of the latest batch's worlds turned out as the formula means this world to.
spec fn Worlds.agrees(self, in_batch: Int, world: Int) -> Bool {
  require 0 <= in_batch < batch_size

  identical(@columns[@columns.size - 1][in_batch], value_in(@formula, @seed, world))
    and @is_kept(in_batch) == is_kept(@formula, @seed, world)
    and (@is_kept(in_batch) and @is_undefined(in_batch)) == is_undefined(@formula, @seed, world)
}

proof fn columns_agree(worlds: Worlds, in_batch: Int, world: Int) {
  require 0 <= in_batch < batch_size, has_no_collision(worlds.formula)
  require every at, node in worlds.plan.nodes {
    identical(worlds.columns[at][in_batch], value_in(node, worlds.seed, world))
  }

  claim worlds.agrees(in_batch, world)

  has_the_conditions(worlds.plan, worlds.formula)
}

// Returns the value of the event that every condition holds, in a world of the latest batch.
fn Worlds.all_conditions(self, world: Size) -> F64 {
  require world < batch_size

  claim (result != 0.0) == @is_kept(world)
  claim if result != 0.0 {
    result.is_nan() == any condition in @plan.conditions { @columns[condition][world].is_nan() }
  }

  var all = truth(true)
  for condition in @plan.conditions { all = Binary.both.apply(all, @columns[condition][world]) }
  all
}

fn Worlds.evaluate(edit self, batch: Int, count: BatchCount) {
  proved require 0 <= batch <= Int.max_value() / batch_size

  claim identical(self, Worlds { ..old self, columns: @columns })
  claim if has_no_collision(@formula) {
    every at, node in @plan.nodes {
      every world in 0..count {
        identical(@columns[at][world], value_in(node, @seed, batch * batch_size + world))
      }
    }
  }

  claim every at, step in @plan.steps {
    every world in 0..count { follows(@columns[at][world], step, @columns[..at], world) }
  }

  for at, step in @plan.steps {
    invariant if has_no_collision(@formula) {
      every done in 0..at {
        every world in 0..count {
          identical(
            @columns[done][world],
            value_in(@plan.nodes[done], @seed, batch * batch_size + world),
          )
        }
      }
    }

    fill(edit @columns[at][..count], step, @plan.steps, @columns[..at], @own_seeds[at], batch)
    prove if has_no_collision(@formula) { stands_for(step, @plan.nodes[at], @plan.nodes) }
    prove if has_no_collision(@formula) {
      every world in 0..count {
        identical(@columns[at][world], value_in(@plan.nodes[at], @seed, batch * batch_size + world))
      }
    } by {
      cases step
    }
  }
}

fn fill(edit values: [F64], step: Step, steps: [Step], earlier: [Column], seed: u64, batch: Int) {
  require values.size <= batch_size
  proved require reads_below(step, earlier.size), earlier.size <= steps.size

  claim every world in 0..values.size { follows(values[world], step, earlier, world) }
  claim if step is :input(input) { identical(values, input.draw(seed, batch)[..values.size]) }
  claim if step is :group(inner, outer) {
    every world in 0..values.size {
      identical(
        values[world],
        widen(
          earlier[outer][world],
          draws(seed, batch)[world],
          steps[outer].correlation(),
          inner.correlation,
        ),
      )
    }
  }

  claim if step is :member(input, direction, group) {
    every world in 0..values.size {
      identical(
        values[world],
        input.distribution.at_score(
          score(
            earlier[group][world],
            draws(seed, batch)[world],
            steps[group].correlation(),
            direction,
          )
        ),
      )
    }
  }

  match step {
    :constant(value) => values.fill(value)
    :input(input) => values.copy_from(input.draw(seed, batch)[..values.size])
    :group(inner, outer) => {
      (own, around) = (draws(seed, batch), steps[outer].correlation())
      for world in 0..values.size {
        values[world] = widen(earlier[outer][world], own[world], around, inner.correlation)
      }
    }
    :member(input, direction, group) => {
      (own, correlation) = (draws(seed, batch), steps[group].correlation())
      for world in 0..values.size {
        own_score = score(earlier[group][world], own[world], correlation, direction)
        values[world] = input.distribution.at_score(own_score)
      }
    }
    :given(a, _) => values.copy_from(earlier[a][..values.size])
    :unary(operation, a) => {
      for world in 0..values.size { values[world] = operation.apply(earlier[a][world]) }
    }
    :binary(operation, a, b) => combine(edit values, operation, earlier[a], earlier[b])
    :branch(test, a, b) => {
      for world in 0..values.size {
        values[world] = branch(earlier[test][world], earlier[a][world], earlier[b][world])
      }
    }
  }
}

// Written out in `fill`, this loop makes every formula several percent slower.
fn combine(edit values: [F64], operation: Binary, a: Column, b: Column) {
  require values.size <= batch_size

  claim every world in 0..values.size {
    identical(values[world], operation.apply(a[world], b[world]))
  }

  for world in 0..values.size { values[world] = operation.apply(a[world], b[world]) }
}

// True if this value is what the step makes of its operands' values in that same world.
spec fn follows(value: F64, step: Step, earlier: [Column], world: Int) -> Bool {
  require reads_below(step, earlier.size), 0 <= world < batch_size

  match step {
    :constant(constant) => identical(value, constant)
    :input(_) | :group(_, _) | :member(_, _, _) => true
    :given(a, _) => identical(value, earlier[a][world])
    :unary(operation, a) => identical(value, operation.apply(earlier[a][world]))
    :binary(operation, a, b) =>
      identical(value, operation.apply(earlier[a][world], earlier[b][world]))
    :branch(test, a, b) =>
      identical(value, branch(earlier[test][world], earlier[a][world], earlier[b][world]))
  }
}
