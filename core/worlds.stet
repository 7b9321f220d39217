// Draws worlds, and works out a formula's value in each.
//
// Worlds are drawn a batch at a time, and each step of the plan fills a column with its values in
// that batch. An input has one step, so everything that uses it reads the same column.

import random
import sha256
import ./graph { Node }
import ./operation { Binary, branch, truth }
import ./plan { Plan, Step, reads_below }
import ./problem { Problem }

// Changing this changes the worlds that a seed gives.
pub const batch_size = 64

pub type BatchCount = Int where 1 <= it <= batch_size

type Column = [F64; batch_size]

pub type Worlds {
  plan: Plan,
  input_seeds: List<u64>,  // These and the columns have the same positions as the steps.
  columns: List<Column>,
}
  claim @input_seeds.size == @plan.steps.size and @columns.size == @plan.steps.size

pub fn Worlds.new(formula: Frozen<Node>, seed: Int) -> Worlds fails Problem {
  plan = Plan.new(formula)
  input_seeds = plan.steps.map(step => input_seed(step, seed))
  columns = List.filled(plan.steps.size, [0.0; batch_size])
  Worlds { plan, input_seeds, columns }
}

// An input's random numbers depend on its name, and not on its place in a formula. So it has the
// same value in a world whichever formula asks.
fn input_seed(step: Step, seed: Int) -> u64 {
  if step is :input(input) { sha256.sha256("{seed};{input.name}").load_le64(0) } else { 0 }
}

// Draws the first `count` worlds of a batch, and returns the formula's value in each one that's
// kept. The others violated a condition.
pub fn Worlds.draw(edit self, batch: Int, count: BatchCount) -> List<F64> fails Problem {
  require 0 <= batch <= Int.max_value() / batch_size

  claim if succeeds {
    result.size <= count and result.all(value => not value.is_nan())
  }

  claim if succeeds { identical(result, @kept_values(count)) }
  claim fails == any world in 0..count { @is_kept(world) and @is_undefined(world) }

  @evaluate(batch, count)

  var values = List<F64>()
  values.reserve(count)
  for world in 0..count {
    invariant identical(values, @kept_values(world))

    conditions = @all_conditions(world)
    if conditions == 0.0 { continue }

    value = @columns[@columns.size - 1][world]
    if conditions.is_nan() or value.is_nan() {
      fail :undefined_in_world(batch * batch_size + world)
    }

    values.push(value)
  }

  values
}

// These three describe the latest batch.
spec fn Worlds.is_kept(self, world: Int) -> Bool {
  require 0 <= world < batch_size

  every condition in @plan.conditions { @columns[condition][world] != 0.0 }
}

spec fn Worlds.is_undefined(self, world: Int) -> Bool {
  require 0 <= world < batch_size

  @columns[@columns.size - 1][world].is_nan()
    or any condition in @plan.conditions { @columns[condition][world].is_nan() }
}

spec fn Worlds.kept_values(self, count: Int) -> [F64] {
  require 0 <= count <= batch_size

  range_list(0, count)
    .filter(world => @is_kept(world))
    .map(world => @columns[@columns.size - 1][world])
}

// Returns the value of the event that every condition holds, in a world of the latest batch.
fn Worlds.all_conditions(self, world: Size) -> F64 {
  require world < batch_size

  claim (result != 0.0) == @is_kept(world)
  claim if result != 0.0 {
    result.is_nan() == any condition in @plan.conditions { @columns[condition][world].is_nan() }
  }

  var all = truth(true)
  for condition in @plan.conditions { all = Binary.both.apply(all, @columns[condition][world]) }
  all
}

fn Worlds.evaluate(edit self, batch: Int, count: BatchCount) {
  claim identical(@plan, old @plan)
  claim every at, step in @plan.steps {
    every world in 0..count { follows(@columns[at][world], step, @columns[..at], world) }
  }

  for at, step in @plan.steps {
    fill(edit @columns[at][..count], step, @columns[..at], @input_seeds[at], batch)
  }
}

fn fill(edit values: [F64], step: Step, earlier: [Column], seed: u64, batch: Int) {
  require values.size <= batch_size
  proved require reads_below(step, earlier.size)

  claim every world in 0..values.size { follows(values[world], step, earlier, world) }

  match step {
    :constant(value) => values.fill(value)
    :input(input) => {
      var rng = random.stream(seed, batch)
      input.distribution.fill(edit values, edit rng)
    }
    :given(a, _) => values.copy_from(earlier[a][..values.size])
    :unary(operation, a) => {
      for world in 0..values.size { values[world] = operation.apply(earlier[a][world]) }
    }
    :binary(operation, a, b) => {
      for world in 0..values.size {
        values[world] = operation.apply(earlier[a][world], earlier[b][world])
      }
    }
    :branch(test, a, b) => {
      for world in 0..values.size {
        values[world] = branch(earlier[test][world], earlier[a][world], earlier[b][world])
      }
    }
  }
}

// True if this value is what the step makes of its operands' values in that same world.
spec fn follows(value: F64, step: Step, earlier: [Column], world: Int) -> Bool {
  require reads_below(step, earlier.size), 0 <= world < batch_size

  match step {
    :constant(constant) => identical(value, constant)
    :input(_) => true
    :given(a, _) => identical(value, earlier[a][world])
    :unary(operation, a) => identical(value, operation.apply(earlier[a][world]))
    :binary(operation, a, b) =>
      identical(value, operation.apply(earlier[a][world], earlier[b][world]))
    :branch(test, a, b) =>
      identical(value, branch(earlier[test][world], earlier[a][world], earlier[b][world]))
  }
}
