// What a formula means, one world at a time. The claims compare the package's answers with these
// definitions, which know nothing of steps or stages, and are never run.

import ./graph { Name, Node, is_part }
import ./group { draws, score, widen }
import ./input { batch_size }
import ./operation { branch }
import ./problem { Problem }

// Worlds are numbered from 0, and each seed has its own.
pub spec fn value_in(formula: Frozen<Node>, seed: Int, world: Int) -> F64 {
  match formula.term {
    :constant(value) => value
    :input(input) => input.value_in(seed, world)
    :group(inner, outer) => widen(
      value_in(outer, seed, world),
      own_draw(formula, seed, world),
      outer.term.correlation(),
      inner.correlation,
    )
    :member(input, direction, group) => input.distribution.at_score(
      score(
        value_in(group, seed, world),
        own_draw(formula, seed, world),
        group.term.correlation(),
        direction,
      )
    )
    :unary(operation, a) => operation.apply(value_in(a, seed, world))
    :binary(operation, a, b) => operation.apply(value_in(a, seed, world), value_in(b, seed, world))
    :branch(test, a, b) =>
      branch(value_in(test, seed, world), value_in(a, seed, world), value_in(b, seed, world))
    :given(a, _) => value_in(a, seed, world)
  }
}

spec fn own_draw(part: Frozen<Node>, seed: Int, world: Int) -> F64 {
  if not (Int.min_value() <= seed <= Int.max_value() and 0 <= world <= Int.max_value()) {
    return F64.nan()  // No question can ask about such a world.
  }

  draws(part.term.own_seed(seed), world / batch_size)[world % batch_size]
}

// True if the formula gives this name to two different inputs, or to two different groups.
pub spec fn has_conflict(formula: Frozen<Node>, name: Name) -> Bool {
  any a: Frozen<Node> {
    any b: Frozen<Node> {
      is_part(a, formula) and is_part(b, formula) and conflict(a, b, name)
    }
  }
}

pub spec fn conflict(a: Frozen<Node>, b: Frozen<Node>, name: Name) -> Bool {
  is_named(a, name) and is_named(b, name) and not are_made_alike(a, b)
}

pub spec fn is_named(part: Frozen<Node>, name: Name) -> Bool {
  match name {
    :input(text) => part.term is :input(input) | :member(input, _, _) and input.name == text
    :group(text) => part.term is :group(group, _) and group.name == text
  }
}

pub spec fn are_made_alike(a: Frozen<Node>, b: Frozen<Node>) -> Bool {
  match a.term {
    :input(one) => b.term is :input(other) and identical(one.distribution, other.distribution)
    :member(one, direction, place) => b.term is :member(other, way, other_place)
      and identical(one.distribution, other.distribution)
      and direction == way
      and is_same_place(place, other_place)
    :group(one, place) => b.term is :group(other, other_place)
      and identical(one.correlation, other.correlation)
      and is_same_place(place, other_place)
    else => false
  }
}

// Only a group's name counts here, so that what it holds isn't blamed for its own conflict.
pub spec fn is_same_place(a: Frozen<Node>, b: Frozen<Node>) -> Bool {
  identical(a, b)
    or (a.term is :group(one, _) and b.term is :group(other, _) and one.name == other.name)
}

// True if the problem is a conflict, and the formula really has it.
pub spec fn is_conflict_in(problem: Problem, formula: Frozen<Node>) -> Bool {
  match problem {
    :conflicting_inputs(name) => has_conflict(formula, :input(name))
    :conflicting_groups(name) => has_conflict(formula, :group(name))
    else => false
  }
}

// True if this is the condition of a `given` anywhere in the formula.
pub spec fn is_condition(event: Frozen<Node>, formula: Frozen<Node>) -> Bool {
  any part: Frozen<Node> {
    is_part(part, formula) and part.term is :given(_, condition) and identical(condition, event)
  }
}

pub spec fn is_kept(formula: Frozen<Node>, seed: Int, world: Int) -> Bool {
  every event: Frozen<Node> {
    if is_condition(event, formula) { value_in(event, seed, world) != 0.0 }
  }
}

// True if the world is kept, but the formula or one of its conditions has no value there.
pub spec fn is_undefined(formula: Frozen<Node>, seed: Int, world: Int) -> Bool {
  is_kept(formula, seed, world)
    and (value_in(formula, seed, world).is_nan() or any event: Frozen<Node> {
      is_condition(event, formula) and value_in(event, seed, world).is_nan()
    })
}

// True if this is the first world from `start` up to `end` that's undefined.
pub spec fn is_first_undefined(
  world: Int,
  formula: Frozen<Node>,
  seed: Int,
  start: Int,
  end: Int,
) -> Bool {
  start <= world < end
    and is_undefined(formula, seed, world)
    and every earlier in start..world { not is_undefined(formula, seed, earlier) }
}

// The formula's value in each kept world from `start` up to `end`.
pub spec fn kept_values(formula: Frozen<Node>, seed: Int, start: Int, end: Int) -> [F64] {
  range_list(start, end)
    .filter(world => is_kept(formula, seed, world))
    .map(world => value_in(formula, seed, world))
}

// How many of the first `count` worlds violate a condition.
pub spec fn excluded_count(formula: Frozen<Node>, seed: Int, count: Int) -> Int {
  range_list(0, count).count(world => not is_kept(formula, seed, world))
}

// True if no name has a conflict, and none of the first `count` worlds is undefined.
pub spec fn is_sound(formula: Frozen<Node>, seed: Int, count: Int) -> Bool {
  (every name: Name { not has_conflict(formula, name) })
    and every world in 0..count { not is_undefined(formula, seed, world) }
}

// True if the formula really has this problem, in its first `count` worlds.
pub spec fn has_problem(formula: Frozen<Node>, seed: Int, count: Int, problem: Problem) -> Bool {
  match problem {
    :conflicting_inputs(_) | :conflicting_groups(_) => is_conflict_in(problem, formula)
    :undefined_in_world(world) => is_first_undefined(world, formula, seed, 0, count)
    :all_excluded(drawn) => drawn == count and excluded_count(formula, seed, count) == count
    :bad_input(_) | :bad_group(_) | :bad_places(_) | :bad_question(_) | :too_rare(_) => false
  }
}

pub proof fn kept_values_join(formula: Frozen<Node>, seed: Int, middle: Int, end: Int) {
  require 0 <= middle <= end

  claim identical(
    kept_values(formula, seed, 0, end),
    kept_values(formula, seed, 0, middle) + kept_values(formula, seed, middle, end),
  )

  range_list_join(0, middle, end)
}

pub proof fn kept_or_excluded(formula: Frozen<Node>, seed: Int, count: Int) {
  require count >= 0

  claim kept_values(formula, seed, 0, count).size + excluded_count(formula, seed, count) == count
}
