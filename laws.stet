// The spec's promises, about formulas that are built by the calls that a user makes.

part of uncertain

// Any value minus itself is exactly zero in every kept world. If it's infinite, the question fails.
pub proof fn minus_itself_is_zero(x: Quantity, worlds: Int, seed: Int) {
  require has_no_collision(x.minus(x).node)

  claim if x.minus(x).sample(worlds, seed) returns difference {
    every value in difference.values { value == 0.0 }
  }

  spec formula = x.minus(x).node
  prove formula.term is :binary(:subtract, a, b) and identical(a, x.node) and identical(b, x.node)
  if x.minus(x).sample(worlds, seed) returns difference {
    prove every world in 0..worlds {
      if meaning.is_kept(formula, seed, world) { meaning.value_in(formula, seed, world) == 0.0 }
    } by {
      zero_or_undefined(formula, x.node, seed, world)
    }

    prove meaning.kept_values(formula, seed, 0, worlds).all(value => value == 0.0)
    permutation_all(
      difference.values,
      samples.with_plain_zeros(meaning.kept_values(formula, seed, 0, worlds)),
      value => value == 0.0,
    )
  }
}

proof fn zero_or_undefined(difference: Frozen<Node>, x: Frozen<Node>, seed: Int, world: Int) {
  require difference.term is :binary(:subtract, a, b) and identical(a, x) and identical(b, x)

  spec value = meaning.value_in(difference, seed, world)

  claim if meaning.value_in(x, seed, world).is_finite() { value == 0.0 } else { value.is_nan() }
}

// If a quantity's values are finite, subtracting it from itself does get an answer, in those
// worlds.
pub proof fn minus_itself_has_a_value(x: Quantity, worlds: Int, seed: Int) {
  require has_no_collision(x.minus(x).node)

  claim if x.sample(worlds, seed) returns own and own.values.all(value => value.is_finite()) {
    x.minus(x).sample(worlds, seed) returns difference and difference.excluded == own.excluded
  }

  spec formula = x.minus(x).node
  prove formula.term is :binary(:subtract, a, b) and identical(a, x.node) and identical(b, x.node)
  prove every part: Frozen<Node> {
    graph.is_part(part, formula) == (identical(part, formula) or graph.is_part(part, x.node))
  }

  prove has_no_collision(x.node)
  prove every event: Frozen<Node> {
    meaning.is_condition(event, formula) == meaning.is_condition(event, x.node)
  }

  prove every name: graph.Name {
    meaning.has_conflict(formula, name) == meaning.has_conflict(x.node, name)
  }

  prove every world in 0..worlds {
    meaning.is_kept(formula, seed, world) == meaning.is_kept(x.node, seed, world)
  }

  prove meaning.excluded_count(formula, seed, worlds)
    == meaning.excluded_count(x.node, seed, worlds)
  if x.sample(worlds, seed) returns own and own.values.all(value => value.is_finite()) {
    spec values = meaning.kept_values(x.node, seed, 0, worlds)
    prove samples.with_plain_zeros(values).all(value => value.is_finite())
    prove every world in 0..worlds {
      if meaning.is_kept(x.node, seed, world) { meaning.value_in(x.node, seed, world).is_finite() }
    }

    prove meaning.is_sound(formula, seed, worlds)
  }
}

// A sample by kept worlds is exactly the plain sample of its kept and excluded worlds together.
pub proof fn sample_until_is_a_plain_sample(x: Quantity, kept: Int, seed: Int, patience: Int) {
  require has_no_collision(x.node)

  claim if x.sample_until(kept, seed, patience) returns own {
    x.sample(kept + own.excluded, seed) returns plain and identical(plain, own)
  }
}

// A value that a condition rules out never turns up in a sample.
pub proof fn excluded_values_never_appear(x: Quantity, limit: F64, worlds: Int, seed: Int) {
  require has_no_collision(x.given(x.is_above(limit)).node)

  claim if x.given(x.is_above(limit)).sample(worlds, seed) returns kept {
    every value in kept.values { value > limit }
  }

  spec formula = x.given(x.is_above(limit)).node
  spec condition = x.is_above(limit).node
  prove formula.term is :given(a, b) and identical(a, x.node) and identical(b, condition)
  prove condition.term is :binary(:less, a, b)
    and identical(b, x.node)
    and a.term is :constant(same)
    and identical(same, limit)
  prove graph.is_part(formula, formula) and meaning.is_condition(condition, formula)
  if x.given(x.is_above(limit)).sample(worlds, seed) returns kept {
    prove every world in 0..worlds {
      if meaning.is_kept(formula, seed, world) { meaning.value_in(formula, seed, world) > limit }
    } by {
      above_or_undefined(condition, x.node, limit, seed, world)
    }

    prove meaning.kept_values(formula, seed, 0, worlds).all(value => value > limit)
    prove every value in samples.with_plain_zeros(meaning.kept_values(formula, seed, 0, worlds)) {
      value > limit
    }

    permutation_all(
      kept.values,
      samples.with_plain_zeros(meaning.kept_values(formula, seed, 0, worlds)),
      value => value > limit,
    )
  }
}

proof fn above_or_undefined(
  event: Frozen<Node>,
  x: Frozen<Node>,
  limit: F64,
  seed: Int,
  world: Int,
) {
  require event.term is :binary(:less, a, b)
    and identical(b, x)
    and a.term is :constant(same)
    and identical(same, limit)

  spec happens = meaning.value_in(event, seed, world)

  claim happens == 0.0 or happens.is_nan() or meaning.value_in(x, seed, world) > limit
}
