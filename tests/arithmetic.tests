import uncertain { exactly, uniform }
import ./helpers { is_always }

test "each operation works on plain numbers" {
  six = exactly(6)
  expect is_always(six.plus(2.0), 8) and is_always(six.minus(2.0), 4)
  expect is_always(six.times(0.5), 3) and is_always(six.over(4.0), 1.5)
  expect is_always(six.pow(2.0), 36) and is_always(exactly(36).sqrt(), 6)
  expect is_always(six.min(2.0), 2) and is_always(six.max(2.0), 6)
  expect is_always(six.negated(), -6) and is_always(six.negated().abs(), 6)
  expect is_always(exactly(0).exp(), 1) and is_always(exactly(1).ln(), 0)
  expect is_always(exactly(-2.5).floor(), -3) and is_always(exactly(-2.5).ceil(), -2)
}

test "a value minus itself is exactly zero" {
  x = uniform("x", -1e300, 1e300)
  formula = x.over(3.0).plus(uniform("y", 0, 1).exp())
  expect is_always(x.minus(x), 0) and is_always(formula.minus(formula), 0)
  expect is_always(x.plus(x).minus(x.times(2.0)), 0)
}

test "an input is known by its name" {
  expect is_always(uniform("x", 0, 1).minus(uniform("x", 0, 1)), 0)
  expect not uniform("x", 0, 1).minus(uniform("y", 0, 1)).sample().values.has(0.0)
}

test "one name can't stand for two inputs, however close they are" {
  other = uniform("x", 0, each(2.0, 1.0 + F64.epsilon()))
  expect uniform("x", 0, 1).plus(other).sample() fails :conflicting_inputs("x")
}

test "an input has the same values whatever else is in the formula" {
  x = uniform("x", 0, 1)
  expect uniform("y", 0, 1).times(0.0).plus(x).sample(500).values == x.sample(500).values
}

test "a seed repeats its worlds, and the next seed shares none of them" (seed: i32) {
  x = uniform("x", 0, 1)
  values = x.sample(130, seed).values
  expect x.sample(130, seed).values == values
  expect not x.sample(130, Int(seed) + 1).values.any(value => values.has(value))
}

test "a larger sample has the smaller one's worlds, and repeats none" {
  count = each(1, 63, 64, 65, 128, 129)
  var larger = copy uniform("x", 0, 1).sample(200).values
  smaller = uniform("x", 0, 1).sample(count).values
  larger.dedup()
  expect larger.size == 200 and smaller.size == count and smaller.all(value => larger.has(value))
}

test "a sample needs a world" {
  expect exactly(1).sample(each(0, -1, Int.min_value())) fails :bad_question(_)
}

test "an undefined value fails the question, and no arithmetic hides it" {
  undefined = exactly(0).over(0.0)
  infinite = exactly(1).over(0.0)
  formulas = [
    undefined,
    undefined.times(0.0),
    undefined.pow(0.0),
    exactly(1).pow(undefined),
    undefined.min(1.0),
    exactly(1).max(undefined),
    exactly(-1).sqrt(),
    infinite.minus(infinite),
  ]

  for formula in formulas { expect formula.sample() fails :undefined_in_world(0) }
  expect is_always(infinite, F64.infinity())
}

test "a failure names the first world that's undefined" {
  root = uniform("x", -1, 999).sqrt()
  var first = 0
  _ = root.sample() catch :undefined_in_world(world) { first = world }
  expect first > 64 and root.sample(first).values.size == first
  expect root.sample(first + 1) fails :undefined_in_world(_)
}

test "a part that's shared 2^200 times is worked out once" {
  var total = exactly(1)
  for _ in 0..200 { total = total.plus(total) }
  expect is_always(total, (2.0).powi(200))
}

test "a formula can be deeper than the stack" {
  var total = exactly(0)
  for _ in 0..100_000 { total = total.plus(1.0) }
  expect total.sample(1).values == [100_000.0]
}
