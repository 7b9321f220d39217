import uncertain { exactly, uniform }
import ./helpers { is_always }

test "each operation works on plain numbers" {
  six = exactly(6)
  expect is_always(six.plus(2.0), 8) and is_always(six.minus(2.0), 4)
  expect is_always(six.times(0.5), 3) and is_always(six.over(4.0), 1.5)
  expect is_always(six.pow(2.0), 36) and is_always(exactly(36).sqrt(), 6)
  expect is_always(six.min(2.0), 2) and is_always(six.max(2.0), 6)
  expect is_always(six.negated(), -6) and is_always(six.negated().abs(), 6)
  expect is_always(exactly(0).exp(), 1) and is_always(exactly(1).ln(), 0)
  expect is_always(exactly(-2.5).floor(), -3) and is_always(exactly(-2.5).ceil(), -2)
}

test "a value minus itself is exactly zero" {
  x = uniform("x", -1e300, 1e300)
  formula = x.over(3.0).plus(uniform("y", 0, 1).exp())
  expect is_always(x.minus(x), 0) and is_always(formula.minus(formula), 0)
  expect is_always(x.plus(x).minus(x.times(2.0)), 0)
}

test "an undefined value fails the question, and no arithmetic hides it" {
  undefined = exactly(0).over(0.0)
  infinite = exactly(1).over(0.0)
  formulas = [
    undefined,
    undefined.times(0.0),
    undefined.pow(0.0),
    exactly(1).pow(undefined),
    undefined.min(1.0),
    exactly(1).max(undefined),
    exactly(-1).sqrt(),
    infinite.minus(infinite),
  ]

  for formula in formulas { expect formula.sample() fails :undefined_in_world(0) }
  expect is_always(infinite, F64.infinity())
}

test "a part that's shared 2^200 times is worked out once" {
  var total = exactly(1)
  for _ in 0..200 { total = total.plus(total) }
  expect is_always(total, (2.0).powi(200))
}

test "a formula can be deeper than the stack" {
  var total = exactly(0)
  for _ in 0..100_000 { total = total.plus(1.0) }
  expect total.sample(1).values == [100_000.0]
}
