// A zero has no sign, however it came about.

import uncertain { Quantity, chance, exactly, normal, one_of, triangular, uniform }
import ./helpers { is_always }

test "a payback that never comes takes forever, however the saving is written" {
  change = normal("change", -2, 4)
  payback = exactly(100).over(each(change.min(0.0).negated(), change.negated().max(0.0)))
  decision = payback.is_at_most(100.0).is_more_likely_than(0.8)
  expect "{decision}" == "no (happened: 78, did not: 50, excluded: 0)"

  samples = payback.sample()
  expect samples.percentile(50).round() == 50.0 and samples.percentile(90) == F64.infinity()
  expect samples.histogram().below == 0 and samples.histogram().above == 3058
}

test "a change of nothing never pays back" {
  change = one_of("change", [-5, 0])
  payback = exactly(100).over(each(change.negated(), change.times(-1.0)))
  expect payback.sample().values.all(value => value == 20.0 or value == F64.infinity())
  expect payback.is_at_most(30.0).is_more_likely_than(0.9).answer == :no
}

// Floats would give each of these a minus sign.
fn zeros() -> List<Quantity> {
  [
    exactly(-0.0),
    exactly(-0.5).ceil(),
    exactly(0).times(-3.0),
    exactly(-1e-200).times(1e-200),
    exactly(-0.001).round(2),
    one_of("listed", [-0.0]),
  ]
}

test "a number over any zero is an infinity with that number's sign" {
  for zero in zeros() {
    expect is_always(exactly(1).over(zero), F64.infinity())
    expect is_always(exactly(-1).over(zero), -F64.infinity())
    expect exactly(0).over(zero).sample() fails :undefined_in_world(0)
  }
}

test "any zero to a negative power is infinity" {
  for zero in zeros() {
    expect is_always(zero.pow(each(-1.0, -2.0, -3.0, -0.5)), F64.infinity())
  }
}

test "a zero in a sample has no sign to spoil the caller's own division" {
  for zero in zeros() {
    expect 1.0 / zero.sample(1).percentile(50) == F64.infinity()
    expect 1.0 / zero.sample_until(1).percentile(50) == F64.infinity()
  }
}

test "a -0 in an input or a question is as good as 0" {
  inputs = [0.0, -0.0].map(zero => [
    uniform("x", zero, 1),
    triangular("x", 0, zero, 1),
    normal("x", zero, zero),
    chance("x", zero).choose(1.0, 0.0),
  ])

  for at, plain in inputs[0] {
    expect inputs[1][at].sample(200).values == plain.sample(200).values
  }

  event = chance("x", each(0.0, 0.5))
  expect event.is_more_likely_than(-0.0, budget: 200) == event.is_more_likely_than(0, budget: 200)
}
