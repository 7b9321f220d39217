// Plain numbers in formulas. test/operands.sh has the formulas that mustn't compile.

import uncertain { exactly, roughly }

test "a contingency that's written with floats counts against the budget" {
  percent = 15
  factor = each(1.15, 1.0 + F64(percent) / 100.0)
  fits = roughly("cost", 800, 1200).times(factor).is_at_most(1150.0)
  expect "{fits.is_more_likely_than(0.8)}" == "no (happened: 35, did not: 29, excluded: 0)"
}

test "a number that isn't an operand needs no point" {
  expect exactly(20).times(1.0 / 2.0).plus(exactly(3)).sample(1000).percentile(50) == 13.0
}
