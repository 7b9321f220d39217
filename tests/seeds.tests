// A seed fixes every input's value in every world, whichever formula or question asks.

import uncertain { chance, group, normal, one_of, roughly, triangular, uniform }
import ./helpers { bell }

test "an input has the same values whatever else is in the formula" {
  x = uniform("x", 0, 1)
  expect uniform("y", 0, 1).times(0.0).plus(x).sample(500).values == x.sample(500).values
}

test "a member has one value in each world, whichever formula asks" (seed: Int) {
  member = group("g", 0.5).member()
  (a, b, later_a) = (bell("a", member), bell("b", member), bell("a", member))
  expect a.minus(later_a).sample(1000, seed).values.all(value => value == 0.0)
  for formula in [b.times(0.0).plus(a), b.times(0.0).plus(later_a), a.plus(b.times(0.0))] {
    expect formula.sample(1000, seed).values == a.sample(1000, seed).values
  }
}

test "a seed repeats its worlds, and the next seed shares none of them" (seed: i32) {
  x = uniform("x", 0, 1)
  values = x.sample(130, seed).values
  expect x.sample(130, seed).values == values
  expect not x.sample(130, Int(seed) + 1).values.any(value => values.has(value))
}

test "another seed moves a group differently" {
  a = bell("a", group("g", 1).member())
  expect a.sample(1, 0).values != a.sample(1, 1).values
}

test "a larger sample has the smaller one's worlds, and repeats none" {
  count = each(1, 63, 64, 65, 128, 129)
  var larger = copy uniform("x", 0, 1).sample(200).values
  smaller = uniform("x", 0, 1).sample(count).values
  larger.dedup()
  expect larger.size == 200 and smaller.size == count and smaller.all(value => larger.has(value))
}

// A change to this test or the next would change the answers that users have already reported.
test "a seed gives the worlds that it always has" {
  totals = [
    (uniform("x", 0, 1), "48.918192"),
    (triangular("x", 0, 1, 4), "162.786551"),
    (normal("x", 0, 1), "-4.799278"),
    (roughly("x", 1, 10), "381.907433"),
    (one_of("x", [1, 20, 300]), "9773.000000"),
    (chance("x", 0.3).choose(1.0, 0.0), "32.000000"),
  ]

  for (input, total) in totals {
    expect input.sample(100, 7).values.sum().to_fixed(6) == total
  }
}

test "a seed gives a member the worlds that it always has" {
  member = group("steel", 0.5, inside: group("site", 0.2)).member(:against)
  totals = [
    (uniform("x", 0, 1, member), "47.535131"),
    (triangular("x", 0, 1, 4, member), "161.520217"),
    (normal("x", 0, 1, member), "-5.786253"),
    (roughly("x", 1, 10, member), "403.917374"),
    (one_of("x", [300, 1, 20], member), "9398.000000"),
    (chance("x", 0.3, member).choose(1.0, 0.0), "28.000000"),
  ]

  for (input, total) in totals {
    expect input.sample(100, 7).values.sum().to_fixed(6) == total
  }
}
