// One formula can't give a name to two different inputs, or to two different groups.

import uncertain {
  Membership, Quantity, chance, exactly, group, normal, one_of, roughly, triangular, uniform,
}
import ./helpers { bell, is_always, message_of }

// Inputs

test "an input is known by its name" {
  expect is_always(uniform("x", 0, 1).minus(uniform("x", 0, 1)), 0)
  expect not uniform("x", 0, 1).minus(uniform("y", 0, 1)).sample().values.has(0.0)
}

test "one name can't stand for two inputs, however close they are" {
  other = uniform("x", 0, each(2.0, 1.0 + F64.epsilon()))
  expect uniform("x", 0, 1).plus(other).sample() fails :conflicting_inputs("x")
}

test "inputs that share a name conflict if their kinds or any of their values differ" {
  expect uniform("x", 1, 2).plus(roughly("x", 1, 2)).sample() fails :conflicting_inputs("x")

  zeros = List.filled(5000, 0.0)
  (a, b) = (one_of("x", zeros + [1.0] + zeros), one_of("x", zeros + [2.0] + zeros))
  expect a.plus(b).sample() fails :conflicting_inputs("x")
}

test "inputs that share a name conflict if any one parameter differs" {
  inputs = [
    uniform("x", 1, 3),
    uniform("x", 2, 3),
    uniform("x", 1, 4),
    triangular("x", 1, 2, 3),
    triangular("x", 0, 2, 3),
    triangular("x", 1, 1, 3),
    triangular("x", 1, 2, 4),
    normal("x", 1, 3),
    normal("x", 2, 3),
    normal("x", 1, 4),
    roughly("x", 1, 3),
    roughly("x", 2, 3),
    roughly("x", 1, 4),
    one_of("x", [1, 3]),
    one_of("x", [3, 1]),
    one_of("x", [1, 2, 3]),
    one_of("x", [1]),
    chance("x", 1).choose(1.0, 0.0),
    chance("x", 0.5).choose(1.0, 0.0),
  ]

  for at, input in inputs {
    expect input.plus(input).sample(1) succeeds
    for other in inputs[..at] {
      expect input.plus(other).sample(1) fails :conflicting_inputs("x")
    }
  }
}

// No operation tells these apart, but parameters are compared as they were written.
test "inputs that differ only in the sign of a zero conflict" {
  (a, b) = (one_of("x", [0.0]), one_of("x", [-0.0]))
  expect exactly(1).over(a).min(exactly(1).over(b)).sample() fails :conflicting_inputs("x")
}

test "an input's group and direction are part of what it is" {
  (g, h) = (group("g", 0.5), group("h", 0.5))
  places: List<Membership?> = [
    none,
    g.member(),
    g.member(:against),
    h.member(),
    group("inner", 0.5, inside: g).member(),
    group("loose", 0).member(),
  ]

  for at, place in places {
    expect bell("a", place).plus(bell("a", place)).sample(1) succeeds
    for other in places[..at] {
      expect bell("a", place).plus(bell("a", other)).sample() fails :conflicting_inputs("a")
      expect bell("a", other).plus(bell("a", place)).sample() fails :conflicting_inputs("a")
    }
  }
}

test "a member can't have two distributions, but its list can be in any order" {
  member = group("g", 0.5).member()
  expect bell("a", member).plus(normal("a", 0, 2, member)).sample() fails :conflicting_inputs("a")
  expect is_always(one_of("a", [1, 3], member).minus(one_of("a", [3, 1], member)), 0)
}

// Groups

fn blames_g(a: Quantity, b: Quantity) -> Bool {
  [a.plus(b), b.plus(a)].all(sum => {
    message_of(() => sum.sample()) == `two different groups are both named "g"`
  })
}

test "a group can't have two correlations, however close they are" {
  other = group("g", each(0.4, (0.3).nextafter(1)))
  expect blames_g(bell("a", group("g", 0.3).member()), bell("b", other.member()))
}

test "a group can't be in two places" {
  a = bell("a", group("g", 0.3, inside: group("site", 0.2)).member())
  expect blames_g(a, bell("b", group("g", 0.3).member()))
  expect blames_g(a, bell("b", group("g", 0.3, inside: group("yard", 0.2)).member()))
}

test "a group can't be inside itself" {
  outer = group("g", 0.3)
  inner = group("g", 0.3, inside: each(outer, group("between", 0.3, inside: outer)))
  expect bell("a", inner.member()).sample() fails :conflicting_groups("g")
}

test "a conflict further out is found, and isn't blamed on what the group holds" {
  (one, other) = (group("g", 0.3), group("g", 0.4))
  a = bell("a", group("p", 0.5, inside: one).member())
  expect blames_g(a, bell("b", group("q", 0.5, inside: other).member()))
  expect blames_g(a, bell("a", group("p", 0.5, inside: other).member()))
  expect blames_g(bell("a", one.member()), bell("a", other.member()))
}

test "a group that's made twice in the same way is one group" {
  [a, b] = ["a", "b"].map(name => bell(name, group("g", 1, inside: group("site", 0.2)).member()))
    else panic("there are two")
  expect is_always(a.minus(b), 0)

  (zero, minus_zero) = (group("g", 0.0), group("g", -0.0))
  expect is_always(bell("a", zero.member()).minus(bell("a", minus_zero.member())), 0)
}

// The other questions

test "a decision fails too, even if the conflict is in a condition and no world is drawn" {
  a = chance("a", 0.5, group("g", 0.3).member())
  b = chance("b", 0.5, group("g", 0.4).member())
  budget = each(0, 1000)
  expect a.given(b).is_more_likely_than(0.5, budget: budget) fails :conflicting_groups("g")
  expect a.given(chance("a", 0.5))
    .is_more_likely_than(0.5, budget: budget) fails :conflicting_inputs("a")
}

test "a sample by kept worlds fails too, unless the question is bad too" {
  twice = uniform("x", 0, 1).plus(uniform("x", 0, 2))
  expect twice.sample_until(10) fails :conflicting_inputs("x")
  expect twice.sample_until(0) fails :bad_question(_)

  (a, b) = (bell("a", group("g", 0.3).member()), bell("b", group("g", 0.4).member()))
  expect a.plus(b).sample_until(10) fails :conflicting_groups("g")
}
