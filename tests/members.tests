// How the members of one group move.

import uncertain { Direction, Event, Membership, Quantity }
import uncertain { chance, exactly, group, normal, one_of, roughly, triangular, uniform }
import ./helpers { always_happens, bell, sum_reaches }

const million = 1_000_000

fn has_share(event: Event, expected: F64) -> Bool {
  values = event.choose(1.0, 0.0).sample(million).values
  (values.sum() / F64(values.size) - expected).abs() < 0.003
}

fn task(number: Int, member: Membership?) -> Quantity {
  triangular("task{number}", 80, 100, 160, member)
}

fn twenty_tasks(member: Membership?) -> Quantity {
  var total = exactly(0)
  for number in 1..=20 { total = total.plus(task(number, member)) }
  total
}

test "the overruns of tasks in a group come together" {
  total = twenty_tasks(group("project", 0.3).member())
  expect (total.sample(million).percentile(90) - 2528.0).abs() < 3.0
  expect total.is_at_most(2450.0).is_more_likely_than(0.9).answer == :no
}

test "the overruns of tasks in no group cancel out" {
  expect "{twenty_tasks(none).is_at_most(2450.0).is_more_likely_than(0.9)}"
    == "yes (happened: 126, did not: 2, excluded: 0)"
}

test "a task in a group keeps its range and its median" {
  samples = task(each(1..21), group("project", 0.3).member()).sample(million)
  expect samples.percentile(0) >= 80.0 and samples.percentile(100) <= 160.0
  expect (samples.percentile(50) - 111.01).abs() < 0.2
}

test "two members have their group's correlation, or its negative if just one is against it" {
  (along, against) = (group("g", 0.5).member(), group("g", 0.5).member(:against))
  expect sum_reaches(bell("a", along), bell("b", along), 2.849)
  expect sum_reaches(bell("a", along), bell("b", against), 1.645)
  expect sum_reaches(bell("a", against), bell("b", against), 2.849)
}

test "members of a group at 0, or of unrelated groups, are independent" {
  loose = group("g", 0).member()
  expect sum_reaches(bell("a", loose), bell("b", loose), 2.326)

  (g, h) = (group("g", 0.5), group("h", 0.5))
  expect sum_reaches(bell("a", g.member()), bell("b", h.member()), 2.326)
}

test "a condition on one member shifts the others" {
  member = group("g", 0.5).member()
  samples = bell("b", member).given(bell("a", member).is_above(0.0)).sample(million)
  expect (samples.excluded - million / 2).abs() < 3000
  expect (F64(samples.values.count(b => b > 0.0)) / F64(samples.kept()) - 2.0 / 3.0).abs() < 0.003
}

test "at 1, members are at the same percentile, or the opposite one" {
  g = group("g", 1)
  (a, b) = (uniform("a", 0, 1, g.member()), uniform("b", 0, 10, g.member()))
  c = uniform("c", 0, 10, g.member(:against))
  expect always_happens(b.minus(a.times(10.0)).abs().is_below(0.000001), million)
  expect always_happens(b.plus(c).minus(10.0).abs().is_below(0.000001), million)
}

test "a list goes by size, and a chance happens at the highest scores" {
  member = group("g", 1).member()
  (a, list) = (uniform("a", 0, 1, member), one_of("list", [30, 10, 20], member))
  middle = a.is_at_least(0.334).and_also(a.is_at_most(0.666))
  expect always_happens(list.is_exactly(10.0).given(a.is_below(0.333)), million)
  expect always_happens(list.is_exactly(20.0).given(middle), million)
  expect always_happens(list.is_exactly(30.0).given(a.is_above(0.667)), million)

  event = chance("event", 0.25, member)
  expect always_happens(event.given(a.is_above(0.751)), million)
  expect always_happens(event.negated().given(a.is_below(0.749)), million)
}

test "chances in a group are as likely as before, and come together more often" {
  member = group("g", 0.5).member()
  (a, b) = (chance("a", 0.1, member), chance("b", 0.1, member))
  expect has_share(a, 0.1) and has_share(b, 0.1) and has_share(a.and_also(b), 0.0324)
  expect has_share(chance("a", 0.1).and_also(chance("b", 0.1)), 0.01)
}

fn mean(quantity: Quantity) -> F64 { quantity.sample(million).values.sum() / F64(million) }

// The two have the same distribution.
fn has_correlation(a: Quantity, b: Quantity, expected: F64) -> Bool {
  square = mean(a).powi(2)
  ((mean(a.times(b)) - square) / (mean(a.times(a)) - square) - expected).abs() < 0.01
}

test "values that aren't on a bell curve have the correlations that README.md gives" {
  member = group("g", 0.5).member()
  expect has_correlation(uniform("a", -1, 1, member), uniform("b", -1, 1, member), 0.48)
  expect has_correlation(roughly("a", 1, 10, member), roughly("b", 1, 10, member), 0.44)

  (a, b) = (chance("a", 0.1, member), chance("b", 0.1, member))
  expect has_correlation(a.choose(1.0, 0.0), b.choose(1.0, 0.0), 0.25)
}

test "an input shares nothing with a group of its name" {
  member = group("site", 0.5).member()
  expect sum_reaches(bell("site", member), bell("b", member), 2.849)
  expect sum_reaches(bell("site"), bell("b", member), 2.326)
}
