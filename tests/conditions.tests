import uncertain { chance, exactly, one_of, roughly, uniform }
import ./helpers { is_always }

test "a condition excludes exactly the worlds that violate it, and they're counted" {
  count = each(63, 64, 65, 1000)
  x = uniform("x", 0, 1)
  expected = x.sample(count).values.filter(value => value > 0.7)
  samples = x.given(x.is_above(0.7)).sample(count)
  expect samples.values == expected
  expect samples.kept() == expected.size and samples.excluded == count - expected.size
}

test "a world that violates two conditions is counted once" {
  x = uniform("x", 0, 1)
  samples = x.given(x.is_above(0.5)).given(x.is_above(0.25)).sample(1000)
  expect samples.excluded == x.sample(1000).values.count(value => value <= 0.5)
}

test "a condition on one part holds for the whole formula" {
  x = one_of("x", [1, 2, 3])
  expect is_always(x.given(x.is_above(1.0)).plus(x.given(x.is_below(3.0))).plus(x), 6)
}

test "a condition in a branch doesn't make that branch less likely" {
  delay = uniform("delay", -1, 1)
  samples = chance("rain", 0.5).choose(delay.given(delay.is_above(0.0)), 0.0).sample(20_000)
  expect 9700 < samples.excluded < 10_300
  expect 4800 < samples.values.count(value => value > 0.0) < 5200
}

test "a condition in a branch also excludes worlds that don't take that branch" {
  (rain, delay) = (chance("rain", 0.3), roughly("delay", 10, 40))
  expect rain.choose(delay.given(rain), 0.0).sample().excluded == 7027
  expect rain.choose(delay, 0.0).sample().excluded == 0
}

test "a condition can rule out the worlds in which a value or another condition is undefined" {
  x = one_of("x", [-1, 4])
  (is_positive, has_small_root) = (x.is_above(0.0), x.sqrt().is_below(3.0))
  expect is_always(x.sqrt().given(is_positive), 2)
  expect is_always(x.given(has_small_root).given(is_positive), 4)
  expect is_always(x.given(is_positive).given(has_small_root), 4)
  expect x.given(has_small_root).sample() fails :undefined_in_world(_)
}

test "a condition can be limited to its own branch, which also guards it" {
  x = one_of("x", [-1, 4, 16])
  (is_positive, has_small_root) = (x.is_above(0.0), x.sqrt().is_below(3.0))
  expect is_positive.choose(x.given(has_small_root), x).sample() fails :undefined_in_world(_)

  limited = is_positive.choose(x.given(is_positive.negated().or_else(has_small_root)), x)
  expect limited.sample().values == x.sample().values.filter(value => value != 16.0)
}

test "a sample that keeps nothing fails, with the count" {
  expect exactly(1).given(chance("never", 0)).sample(100) fails :all_excluded(100)
}
