// A sample can be asked for by its number of kept worlds.

import uncertain { Quantity, Samples, TooRare, chance, exactly, group, one_of, roughly, uniform }
import ./helpers { bell, message_of }

fn x() -> Quantity { uniform("x", 0, 1) }

fn is_plain_sample(samples: Samples, quantity: Quantity, worlds: Int) -> Bool {
  plain = quantity.sample(worlds)
  samples.excluded == plain.excluded and samples.values == plain.values
}

test "a rare condition keeps 10,000 worlds from seed 0 by default" {
  bill = roughly("repairs", 2000, 9000).given(chance("flood", 0.01))
  samples = bill.sample_until()
  expect samples.kept() == 10_000 and samples.excluded == 990_383
  expect samples.percentile(50).round() == 4239.0 and samples.percentile(95).round() == 8937.0
  expect is_plain_sample(samples, bill, 1_000_383)

  other = bill.sample_until(seed: 7)
  expect other.excluded == 994_491 and other.percentile(95).round() == 8977.0
}

test "it stops at the world that makes up the number, wherever that is in a batch" {
  (kept, excluded) = each((1, 0), (32, 32), (33, 32), (64, 62), (65, 62), (100, 91))
  samples = x().given(x().is_above(0.5)).sample_until(kept)
  expect samples.values.size == kept and samples.excluded == excluded
  expect samples.values.all(value => value > 0.5)
  expect samples.histogram().bins.sum(bin => bin.count) == kept
  expect samples.histogram_between(0, 1).bins.sum(bin => bin.count) == kept
}

test "with no condition, it's the plain sample of that many worlds" {
  quantity = each(x(), one_of("zeros", [0.0, -0.0, 1.0]))
  samples = quantity.sample_until(500)
  expect samples.excluded == 0 and is_plain_sample(samples, quantity, 500)
}

test "a condition on one member shifts another" {
  member = group("g", 0.5).member()
  samples = bell("b", member).given(bell("a", member).is_above(0.0)).sample_until(100_000)
  expect samples.excluded == 99_564 and samples.values.count(value => value > 0.0) == 66_568
}

test "a very rare condition is waited for" {
  expect x().given(chance("storm", 0.0001)).sample_until(100).excluded == 1_033_187
}

test "an undefined world fails it only up to the stop" {
  root = x().minus(0.05).sqrt().given(chance("coin", 0.5))
  expect root.sample_until(25).excluded == 23
  expect root.sample_until(26) fails :undefined_in_world(51)
}

test "the number of kept worlds and the patience must be at least 1" {
  bad = each(0, -1, Int.min_value())
  expect x().sample_until(bad) fails :bad_question(reason) and reason.contains("kept worlds")
  expect x().sample_until(patience: bad) fails :bad_question(reason) and reason.contains("patience")
}

test "it gives up on conditions that are never met, however many worlds were asked for" {
  impossible = each(chance("never", 0), x().is_above(0.5).and_also(x().is_below(0.5)))
  (kept, patience) = (each(1, Int.max_value()), each(1, 63, 64, 65, 1000))
  expect exactly(1).given(impossible).sample_until(kept, patience: patience) fails :too_rare(rare)
    and rare == TooRare { kept: 0, drawn: patience, patience }
}

test "it gives up on a condition that's met once and never again, and says how far it got" {
  once = x().given(x().is_exactly(x().sample(1).values[0]))
  expect once.sample_until(1, patience: 1000).excluded == 0
  expect message_of(() => once.sample_until(2, patience: 1000))
    == "gave up with 1 of 1001 worlds kept: the conditions are impossible, or too rare for a "
      + "patience of 1000 excluded worlds in a row"
}

test "patience is spent only by excluded worlds in a row, and doesn't change a sample" {
  expect is_plain_sample(x().sample_until(500, patience: 1), x(), 500)

  half = x().given(x().is_above(0.5))
  expect is_plain_sample(half.sample_until(100, patience: each(20, Int.max_value())), half, 191)
}
