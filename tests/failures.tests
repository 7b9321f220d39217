// When a question fails, what it says, and which failure is reported if several things are wrong.

import uncertain { chance, exactly, uniform }
import ./helpers { message_of }

test "a decision checks its threshold, its risk, its budget and then its formula" {
  event = uniform("x", 0, 1).is_below(uniform("x", 0, 2))
  expect message_of(() => event.is_more_likely_than(2, risk: 0, budget: -1))
    == "a threshold must be from 0 to 1"
  expect message_of(() => event.is_more_likely_than(0.5, risk: 0, budget: -1))
    == "a risk must be above 0 and below 1"
  expect message_of(() => event.is_more_likely_than(0.5, budget: -1))
    == "a budget must not be negative"
  expect message_of(() => event.is_more_likely_than(1)) == `two different inputs are both named "x"`
}

test "a sample needs a world" {
  expect exactly(1).sample(each(0, -1, Int.min_value())) fails :bad_question(_)
}

test "a sample checks its numbers in order, and before its formula" {
  sum = uniform("x", 0, 1).plus(uniform("x", 0, 2))
  expect message_of(() => sum.sample(0)) == "a sample must have at least 1 world"
  expect message_of(() => sum.sample_until(0, patience: 0))
    == "the number of kept worlds must be at least 1"
  expect message_of(() => sum.sample_until(1, patience: 0))
    == "a sample's patience must be at least 1 world"
}

test "a histogram checks its bins before its ends" {
  samples = exactly(1).sample()
  expect message_of(() => samples.histogram_between(1, 0, bins: 0))
    == "a histogram must have at least 1 bin"
  expect message_of(() => samples.histogram_between(1, 0, bins: 1))
    == "a histogram's ends must be finite, with the lower one first"
}

test "a refused percentile says what's allowed" {
  expect message_of(() => exactly(1).sample().percentile(101))
    == "a percentile must be from 0 to 100"
}

test "an undefined value is only reported from a world that's drawn and kept" {
  undefined = exactly(0).over(0.0)
  expect message_of(() => undefined.sample())
    == "the formula has no value in world 0, as after 0 / 0"
  expect message_of(() => undefined.given(chance("never", 0)).sample(100))
    == "every world violated a condition, out of 100 drawn"

  decision = undefined.is_below(0.0).is_more_likely_than(1)
  expect decision.answer == :no and decision.drawn() == 0
}

test "a failure names the first world that's undefined" {
  root = uniform("x", -1, 999).sqrt()
  var first = 0
  _ = root.sample() catch :undefined_in_world(world) { first = world }
  expect first > 64 and root.sample(first).values.size == first
  expect root.sample(first + 1) fails :undefined_in_world(_)
}
