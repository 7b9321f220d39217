import uncertain { Event, chance, exactly, one_of, uniform }
import ./helpers { always_happens, is_always }

fn certainly(happens: Bool) -> Event {
  exactly(0).is_below(if happens { 1.0 } else { 0.0 })
}

fn undefined_event() -> Event { exactly(0).over(0.0).is_below(1.0) }

test "comparisons agree with plain ones, even on a tie" {
  other = each(1.0, 2.0, 3.0, F64.infinity())
  two = exactly(2)
  expect always_happens(two.is_below(other)) == (2.0 < other)
  expect always_happens(two.is_above(other)) == (2.0 > other)
  expect always_happens(two.is_at_most(other)) == (2.0 <= other)
  expect always_happens(two.is_at_least(other)) == (2.0 >= other)
  expect always_happens(two.is_exactly(other)) == (2.0 == other)
}

test "logic agrees with plain logic" {
  (a, b) = (each(false, true), each(false, true))
  expect always_happens(certainly(a).and_also(certainly(b))) == (a and b)
  expect always_happens(certainly(a).or_else(certainly(b))) == (a or b)
  expect always_happens(certainly(a).negated()) == not a
}

test "a chance happens as often as it says" {
  expect 11_700
    < chance("rain", 0.3).choose(1.0, 0.0).sample(40_000).values.count(x => x == 1.0)
    < 12_300
  expect always_happens(chance("rain", 1)) and always_happens(chance("rain", 0).negated())
  expect chance("rain", each(-0.1, 1.1, F64.nan())) fails :bad_input(_)
}

test "an event turns out one way in each world" {
  rain = chance("rain", 0.5)
  expect always_happens(rain.or_else(rain.negated()))
  expect is_always(rain.choose(10.0, 3.0).plus(rain.choose(0.0, 7.0)), 10)
}

test "a branch sees the same value that its test did" {
  x = uniform("x", -1, 1)
  expect is_always(x.is_below(0.0).choose(x.negated(), x).minus(x.abs()), 0)
}

test "a branch can guard a division" {
  x = one_of("x", [0, 2])
  expect x.over(x).sample() fails :undefined_in_world(_)
  expect is_always(x.is_exactly(0.0).choose(1.0, x.over(x)), 1)
}

test "an undefined event isn't taken to be false" {
  events = [
    undefined_event(),
    undefined_event().negated(),
    undefined_event().and_also(certainly(true)),
    certainly(false).or_else(undefined_event()),
  ]

  for event in events {
    expect event.choose(1.0, 1.0).sample() fails :undefined_in_world(0)
  }
}

test "either side can settle an and or an or by itself" {
  expect always_happens(undefined_event().or_else(certainly(true)))
  expect always_happens(certainly(true).or_else(undefined_event()))
  expect always_happens(undefined_event().and_also(certainly(false)).negated())
  expect always_happens(certainly(false).and_also(undefined_event()).negated())
}
