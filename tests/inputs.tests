import uncertain { Direction, Membership, Quantity }
import uncertain { chance, exactly, group, normal, one_of, roughly, triangular, uniform }
import ./helpers { always_happens, message_of }

// An input keeps its distribution in each of these.
fn places() -> List<Membership?> {
  site = group("site", 0.3)
  [
    none,
    group("loose", 0).member(),
    site.member(),
    group("steel", 0.8, inside: site).member(:against),
    group("locked", 1, inside: site).member(),
  ]
}

// The Kolmogorov-Smirnov test, which a right distribution fails for one seed in a thousand.
fn follows(quantity: Quantity, share_below: fn(F64) -> F64) -> Bool {
  values = quantity.sample(40_000).values
  for at, value in values {
    gap = share_below(value) - F64(at) / F64(values.size)
    if not gap.abs() < 1.95 / F64(values.size).sqrt() { return false }
  }

  true
}

fn bell_share_below(deviations: F64) -> F64 { (1.0 + (deviations / (2.0).sqrt()).erf()) / 2.0 }

test "a uniform input is spread evenly" {
  place = each(places())
  expect follows(uniform("x", -3, 5, place), x => (x + 3.0) / 8.0)
  expect not follows(uniform("x", -3, 5.2, place), x => (x + 3.0) / 8.0)
}

test "a triangular input can peak anywhere in its range" {
  place = each(places())
  expect follows(triangular("x", 0, 1, 1, place), x => x * x)
  expect follows(triangular("x", 0, 0, 1, place), x => 1.0 - (1.0 - x).powi(2))
  expect follows(triangular("x", 2, 4, 10, place), x => {
    if x < 4.0 { (x - 2.0).powi(2) / 16.0 } else { 1.0 - (10.0 - x).powi(2) / 48.0 }
  })
}

test "a normal input follows the bell curve" {
  place = each(places())
  expect follows(normal("x", 30, 5, place), x => bell_share_below((x - 30.0) / 5.0))
}

test "a rough input is log-normal, and misses each end of its range one time in twenty" {
  place = each(places())
  rough = roughly("x", 10, 1000, place)
  expect follows(rough, x => bell_share_below((x.log10() - 2.0) * 1.645))
  values = rough.sample(40_000).values
  expect 1850 < values.count(x => x < 10.0) < 2150
  expect 1850 < values.count(x => x > 1000.0) < 2150
}

test "each item of a list is equally likely" {
  place = each(places())
  values = one_of("x", [7, 1, 7, 3], place).sample(40_000).values
  for (item, expected) in [(1.0, 10_000), (3.0, 10_000), (7.0, 20_000)] {
    expect (values.count(x => x == item) - expected).abs() < 350
  }
}

test "every item of a long list can be drawn" {
  place = each(places())
  items = List.filled_by(5000, at => F64(at))
  var values = copy one_of("x", items, place).sample(100_000).values
  values.dedup()
  expect values == items
}

// A risk is often in the last hundredth of a percent, which is too little for `follows` to see.
test "what should happen one time in 10,000 does" {
  place = each(places())
  events = [
    chance("x", 0.0001, place),
    chance("x", 0.9999, place).negated(),
    uniform("x", 0, 1, place).is_below(0.0001),
    uniform("x", 0, 1, place).is_above(0.9999),
    triangular("x", 0, 1, 1, place).is_below(0.01),
    triangular("x", 0, 0, 1, place).is_above(0.99),
    normal("x", 0, 1, place).is_below(-3.719),
    normal("x", 0, 1, place).is_above(3.719),
    roughly("x", 10, 1000, place).is_below(0.5484),
    roughly("x", 10, 1000, place).is_above(18_236.0),
  ]

  for event in events {
    expect 65 < exactly(1).given(event).sample(1_000_000).kept() < 135
  }
}

test "inputs with different names are independent" {
  var total = normal("part 0", 0, 1)
  for part in 1..25 { total = total.plus(normal("part {part}", 0, 1)) }
  expect follows(total, x => bell_share_below(x / 5.0))
  expect follows(uniform("a", 0, 1).max(uniform("b", 0, 1)), x => x * x)
}

test "an input with no spread is exact" {
  place = each(places())
  inputs = [
    uniform("x", 0.1, 0.1, place),
    triangular("x", 0.1, 0.1, 0.1, place),
    normal("x", 0.1, 0, place),
    roughly("x", 0.1, 0.1, place),
    one_of("x", [0.1], place),
  ]

  for input in inputs { expect input.sample(1000).values.all(x => x == 0.1) }
}

test "what's certain stays so, even at the most extreme of a million scores" {
  member = group("g", 0.5).member(each(Direction.all))
  expect always_happens(chance("x", 0, member).negated(), 1_000_000)
  expect always_happens(chance("x", 1, member), 1_000_000)
  expect always_happens(uniform("x", 5, 5, member).is_exactly(5.0), 1_000_000)
}

test "a rough input is in its range even if its ends differ only by rounding" {
  high = (100.0).nextafter(101)
  expect roughly("x", 100, high).is_at_most(high).is_more_likely_than(0.8).answer == :yes
}

// True if this share of the values is below the point, give or take chance and the point's
// rounding.
fn has_share_below(quantity: Quantity, point: F64, share: F64) -> Bool {
  values = quantity.sample(4000).values
  surely = values.count(x => x < point.nextafter(-F64.infinity()))
  maybe = values.count(x => x <= point.nextafter(F64.infinity()))
  F64(surely) / 4000.0 < share + 0.015 and F64(maybe) / 4000.0 > share - 0.015
}

type Exponent = Int where -300 <= it <= 290
type Digits = Int where -3 <= it <= 17

test "each input keeps its shape, however narrow it is and however far from zero" (
  leading: u16,
  exponent: Exponent,
  shared_digits: Digits,
) {
  place = each(places())
  low = F64.from_decimal(Int(leading) + 1, exponent)
  high = low + low * F64.from_decimal(1, -shared_digits)
  width = high - low

  // Each input, with its 5th and 95th percentiles.
  inputs = [
    (roughly("x", low, high, place), low, high),
    (uniform("x", low, high, place), low + 0.05 * width, low + 0.95 * width),
    (triangular("x", low, high, high, place), low + 0.2236 * width, low + 0.9747 * width),
    (normal("x", low, width, place), low - 1.645 * width, low + 1.645 * width),
  ]

  for (input, fifth, ninety_fifth) in inputs {
    expect has_share_below(input, fifth, 0.05) and has_share_below(input, ninety_fifth, 0.95)
  }
}

test "a bounded input stays in its range" (a: F64, b: F64, c: F64) {
  place = each(places())
  [low, likeliest, high] = [a, b, c].sorted() else panic("there are three")
  if not (high - low).is_finite() {
    expect uniform("x", low, high, place) fails :bad_input(_)
    expect triangular("x", low, likeliest, high, place) fails :bad_input(_)
    return
  }

  for input in [uniform("x", low, high, place), triangular("x", low, likeliest, high, place)] {
    expect input.sample(100).values.all(x => low <= x <= high)
  }
}

test "impossible parameters are refused" {
  place = each(places())
  expect uniform("x", 2, 1, place) fails :bad_input(_)
  expect triangular("x", 1, 0, 2, place) fails :bad_input(_)
  expect triangular("x", 1, 3, 2, place) fails :bad_input(_)
  expect normal("x", 0, -1, place) fails :bad_input(_)
  expect roughly("x", 0, 1, place) fails :bad_input(_)
  expect roughly("x", 2, 1, place) fails :bad_input(_)
  expect one_of("x", [], place) fails :bad_input(_)
  expect one_of("x", [2, F64.nan(), 1], place) fails :bad_input(_)
  expect chance("x", 1.1, place) fails :bad_input(_)
}

test "parameters must be finite" {
  bad = each(F64.nan(), F64.infinity(), -F64.infinity())
  expect triangular("x", 0, bad, 1) fails :bad_input(_)
  expect normal("x", bad, 1) fails :bad_input(_)
  expect normal("x", 0, bad) fails :bad_input(_)
  expect roughly("x", bad, 1) fails :bad_input(_)
  expect roughly("x", 1, bad) fails :bad_input(_)
  expect one_of("x", [1, bad]) fails :bad_input(_)
}

test "a refusal names the input, and says why" {
  expect message_of(() => uniform("rent", 2, 1))
    == `can't make the input "rent": its low must not be above its high`
}
