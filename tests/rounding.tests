import uncertain { Quantity, chance, exactly, one_of, uniform }
import ./helpers { is_always, message_of }

type Places = Int where 0 <= it <= 15

fn rounded(value: F64, places: Int) -> F64 { exactly(value).round(places).sample(1).values[0] }

fn bill() -> Quantity { chance("overrun", 0.1).choose(120.0, 100.0).times(1.1) }

test "a bill of 110 is at most 110, once it's rounded to cents" {
  in_cents = bill().round(2)
  decision = in_cents.is_at_most(110.0).is_more_likely_than(0.8)
  expect "{decision}" == "yes (happened: 118, did not: 10, excluded: 0)"
  expect in_cents.sample().values.all(value => value == 110.0 or value == 132.0)
  expect in_cents.ceil().sample().percentile(50) == 110.0
}

test "without rounding, a comparison is exact" {
  decision = bill().is_at_most(110.0).is_more_likely_than(0.8)
  expect "{decision}" == "no (happened: 0, did not: 64, excluded: 0)"
}

test "computed tenths fill their own bins, once they're rounded" {
  bins = one_of("d", [1, 2, 3, 4, 5, 6, 7]).times(0.1).round(1).sample().histogram(6).bins
  expect bins.map(bin => bin.low) == [0.1, 0.2, 0.3, 0.4, 0.5, 0.6]
  expect bins.map(bin => bin.count) == [1443, 1382, 1502, 1399, 1419, 2855]
}

test "rounding is to a whole number by default, and a half goes away from zero" {
  expect is_always(exactly(2.5).round(), 3) and is_always(exactly(-2.5).round(), -3)
  expect is_always(exactly(2.4).round(), 2) and rounded(0.125, 2) == 0.13
  expect is_always(exactly(0.1).plus(0.2).round(2), 0.3)
}

// README.md gives this example.
test "a value that's held as just under a half can go toward zero" {
  expect rounded(1.005, 2) == 1.0
}

test "a value with no such places stays as it is" {
  places = each(0..=15)
  for value in [1e308, F64.min_value(), 9007199254740991.0, F64.infinity(), -F64.infinity()] {
    expect rounded(value, places) == value
  }

  expect exactly(0).over(0.0).round(places).sample() fails :undefined_in_world(0)
}

test "any other number of places is refused" {
  places = each(-1, 16, Int.min_value(), Int.max_value())
  expect exactly(1).round(places) fails :bad_places(refused) and refused == places
  expect message_of(() => exactly(1).round(places))
    == "can't round to {places} decimal places: it must be from 0 to 15"
}

test "one formula can round a quantity in two ways" {
  x = exactly(1.25)
  expect is_always(x.round(0).plus(x.round(1)), 2.3)
}

test "a decimal of up to 15 digits is restored after a rounding error either way" (
  seed: Int,
  places: Places,
) {
  for size in 0..=15 {
    limit = F64.from_decimal(1, size) - 1.0
    for digits in uniform("digits", -limit, limit).sample(8, seed).values {
      decimal = F64.from_decimal(digits.trunc().to_int() else panic("it has 15 digits"), -places)
      for value in [decimal.nextafter(-1e300), decimal, decimal.nextafter(1e300)] {
        expect rounded(value, places) == decimal
      }
    }
  }
}

// `to_fixed` is exact. These sizes take in the ones where a float has barely enough digits.
test "a value of any size goes to the nearest decimal" (seed: Int, places: Places) {
  for size in -1..=18 {
    limit = F64.from_decimal(1, size - places)
    for value in uniform("value", -limit, limit).sample(8, seed).values {
      var alike: List<F64> = [value]

      // Only next to a half may it be rounded as a neighboring float would be.
      if value.to_fixed(places + 1).last_bytes(1) is "4" | "5" {
        alike += [value.nextafter(-1e300), value.nextafter(1e300)]
      }

      expect alike.any(x => x.to_fixed(places).to_float() == rounded(value, places))
    }
  }
}

// Multiplying all of such a value by the power of ten would round it, and lose the answer.
test "the last digit that a float holds is rounded rightly" {
  expect rounded(1.1 * 3.0, 15) == 3.3
  expect rounded(29375686309537.473, 2) == 29375686309537.47
  expect rounded(49950908761405.125, 2) == 49950908761405.13
}

test "a condition can ask for a rounded value exactly" {
  x = uniform("x", 0, 1)
  samples = x.given(x.round(1).is_exactly(0.3)).sample()
  expect samples.kept() == 957 and samples.excluded == 9043
  expect samples.values.all(value => 0.25 <= value <= 0.35)
}
