import uncertain { chance, exactly, normal, one_of, uniform }

test "a percentile is the lowest value that enough worlds don't exceed" (
  first: i8,
  rest: List<i8>,
  more: u8,
) {
  samples = one_of("x", (rest + [first]).map(n => F64(n))).sample(Int(more) + 1)
  for percent in 1..=100 {
    found = samples.percentile(F64(percent))
    expect 100 * samples.values.count(value => value <= found) >= percent * samples.kept()
    expect 100 * samples.values.count(value => value < found) < percent * samples.kept()
  }

  expect samples.percentile(0) == samples.values.min()
}

test "a percent with decimals isn't thrown off by rounding" {
  samples = uniform("x", 0, 1).sample(3000)
  for tenths in 1..=1000 {
    expect samples.percentile(F64(tenths) / 10.0) == samples.values[3 * tenths - 1]
  }
}

test "a sum's percentiles match theory" {
  samples = normal("a", 10, 3).plus(normal("b", 20, 4)).sample(40_000)
  expect (samples.percentile(50) - 30.0).abs() < 0.1
  expect (samples.percentile(97.5) - 39.8).abs() < 0.2
}

test "a percentile never falls between two branches, even if one is infinite" {
  samples = chance("canceled", 0.1).choose(F64.infinity(), 45.0).sample()
  for percent in 0..=100 {
    expect [45.0, F64.infinity()].has(samples.percentile(F64(percent)))
  }

  expect samples.percentile(85) == 45.0 and samples.percentile(95) == F64.infinity()
}

test "a percent must be from 0 to 100" {
  samples = exactly(1).sample(1)
  expect samples.percentile(each(-0.1, 100.1, F64.nan())) fails :bad_question(_)
}
