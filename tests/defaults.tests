// README.md gives these defaults, and callers rely on them without ever writing them down.

import uncertain { chance, uniform }

test "a sample has 10,000 worlds from seed 0, and a histogram has 20 bins" {
  x = uniform("x", 0, 1)
  samples = x.sample()
  expect samples.values == x.sample(10_000, 0).values
  expect samples.histogram().bins.size == 20 and samples.histogram_between(0, 1).bins.size == 20
}

test "a decision has a risk of 1%, and a budget of 100,000 worlds from seed 0" {
  coin = chance("x", 0.5)
  expect coin.is_more_likely_than(0.5).drawn() == 100_000
  for thousandths in 470..=490 {
    threshold = F64(thousandths) / 1000.0
    expect coin.is_more_likely_than(threshold)
      == coin.is_more_likely_than(threshold, 0.01, 100_000, 0)
  }
}
