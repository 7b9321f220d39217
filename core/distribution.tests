// Sampling never reaches the most extreme scores, so they're tried here.

fn one_of_each_kind() -> List<Distribution> {
  [
    :uniform(Range { low: -3, high: 5 }),
    :triangular(Triangle { range: Range { low: 2, high: 10 }, likeliest: 4 }),
    :normal(Bell { mean: 30, deviation: 5 }),
    :log_normal(Range { low: 10, high: 1000 }),
    :log_normal(Range { low: 1, high: 1.0 + 1e-10 }),
    Distribution.one_of([30, 10, 20]).with_sorted_list(),
    :chance(0.25),
  ]
}

test "a score gives the value at its own percentile" {
  // The scores of the 5th, 50th and 95th percentiles, and each kind's values there.
  percentiles = [
    (-1.6448536269514722, [-2.6, 2.894427191, 21.775731865, 10.0, 1.0, 10.0, 0.0]),
    (0.0, [1.0, 5.101020514, 30.0, 100.0, 1.00000000005, 20.0, 0.0]),
    (1.6448536269514722, [4.6, 8.450806662, 38.224268135, 1000.0, 1.0000000001, 30.0, 1.0]),
  ]

  for (score, values) in percentiles {
    for at, kind in one_of_each_kind() {
      expect kind.at_score(score).to_fixed(9) == values[at].to_fixed(9)
    }
  }
}

test "a higher score never gives a lower value" {
  for kind in one_of_each_kind() {
    expect List.filled_by(8001, step => kind.at_score(F64(step - 4000) / 100.0)).is_sorted()
  }
}

test "no score leaves a range or a list, or changes what's certain" (score: F64) {
  for one in [score, -40.0, -9.0, 9.0, 40.0].filter(one => not one.is_nan()) {
    range = Range { low: 0.1, high: 0.3 }
    expect 0.1 <= Distribution.uniform(range).at_score(one) <= 0.3
    for likeliest in [0.1, 0.2, 0.3] {
      expect 0.1 <= Distribution.triangular(Triangle { range, likeliest }).at_score(one) <= 0.3
    }

    expect [1.0, 2.0].has(Distribution.one_of([1, 2]).at_score(one))
    expect Distribution.chance(0).at_score(one) == 0.0
    expect Distribution.chance(1).at_score(one) == 1.0
  }
}

test "a chance can be too small to subtract from 1" {
  // The share of the bell curve above 9.262 is 1e-20.
  expect Distribution.chance(1e-20).at_score(9.25) == 0.0
  expect Distribution.chance(1e-20).at_score(9.27) == 1.0
}

test "a list is put in the same order however it was written" {
  written: List<F64> = each([0.0, 5.0, -0.0, -2.0], [5.0, -0.0, -2.0, 0.0])
  (_, ordered) = Distribution.one_of(written).with_sorted_list().definition()
  expect ordered.map(item => item.bits()) == [-2.0, -0.0, 0.0, 5.0].map(item => item.bits())
}
