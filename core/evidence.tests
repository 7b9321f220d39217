type Percent = Int where 1 <= it <= 99

// The same ratio, as the wealth of someone who bets on each world by what they've seen so far, at
// odds that would be fair if the threshold were the truth.
fn wealth(happened: Int, did_not: Int, threshold: F64) -> F64 {
  var total = 1.0
  for seen in 0..happened { total *= (F64(seen) + 0.5) / F64(seen + 1) / threshold }
  for seen in 0..did_not {
    total *= (F64(seen) + 0.5) / F64(happened + seen + 1) / (1.0 - threshold)
  }

  total
}

test "the ratio is what a fair bet would have won" (happened: u8, did_not: u8, percent: Percent) {
  (hits, misses, threshold) = (happened / 2, did_not / 2, F64(percent) / 100.0)
  expected = wealth(hits, misses, threshold).ln()
  expect (log_ratio(F64(hits), F64(misses), threshold) - expected).abs() < 1e-9
}

data Chances { yes: F64 = 0.0, no: F64 = 0.0 }

// Works out the exact chance of each answer within 400 worlds, by following every way that they
// could turn out. It judges after each world, which gives the most opportunities to be wrong.
fn chances(probability: F64, threshold: Threshold, risk: Risk) -> Chances {
  var ended = Chances {}
  var open: List<F64> = [1.0]  // The chance of being undecided, for each number of hits.
  for worlds in 1..=400 {
    var next = List.filled(worlds + 1, 0.0)
    for hits, weight in open {
      next[hits] += weight * (1.0 - probability)
      next[hits + 1] += weight * probability
    }

    for hits in 0..=worlds {
      if next[hits] == 0.0 { continue }
      match judge(hits, worlds - hits, threshold, risk) {
        :yes => ended.yes += replace(edit next[hits], 0.0)
        :no => ended.no += replace(edit next[hits], 0.0)
        :undecided => {}
      }
    }

    open = next
  }

  ended
}

test "the risk holds in the hardest case, where the probability is the threshold" {
  (threshold, risk) = (each(0.001, 0.1, 0.5, 0.95), each(0.001, 0.05, 0.5))
  ended = chances(threshold, threshold, risk)
  expect risk / 20.0 < ended.yes + ended.no <= risk
}

test "a clear difference is nearly always found" {
  expect chances(0.7, 0.5, 0.01).yes > 0.999
  expect chances(0.7, 0.9, 0.01).no > 0.999
}

test "no worlds settle nothing, however much risk is allowed" {
  expect judge(0, 0, each(0.0, 0.5), 1.0 - F64.epsilon()) == :undecided
}

test "one world shows that an event can happen, but no number shows that it can't" {
  expect judge(1, 1_000_000, 0.0, 1e-300) == :yes
  expect judge(0, 1_000_000_000_000, 0.0, 0.5) == :undecided
}

test "a trillion worlds settle a small difference, and not a tie" {
  expect judge(500_000_000_000, 500_000_000_000, 0.5, 0.01) == :undecided
  expect judge(500_005_000_000, 499_995_000_000, 0.5, 0.01) == :yes
}
