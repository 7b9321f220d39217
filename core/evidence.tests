type Percent = Int where 1 <= it <= 99

// The same ratio, as the wealth of someone who bets on each world by what they've seen so far, at
// odds that would be fair if the threshold were the truth.
fn wealth(happened: Int, did_not: Int, threshold: F64) -> F64 {
  var total = 1.0
  for seen in 0..happened { total *= (F64(seen) + 0.5) / F64(seen + 1) / threshold }
  for seen in 0..did_not {
    total *= (F64(seen) + 0.5) / F64(happened + seen + 1) / (1.0 - threshold)
  }

  total
}

test "the ratio is what a fair bet would have won" (happened: u8, did_not: u8, percent: Percent) {
  (hits, misses, threshold) = (happened / 2, did_not / 2, F64(percent) / 100.0)
  expected = wealth(hits, misses, threshold).ln()
  expect (log_ratio(F64(hits), F64(misses), threshold) - expected).abs() < 1e-9
}

data Chances { yes: F64 = 0.0, no: F64 = 0.0 }

// Works out the exact chance of each answer within a budget, by following every way that its worlds
// could turn out. It judges after each stage, and at the end.
fn chances(probability: F64, threshold: Threshold, risk: Risk, budget: Int, stage: Int) -> Chances {
  var ended = Chances {}
  var open: List<F64> = [1.0]  // The chance of being undecided, for each number of hits,
  var fewest = 0               // starting with this many.
  for worlds in 1..=budget {
    var carried = 0.0
    for edit weight in open {
      (weight, carried) = (weight * (1.0 - probability) + carried, weight * probability)
    }

    open.push(carried)
    if worlds % stage != 0 and worlds != budget { continue }

    for at, edit weight in open {
      match judge(fewest + at, worlds - fewest - at, threshold, risk) {
        :yes => ended.yes += replace(edit weight, 0.0)
        :no => ended.no += replace(edit weight, 0.0)
        :undecided => {}
      }
    }

    first = open.find_where(weight => weight > 0.0) else break
    last = open.find_last_where(weight => weight > 0.0) else break
    open = copy open[first..=last]
    fewest += first
  }

  ended
}

// Judging after each world gives the most opportunities to be wrong. Conditions can cause that, by
// leaving one world in each stage.
test "the risk holds in the hardest case, where the probability is the threshold" {
  (threshold, risk) = (each(0.001, 0.1, 0.5, 0.95), each(0.001, 0.05, 0.5))
  ended = chances(threshold, threshold, risk, budget: 400, stage: 1)
  expect risk / 20.0 < ended.yes + ended.no <= risk
}

test "the risk holds over the whole of the default budget" {
  set_time_limit(120s)
  (threshold, risk) = each((0.5, 0.01), (0.95, 0.01), (0.001, 0.01), (0.1, 0.5), (0.99, 1e-9))
  ended = chances(threshold, threshold, risk, budget: 100_000, stage: 64)
  expect risk / 20.0 < ended.yes + ended.no <= risk
}

test "a clear difference is nearly always found" {
  expect chances(0.7, 0.5, 0.01, budget: 400, stage: 1).yes > 0.999
  expect chances(0.7, 0.9, 0.01, budget: 400, stage: 1).no > 0.999
}

// README.md gives these two figures.
test "a gap of 0.1 typically takes 400 worlds, and a gap of 0.01 takes 50,000" {
  set_time_limit(120s)
  expect 0.4 < chances(0.6, 0.5, 0.01, budget: 400, stage: 64).yes < 0.7
  expect 0.4 < chances(0.49, 0.5, 0.01, budget: 50_000, stage: 64).no < 0.7
}

// The log of how much likelier the counts are at their own share than at the threshold. Unlike the
// code, it needs no gamma function, and no terms that nearly cancel.
fn surprise(happened: Int, did_not: Int, threshold: F64) -> F64 {
  expected = F64(happened + did_not) * threshold
  gap = F64(happened) - expected
  of_hits = if happened == 0 { 0.0 } else { F64(happened) * (gap / expected).log1p() }
  expected_misses = F64(happened + did_not) * (1.0 - threshold)
  of_hits + if did_not == 0 { 0.0 } else { F64(did_not) * (-gap / expected_misses).log1p() }
}

// Krichevsky and Trofimov's bounds: on n worlds, the ratio is less than the surprise by a factor
// from √(πn / 2) to 2√n. That pins down each answer at sizes that are too large to work out
// exactly.
test "weak evidence is never enough and strong evidence always is, up to 100 billion worlds" {
  (threshold, risk) = (each(1e-9, 0.001, 0.3, 0.5, 0.999), each(1e-30, 0.01, 0.9))
  for worlds in [1, 7, 64, 1000, 100_000, 10_000_000, 100_000_000_000] {
    expected = F64(worlds) * threshold
    stride = max((expected * (1.0 - threshold)).sqrt() / 100.0, 1.0)
    needed = F64(worlds).ln() / 2.0 - risk.ln()
    for step in -1500..=1500 {
      happened = (expected + F64(step) * stride).to_int(0, worlds) else continue
      answer = judge(happened, worlds - happened, threshold, risk)
      seen = surprise(happened, worlds - happened, threshold)
      if seen < needed + 0.22 { expect answer == :undecided }
      if seen > needed + 0.7 {
        expect answer == if step > 0 { Answer.yes } else { :no }
      }
    }
  }
}

test "no worlds settle nothing, however much risk is allowed" {
  expect judge(0, 0, each(0.0, 0.5), 1.0 - F64.epsilon()) == :undecided
}

test "one world shows that an event can happen, but no number shows that it can't" {
  expect judge(1, 1_000_000, 0.0, 1e-300) == :yes
  expect judge(0, 1_000_000_000_000, 0.0, 0.5) == :undecided
}

test "a trillion worlds settle a small difference, and not a tie" {
  expect judge(500_000_000_000, 500_000_000_000, 0.5, 0.01) == :undecided
  expect judge(500_005_000_000, 499_995_000_000, 0.5, 0.01) == :yes
}
